// Hands over a table's cells a few at a time, while the table goes on changing.
//
// The seed puts every point of the grid in one fixed order, which no store or split can change. A
// walk is only a cursor in that order, and each step hands over the cells that it moves past.
part of gridtable

// The most cells that a step may hand over, or the most buckets that it may read.
pub type Limit = Int where it >= 1

// Points are ordered by their tile's rank, and then by their place in the tile. The key is between
// those so that nothing depends on the hash giving each tile a rank of its own.
type Cursor = (u64, u64, Place)

// `next` is none once the walk has finished.
pub type Walk { seed: u64, next: Cursor? }

pub data WalkStep { cells: List<Located>, buckets_read: Int, is_finished: Bool }

// A step was given a table with another seed, in whose order the walk's cursor means nothing.
pub data WrongTable {}

WrongTable is Shown {
  fn text(self) -> LogLine { "this isn't the table that the walk began on" }
}

// Begins a walk. The table keeps no record of it, so it can simply be dropped.
pub fn GridTable.walk(self) -> Walk { Walk { seed: @seed, next: (0, 0, 0) } }

// Hands over the next cells. It may read its first chain whole, even if that's over `max_buckets`.
pub fn Walk.step(edit self, map: GridTable, max_cells: Limit, max_buckets: Limit) -> WalkStep
    fails WrongTable {
  if map.seed != @seed { fail WrongTable {} }

  var cells = List<Located>(), buckets_read = 0
  while @next is some(from) and cells.size < max_cells and buckets_read < max_buckets {
    span = map.round.span_of(from.0)
    allowed: Int? = if buckets_read == 0 { none } else { max_buckets - buckets_read }
    reading = map.chains.read(span.chain, allowed)
    buckets_read += reading.buckets_read
    entries = take reading.entries else break
    @next = map.hand_over(entries, from, edit cells, max_cells) else first_after(span.last_rank)
  }

  WalkStep { cells, buckets_read, is_finished: @next is none }
}

fn first_after(rank: u64) -> Cursor? { (try rank.checked_add(1), 0, 0) }

fn GridTable.cursor_at(self, key: Key, place: Place) -> Cursor {
  (rank_of(hash(key, @seed)), u64(key), place)
}

// Adds a chain's cells in order from a cursor, and returns the first that there's no room for.
fn GridTable.hand_over(
  self,
  take entries: List<Entry>,
  from: Cursor,
  edit cells: List<Located>,
  max_cells: Limit,
) -> Cursor? {
  entries.sort_by(entry => @cursor_at(entry.key, 0))
  for entry in entries {
    start = @cursor_at(entry.key, 0)
    if @cursor_at(entry.key, Place.max_value()) < from { continue }

    first_place = if start < from { from.2 } else { 0 }
    if @hand_over_tile(entry, first_place, edit cells, max_cells) is some(place) {
      return @cursor_at(entry.key, place)
    }
  }

  none
}

// Does the same for one tile, and returns a place.
fn GridTable.hand_over_tile(
  self,
  entry: Entry,
  first_place: Place,
  edit cells: List<Located>,
  max_cells: Limit,
) -> Place? {
  var from: Size = first_place
  while @tiles.next_place(entry.tile, from) is some(place) {
    if cells.size >= max_cells { return place }

    cell = unpack(@tiles.get(entry.tile, place)) else panic("`next_place` skips the blanks")
    cells.push(Located { point: point_of(entry.key, place), cell })
    from = Int(place) + 1
  }

  none
}
