// Hands over a table's cells a few at a time, while the table goes on changing.
//
// A walk is only a cursor in the fixed order that order.stet describes, and each step hands over
// the cells that it moves past.
part of gridtable

// The most cells that a step may hand over, or the most buckets that it may read.
pub type Limit = Int where it >= 1

// `next` is none once the walk has finished.
pub type Walk { salt: Salt, size_at_start: Size, next: Cursor? }

pub data WalkStep { cells: List<Located>, buckets_read: Int, is_finished: Bool }

// A step was given a table that can't be its own. Either it has fewer cells than the walk began on,
// and no table loses any, or it has another hash, in whose order the walk's cursor means nothing.
// A loaded table has a hash of its own, whatever seed it was loaded with.
pub data WrongTable {}

WrongTable is Shown {
  fn text(self) -> LogLine { "this isn't the table that the walk began on" }
}

// Begins a walk. The table keeps no record of it, so it can simply be dropped.
pub fn GridTable.walk(self) -> Walk {
  claim result.is_for(self) and every point: Point { not result.has_passed(point) }
  claim never allocates

  Walk { salt: @salt, size_at_start: @size, next: start_of_rank(0) }
}

// Hands over the next cells. It may read its first chain whole, even if that's over `max_buckets`.
pub fn Walk.step(edit self, map: GridTable, max_cells: Limit, max_buckets: Limit) -> WalkStep
    fails WrongTable {
  // It refuses just a wrong table, which changes nothing. Otherwise it only moves the cursor.
  claim fails == not (old self).is_for(map)
  claim self == Walk { ..old self, next: @next } and if fails { self == old self }

  // It moves forward, or else stays finished, and hands over just the cells that it passes.
  claim if succeeds {
    @is_ahead_of(old self) and result.is_finished == @has_finished()
  }

  claim if succeeds { @has_handed_over(old self, map, result.cells) }

  // This follows from those two, but `Save.step` isn't proved without it.
  claim if succeeds and (old self).has_finished() { result.is_finished and result.cells.size == 0 }

  // It keeps its limits, unless one chain is all that it reads.
  claim if succeeds {
    result.cells.size <= max_cells and result.buckets_read <= max(max_buckets, map.most_touched)
  }

  claim if succeeds {
    result.buckets_read == Bucket.list_entries.calls.size
      and (result.buckets_read <= max_buckets or Chains.read.calls.size == 1)
  }

  // It only stops short of the end once it has used up a limit, and has a cell or has left a chain.
  claim if succeeds and not result.is_finished {
    (result.cells.size == max_cells or result.buckets_read >= max_buckets)
      and @has_moved_on(old self, map, result.cells.size)
  }

  claim terminates

  if map.salt != @salt or map.size < @size_at_start { fail WrongTable {} }

  var cells = List<Located>(), buckets_read = 0
  while @next is some(from) and cells.size < max_cells and buckets_read < max_buckets {
    // The cells so far are just those that the cursor has passed in this step.
    invariant @has_handed_over(old self, map, cells)
    invariant if buckets_read == 0 {
      @next == old @next and Chains.read.calls.size == 0
    } else {
      @is_ahead_of(old self)
    }

    invariant buckets_read == 0 or @has_finished() or @has_moved_on(old self, map, cells.size)
    decreases max(max_buckets - buckets_read, 0)

    span = span_of(map.round, from.rank)
    allowed: Int? = if buckets_read == 0 { none } else { max_buckets - buckets_read }
    reading = map.chains.read(span.chain, allowed)
    prove buckets_read > 0 or reading.entries is not none
    buckets_read += reading.buckets_read
    entries = take reading.entries else break
    @next = map.hand_over_chain(entries, span, from, edit cells, max_cells)
  }

  WalkStep { cells, buckets_read, is_finished: @next is none }
}

// Adds a chain's cells in order from a cursor, while there's room. Returns where to go on from.
fn GridTable.hand_over_chain(
  self,
  take entries: List<Entry>,
  span: Span,
  from: Cursor,
  edit cells: List<Located>,
  max_cells: Limit,
) -> Cursor? {
  proved require span == span_of(@round, from.rank) and cells.size < max_cells
  proved require @has_chain(span.chain, entries)

  claim is_before(from, result) and cells.size <= max_cells
  claim if result is some(next) { cells.size == max_cells or span.last_rank < next.rank }
  claim every located: Located {
    cursor = cursor_of(located.point, @salt)
    times_listed(cells, located)
      == times_listed(old cells, located)
        + Int(@holds(located) and from <= cursor and is_before(cursor, result))
  }

  entries.sort_by(entry => start_of_tile(entry.key, @salt))
  proof a_chain_has_each_of_its_tiles_once(self, span.chain, entries)
  prove @are_in_order(entries)
  for i, entry in entries {
    invariant cells.size < max_cells
      or every j in i..entries.size { from < start_of_tile(entries[j].key, @salt) }
    invariant every located: Located {
      times_listed(cells, located)
        == times_listed(old cells, located) + Int(@is_due(located, from, entries[..i]))
    }

    proof one_more_tile(self, from, entries, i)
    if end_of_tile(entry.key, @salt) < from { continue }

    first_place = if start_of_tile(entry.key, @salt) < from { from.place } else { 0 }
    if @hand_over_tile(entry, first_place, edit cells, max_cells) is some(place) {
      proof earlier_tiles_come_first(self, from, entries, i)
      return cursor_at(entry.key, place, @salt)
    }
  }

  proof a_chain_is_due_up_to_its_last_rank(self, from, entries)
  start_of_rank(try span.last_rank.checked_add(1))
}

// Does the same for one tile, and returns the first place that there's no room for.
fn GridTable.hand_over_tile(
  self,
  entry: Entry,
  first_place: Place,
  edit cells: List<Located>,
  max_cells: Limit,
) -> Place? {
  proved require @index.get(entry.key) == entry.tile and cells.size <= max_cells

  claim cells.size <= max_cells and (result is none or cells.size == max_cells)
  claim if result is some(place) { place >= first_place + Int(old cells.size < max_cells) }
  claim every located: Located {
    at = place_of(located.point)
    is_passed = at >= first_place and if result is some(place) { at < place } else { true }
    times_listed(cells, located)
      == times_listed(old cells, located)
        + Int(@holds(located) and key_of(located.point) == entry.key and is_passed)
  }

  var from: Size = first_place
  while @tiles.next_place(entry.tile, from) is some(place) {
    invariant first_place <= from <= cells_per_tile and cells.size <= max_cells
    invariant from > first_place or cells.size == old cells.size
    invariant every located: Located {
      is_passed = first_place <= place_of(located.point) < from
      times_listed(cells, located)
        == times_listed(old cells, located)
          + Int(@holds(located) and key_of(located.point) == entry.key and is_passed)
    }

    decreases cells_per_tile - from

    if cells.size >= max_cells { return place }

    cell = unpack(@tiles.get(entry.tile, place)) else panic("`next_place` skips the blanks")
    proof grid.every_place_has_a_point(entry.key, place)
    proof grid.no_other_point_has_its_place(point_of(entry.key, place))
    cells.push(Located { point: point_of(entry.key, place), cell })
    from = Int(place) + 1
  }

  none
}

// The test for the right table.
pub spec fn Walk.is_for(self, map: GridTable) -> Bool {
  @has_hash_of(map) and @size_at_start <= map.size
}

spec fn Walk.has_hash_of(self, map: GridTable) -> Bool { @salt == map.salt }

// Lets a claim ask that of two tables, since a salt is private.
pub spec fn GridTable.has_same_hash(self, other: GridTable) -> Bool { @walk().has_hash_of(other) }

pub spec fn Walk.has_finished(self) -> Bool { @next is none }

// A finished walk has passed every point.
pub spec fn Walk.has_passed(self, point: Point) -> Bool {
  is_before(cursor_of(point, @salt), @next)
}

// Whether the cursor has moved forward, or the walk had already finished and still has.
spec fn Walk.is_ahead_of(self, before: Walk) -> Bool {
  if before.next is some(from) { is_before(from, @next) } else { @has_finished() }
}

// Whether these are just the cells that a step has passed, once each, with their present records.
pub spec fn Walk.has_handed_over(self, before: Walk, map: GridTable, cells: [Located]) -> Bool {
  every located: Located {
    is_passed_now = @has_passed(located.point) and not before.has_passed(located.point)
    times_listed(cells, located) == Int(is_passed_now and map.holds(located))
  }
}

// Whether a step has moved forward, and if it had no cells, out of the chain that it began in.
pub spec fn Walk.has_moved_on(self, before: Walk, map: GridTable, cell_count: Int) -> Bool {
  opaque

  before.next is some(from)
    and @next is some(to)
    and from.rank <= to.rank
    and (cell_count > 0 or span_of(map.round, from.rank).last_rank < to.rank)
}

pub spec fn GridTable.holds(self, located: Located) -> Bool {
  opaque

  @get(located.point) == located.cell
}
