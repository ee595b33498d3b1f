// The cells of tiles that have only a few. A line is one cache line, and lists them in no order.
import ../grid { Packed, Place, blank, cells_per_tile }
import ./segments { Segments }

pub const bytes_per_line = 64
pub const cells_per_line = 12

pub type Line = distinct u32

// The slots in use come first, and the rest are blank. `next_spare` only matters in a spare line.
pub type Listing {
  pub readonly cells: [Packed; cells_per_line],
  pub readonly places: [Place; cells_per_line],
  next_spare: Line,
}
  // No place is listed twice, or after a blank.
  claim every later in 0..cells_per_line {
    every slot in 0..later {
      @cells[later] == blank or (@cells[slot] != blank and @places[slot] != @places[later])
    }
  }

fn Listing.empty() -> Listing {
  Listing { cells: [blank; cells_per_line], places: [0; cells_per_line], next_spare: Line(0) }
}

// Returns the slot that has a place, or else the first that's blank, or none if the line is full.
fn Listing.slot_for(self, place: Place) -> Int? {
  claim if result is some(slot) {
    0 <= slot < cells_per_line and (@places[slot] == place or @cells[slot] == blank)
  }

  claim every slot in 0..(result else cells_per_line) {
    @places[slot] != place and @cells[slot] != blank
  }

  var usable: u32 = 0
  for slot in 0..cells_per_line {
    usable |= if (@places[slot] == place) | (@cells[slot] == blank) { u32(1) << slot } else { 0 }
  }

  if usable == 0 { none } else { usable.trailing_zeros() }
}

pub fn Listing.get(self, place: Place) -> Packed {
  claim every slot in 0..cells_per_line {
    if @places[slot] == place and @cells[slot] != blank { result == @cells[slot] }
  }

  claim result == blank or @places.has(place)

  if @slot_for(place) is some(slot) { @cells[slot] } else { blank }
}

// Returns the lowest place, at or after `from`, that has a cell.
pub fn Listing.next_place(self, from: Size) -> Place? {
  claim if result is some(place) { place >= from and @get(place) != blank }
  claim every at: Place {
    if at >= from and @get(at) != blank { result is some(place) and place <= at }
  }

  var lowest = cells_per_tile
  for slot, place in @places {
    if place >= from and @cells[slot] != blank { lowest = min(lowest, place) }
  }

  Place.of(lowest)
}

// Stores a cell, and returns the one that it replaced, or none if there was no room for it.
fn Listing.put(edit self, place: Place, cell: Packed) -> Packed? {
  proved require cell != blank

  claim @follows_put(old self, place, cell, result)

  slot = try @slot_for(place)
  @places[slot] = place
  replace(edit @cells[slot], cell)
}

// Whether this is what `before` should become when a cell is put in it. A line only refuses a cell
// if it's full, and a cell uses up at most its first blank.
pub spec fn Listing.follows_put(
  self,
  before: Listing,
  place: Place,
  cell: Packed,
  replaced: Packed?,
) -> Bool {
  if replaced is none {
    return self == before and not @cells.has(blank) and @get(place) == blank
  }

  replaced == before.get(place)
    and (every at: Place {
      @get(at) == if at == place { cell } else { before.get(at) }
    })
    and every slot in 1..cells_per_line { before.cells[slot - 1] != blank or @cells[slot] == blank }
}

// A line that no tile is using is spare. `first_spare` only matters if there are any.
pub type Lines {
  pub readonly listings: Segments<Listing>,
  first_spare: Line,
  spare: Size,
  spares: ProofOnly<List<Line>>,  // in the order that they'll be reused
}
  claim @spare == @spares.size and (@spare == 0 or @first_spare == @spares[0])
  claim every line in @spares { u32(line) < @listings.size }
  claim every i in 1..@spares.size { @listings.at(u32(@spares[i - 1])).next_spare == @spares[i] }
  claim every later in 0..@spares.size {
    every i in 0..later { @spares[i] != @spares[later] }
  }

pub fn Lines.new() -> Lines {
  Lines { listings: Segments.new(), first_spare: Line(0), spare: 0, spares: proof_only([]) }
}

pub fn Lines.at(self, line: Line) -> read Listing {
  proved require u32(line) < @listings.size

  claim never panics

  @listings.at(u32(line))
}

// Calls visit with each of a line's slots, blank or not. Unlike `at`, this checks at run time that
// the line exists. It's only for `GridTable.each`, which is tested and has no proof to show that.
pub fn Lines.each_slot<E>(self, line: Line, visit: fn(Place, Packed) fails E) fails E {
  listing = @listings.at(u32(line))
  for slot, place in listing.places { visit(place, listing.cells[slot]) }
}

pub spec fn Lines.is_in_use(self, line: Line) -> Bool {
  u32(line) < @listings.size and not @spares.has(line)
}

// Whether every line but one is as it was.
pub spec fn Lines.keeps_all_but(self, before: Lines, line: Line) -> Bool {
  every other: Line {
    if other != line and before.is_in_use(other) {
      @is_in_use(other) and @at(other) == before.at(other)
    }
  }
}

// Stores a cell in a line, as `Listing.put` does.
pub inline fn Lines.put(edit self, line: Line, place: Place, cell: Packed) -> Packed? {
  proved require @is_in_use(line) and cell != blank

  claim @is_in_use(line) and @keeps_all_but(old self, line)
  claim @at(line).follows_put((old self).at(line), place, cell, result)

  @listings.at(u32(line)).put(place, cell)
}

// Returns an empty line.
fn Lines.add(edit self) -> Line {
  claim @is_in_use(result) and not (old self).is_in_use(result)
  claim @at(result).cells == [blank; cells_per_line]
  claim @keeps_all_but(old self, result)

  if @spare > 0 {
    reused = @first_spare
    @first_spare = replace(edit @listings.at(u32(reused)), Listing.empty()).next_spare
    @spare -= 1
    @spares = proof_only(@spares[1..])
    return reused
  }

  number = u32.of(@listings.size) else panic("a grid table can't number over 256 GB of lines")
  @listings.push(Listing.empty())
  Line(number)
}

// Returns a new line with two cells. Two calls of `put` would each search the line just after it
// was written, which makes a sparse map's insertions a third slower.
pub inline fn Lines.add_pair(edit self, places: [Place; 2], cells: [Packed; 2]) -> Line {
  proved require places[0] != places[1] and cells[0] != blank and cells[1] != blank

  claim @is_in_use(result) and not (old self).is_in_use(result)
  claim every at: Place {
    @at(result).get(at)
      == if at == places[0] { cells[0] } else if at == places[1] { cells[1] } else { blank }
  }

  claim @keeps_all_but(old self, result)

  line = @add()
  edit listing = @listings.at(u32(line))
  (listing.places[0], listing.cells[0]) = (places[0], cells[0])
  (listing.places[1], listing.cells[1]) = (places[1], cells[1])
  line
}

// Makes a line spare. The last one released is the first to be reused.
pub fn Lines.release(edit self, line: Line) {
  proved require @is_in_use(line)

  claim not @is_in_use(line) and @keeps_all_but(old self, line)

  @listings.at(u32(line)).next_spare = @first_spare
  @first_spare = line
  @spare += 1
  @spares = proof_only([line] + @spares)
}
