// The cells of tiles that have only a few. A line is one cache line, and lists them in no order.
import ../grid { Packed, Place, blank }
import ./segments { Segments }

pub const bytes_per_line = 64
pub const cells_per_line = 12

pub type Line = distinct u32

// The slots in use come first, and the rest are blank. `next_spare` only matters in a spare line.
pub type Listing {
  pub readonly cells: [Packed; cells_per_line],
  pub readonly places: [Place; cells_per_line],
  next_spare: Line,
}

fn Listing.empty() -> Listing {
  Listing { cells: [blank; cells_per_line], places: [0; cells_per_line], next_spare: Line(0) }
}

// Returns the slot that has a place, or else the first that's blank, or none if the line is full.
fn Listing.slot_for(self, place: Place) -> Int? {
  var usable: u32 = 0
  for slot in 0..cells_per_line {
    usable |= if (@places[slot] == place) | (@cells[slot] == blank) { u32(1) << slot } else { 0 }
  }

  if usable == 0 { none } else { usable.trailing_zeros() }
}

pub fn Listing.get(self, place: Place) -> Packed {
  if @slot_for(place) is some(slot) { @cells[slot] } else { blank }
}

// Stores a cell, and returns the one that it replaced, or none if there was no room for it.
pub fn Listing.put(edit self, place: Place, cell: Packed) -> Packed? {
  slot = try @slot_for(place)
  @places[slot] = place
  replace(edit @cells[slot], cell)
}

// A line that no tile is using is spare. `first_spare` only matters if there are any.
pub type Lines { pub readonly listings: Segments<Listing>, first_spare: Line, spare: Size }

pub fn Lines.new() -> Lines {
  Lines { listings: Segments.new(), first_spare: Line(0), spare: 0 }
}

pub fn Lines.at(self, line: Line) -> edit Listing { @listings.at(u32(line)) }

// Returns an empty line.
pub fn Lines.add(edit self) -> Line {
  if @spare > 0 {
    reused = @first_spare
    @first_spare = replace(edit @at(reused), Listing.empty()).next_spare
    @spare -= 1
    return reused
  }

  number = u32.of(@listings.size) else panic("a grid table can't number over 256 GB of lines")
  @listings.push(Listing.empty())
  Line(number)
}

// Makes a line spare. The last one released is the first to be reused.
pub fn Lines.release(edit self, line: Line) {
  @at(line).next_spare = @first_spare
  @first_spare = line
  @spare += 1
}
