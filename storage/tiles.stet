// Keeps each tile's cells in a form that suits how many it has.
import ../grid { Packed, Place, blank, cells_per_tile }
import ./blocks { Block, Blocks, bytes_per_block }
import ./lines { Line, Lines, bytes_per_line }

// What a bucket holds for a tile. A lone cell stays in the bucket itself.
pub type Tile = lone(Place, Packed) | line(Line) | block(Block)

pub type Tiles { pub blocks: Blocks, lines: Lines }

pub fn Tiles.new() -> Tiles { Tiles { blocks: Blocks.new(), lines: Lines.new() } }

// Returns a tile with no cells, which has room for one at a place, or for all of them.
pub fn Tiles.add(edit self, place: Place, is_dense: Bool) -> Tile {
  if is_dense { :block(@blocks.add()) } else { :lone(place, blank) }
}

pub inline fn Tiles.get(self, tile: Tile, place: Place) -> Packed {
  match tile {
    :block(block) => @blocks.at(block, place)
    :line(line) => @lines.at(line).get(place)
    :lone(its_place, cell) => if its_place == place { cell } else { blank }
  }
}

// Stores a cell, and returns the one that it replaced. The tile changes form if it needs more room.
pub fn Tiles.put(edit self, edit tile: Tile, place: Place, cell: Packed) -> Packed {
  match tile {
    :block(block) => replace(edit @blocks.at(block, place), cell)
    :lone(its_place, its_cell) if its_place == place => {
      tile = :lone(place, cell)
      its_cell
    }
    :lone(its_place, its_cell) => {
      line = @lines.add()
      _ = @lines.at(line).put(its_place, its_cell)
      _ = @lines.at(line).put(place, cell)
      tile = :line(line)
      blank
    }
    :line(line) => {
      if @lines.at(line).put(place, cell) is some(replaced) { return replaced }

      block = @move_to_block(line)
      tile = :block(block)
      replace(edit @blocks.at(block, place), cell)
    }
  }
}

fn Tiles.move_to_block(edit self, full: Line) -> Block {
  block = @blocks.add()
  listing = @lines.at(full)
  for slot, place in listing.places { @blocks.at(block, place) = listing.cells[slot] }
  @lines.release(full)
  block
}

// Calls visit with each of the tile's cells, and with any blanks that it has room for.
pub fn Tiles.each_place<E>(self, tile: Tile, visit: fn(Place, Packed) fails E) fails E {
  match tile {
    :block(block) => for at in 0..cells_per_tile { visit(u8(at), @blocks.at(block, u8(at))) }
    :line(line) => {
      listing = @lines.at(line)
      for slot, place in listing.places { visit(place, listing.cells[slot]) }
    }
    :lone(place, cell) => visit(place, cell)
  }
}

pub fn Tiles.bytes(self) -> Int {
  bytes_per_block * @blocks.size + bytes_per_line * @lines.listings.size
}
