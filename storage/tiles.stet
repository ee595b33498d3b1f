// Keeps each tile's cells in a form that suits how many it has.
import ../grid { Packed, Place, blank, cells_per_tile }
import ./blocks { Block, Blocks, bytes_per_block }

// What a bucket holds for a tile. A lone cell stays in the bucket itself.
pub type Tile = lone(Place, Packed) | block(Block)

pub type Tiles { pub blocks: Blocks }

pub fn Tiles.new() -> Tiles { Tiles { blocks: Blocks.new() } }

pub inline fn Tiles.get(self, tile: Tile, place: Place) -> Packed {
  match tile {
    :block(block) => @blocks.at(block, place)
    :lone(its_place, cell) => if its_place == place { cell } else { blank }
  }
}

// Stores a cell, and returns the one that it replaced. The tile changes form if it needs more room.
pub fn Tiles.put(edit self, edit tile: Tile, place: Place, cell: Packed) -> Packed {
  match tile {
    :block(block) => replace(edit @blocks.at(block, place), cell)
    :lone(its_place, its_cell) if its_place == place => {
      tile = :lone(place, cell)
      its_cell
    }
    :lone(its_place, its_cell) => {
      block = @blocks.add()
      @blocks.at(block, its_place) = its_cell
      @blocks.at(block, place) = cell
      tile = :block(block)
      blank
    }
  }
}

// Calls visit with each place that the tile has room for, even if it's blank.
pub fn Tiles.each_place<E>(self, tile: Tile, visit: fn(Place, Packed) fails E) fails E {
  match tile {
    :block(block) => for at in 0..cells_per_tile { visit(u8(at), @blocks.at(block, u8(at))) }
    :lone(place, cell) => visit(place, cell)
  }
}

pub fn Tiles.bytes(self) -> Int { bytes_per_block * @blocks.size }
