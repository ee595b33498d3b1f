// The cells of whole tiles. A block has room for every cell of one tile, and never moves.
import ../grid { Packed, Place, blank, cells_per_tile }

pub const bytes_per_block = 4 * cells_per_tile

// That's 64 KB. A segment is zeroed all at once, so a larger one would make a longer pause.
const blocks_per_segment = 64

pub type Block = distinct u32

type Segment = [[Packed; cells_per_tile]; blocks_per_segment]

// A segment is an array and not a List, which saves each lookup a test of its size.
pub type Blocks { directory: List<Box<Segment>>, pub readonly size: Size }
  claim @directory.size == @size.ceil_div(blocks_per_segment)
  // The blocks that haven't been given out are still blank.
  claim every number, segment in @directory {
    every offset in 0..blocks_per_segment {
      every place: Place {
        number * blocks_per_segment + offset < @size or segment.value[offset][place] == blank
      }
    }
  }

pub fn Blocks.new() -> Blocks { Blocks { directory: [], size: 0 } }

pub spec fn Blocks.has(self, block: Block) -> Bool { u32(block) < @size }

pub inline fn Blocks.get(self, block: Block, place: Place) -> Packed { @at(block, place) }

inline fn Blocks.at(self, block: Block, place: Place) -> edit Packed {
  @directory[u32(block) / blocks_per_segment].value[u32(block) % blocks_per_segment][place]
}

// Stores a cell, and returns the one that it replaced.
pub inline fn Blocks.put(edit self, block: Block, place: Place, cell: Packed) -> Packed {
  proved require @has(block)

  claim result == (old self).at(block, place) and @size == old @size
  claim every other: Block {
    every at: Place {
      if @has(other) {
        @at(other, at)
          == if other == block and at == place { cell } else { (old self).at(other, at) }
      }
    }
  }

  replace(edit @at(block, place), cell)
}

// Returns a new block, whose cells are all blank.
pub fn Blocks.add(edit self) -> Block {
  claim u32(result) == old @size and @size == old @size + 1
  claim every place: Place { @at(result, place) == blank }
  claim every block: Block {
    every place: Place {
      if (old self).has(block) { @at(block, place) == (old self).at(block, place) }
    }
  }

  number = u32.of(@size) else panic("a grid table can't number over 4 TB of blocks")
  if @size % blocks_per_segment == 0 {
    @directory.push(Box.of([[blank; cells_per_tile]; blocks_per_segment]))
  }

  @size += 1
  Block(number)
}
