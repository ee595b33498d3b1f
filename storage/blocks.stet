// The cells of whole tiles. A block has room for every cell of one tile, and never moves.
import ../grid { Packed, Place, blank, cells_per_tile }

pub const bytes_per_block = 4 * cells_per_tile

// That's 64 KB. A segment is zeroed all at once, so a larger one would make a longer pause.
const blocks_per_segment = 64

pub type Block = distinct u32

type Segment = [[Packed; cells_per_tile]; blocks_per_segment]

// A segment is an array and not a List, which saves each lookup a test of its size.
pub type Blocks { directory: List<Box<Segment>>, pub readonly size: Size }

pub fn Blocks.new() -> Blocks { Blocks { directory: [], size: 0 } }

pub inline fn Blocks.at(self, block: Block, place: Place) -> edit Packed {
  @directory[u32(block) / blocks_per_segment].value[u32(block) % blocks_per_segment][place]
}

// Returns a new block, whose cells are all blank.
pub fn Blocks.add(edit self) -> Block {
  number = u32.of(@size) else panic("a grid table can't number over 4 TB of blocks")
  if @size % blocks_per_segment == 0 {
    @directory.push(Box.of([[blank; cells_per_tile]; blocks_per_segment]))
  }

  @size += 1
  Block(number)
}
