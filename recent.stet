// Remembers the blocks that were written lately, so that a robot's next cell needs no hashing.
//
// A tile keeps its block for good, and a split doesn't move blocks, so an entry never goes stale.
import ./grid { Key, is_corner, tile_bits }
import ./storage/blocks { Block }

// The tiles of any square of 8 by 8 each have a slot of their own.
const side_bits = 3
const slot_bits = 2 * side_bits
const slot_count = 1 << slot_bits

// No tile has this key, since a tile's corner is a multiple of 16.
const vacant = Key(1)

pub type Recent { keys: [Key; slot_count], blocks: [Block; slot_count] }

pub fn Recent.new() -> Recent {
  claim every key: Key {
    if is_corner(key) { result.block_of(key) is none }
  }

  Recent { keys: [vacant; slot_count], blocks: [Block(0); slot_count] }
}

pub inline fn Recent.block_of(self, key: Key) -> Block? {
  slot = slot_of(key)
  if @keys[slot] == key { @blocks[slot] } else { none }
}

pub fn Recent.remember(edit self, key: Key, block: Block) {
  // Another tile may be forgotten, but is never given a different block.
  claim @block_of(key) == block
  claim every other: Key {
    other == key or @block_of(other) is none or @block_of(other) == (old self).block_of(other)
  }

  slot = slot_of(key)
  @keys[slot] = key
  @blocks[slot] = block
}

// Returns (column + 8 * row) % 64 for a tile. One multiplication moves both to the top of the word.
fn slot_of(key: Key) -> Int {
  column_factor: u64 = 1 << (64 - slot_bits - tile_bits)
  row_factor: u64 = 1 << (32 - side_bits - tile_bits)
  Int((u64(key) *% (column_factor + row_factor)) >> (64 - slot_bits))
}
