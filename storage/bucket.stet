// One cache line of the table.
import ../grid { Cell, Key }

pub const bytes_per_bucket = 64
pub const slots_per_bucket = 5
const size_bits = 3
const size_mask: u32 = (1 << size_bits) - 1

pub type Slot = Int where 0 <= it < slots_per_bucket

// The position of an overflow bucket. It has to fit in the bits that a bucket's size leaves over.
pub type Link = Int where 0 <= it < (1 << (32 - size_bits)) - 1

// Five keys of 8 bytes, five cells of 4 and a last word of 4 make 64 bytes.
pub type Bucket {
  pub readonly keys: [Key; slots_per_bucket],
  pub cells: [Cell; slots_per_bucket],
  // The low bits count the slots in use. The rest are the next bucket's Link plus 1, or 0 for none.
  size_and_link: u32,
}

pub fn Bucket.empty() -> Bucket {
  claim result.size() == 0 and result.next() is none

  Bucket { keys: [Key(0); slots_per_bucket], cells: [Cell {}; slots_per_bucket], size_and_link: 0 }
}

pub fn Bucket.size(self) -> Int { Int(@size_and_link & size_mask) }

pub fn Bucket.has_room(self) -> Bool { @size() < slots_per_bucket }

pub fn Bucket.next(self) -> Link? { Link.of(Int(@size_and_link >> size_bits) - 1) }

pub fn Bucket.set_next(edit self, next: Link?) {
  claim @next() == next and @size() == (old self).size()
  claim @keys == old @keys and @cells == old @cells

  stored = if next is some(link) { u32(link + 1) } else { 0 }
  @size_and_link = (stored << size_bits) | (@size_and_link & size_mask)
}

pub fn Bucket.find(self, key: Key) -> Slot? {
  claim if result is some(slot) {
    slot < @size() and @keys[slot] == key
  } else {
    every slot in 0..slots_per_bucket { slot >= @size() or @keys[slot] != key }
  }

  // Comparing every slot is faster than stopping at a match, which the processor can't predict.
  var matches: u32 = 0
  for slot in 0..slots_per_bucket { matches |= u32(Int(@keys[slot] == key)) << slot }
  first = matches.trailing_zeros()
  if first < @size() { first } else { none }
}

pub fn Bucket.push(edit self, key: Key, cell: Cell) {
  require @has_room()

  spec added = (old self).size()

  claim @size() == added + 1 and @next() == (old self).next()
  claim @keys[added] == key and @cells[added] == cell
  claim every i in 0..added { @keys[i] == (old @keys)[i] and @cells[i] == (old @cells)[i] }

  slot = @size()
  @keys[slot] = key
  @cells[slot] = cell
  @size_and_link += 1
}
