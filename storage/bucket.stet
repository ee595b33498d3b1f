// One cache line of the table.
import ../grid { Key, Packed, Place }
import ./blocks { Block }
import ./lines { Line }
import ./tiles { Tile }

pub const bytes_per_bucket = 64
pub const slots_per_bucket = 4

pub type Slot = Int where 0 <= it < slots_per_bucket

// The position of an overflow bucket.
pub type Link = Int where 0 <= it < link_count
pub const link_count = (1 << 32) - 1

type Form = block | line | lone
type SlotCount = u8 where it <= slots_per_bucket

// A Tile takes eight bytes, which would leave no room for a link. So it's kept in parts that take
// six: a form, a place and a word. With four keys, a size and a link, they round up to 64 bytes.
pub type Bucket {
  pub readonly keys: [Key; slots_per_bucket],
  words: [u32; slots_per_bucket],
  forms: [Form; slots_per_bucket],
  places: [Place; slots_per_bucket],
  link_plus_one: u32,  // 0 at the end of a chain
  slots_in_use: SlotCount,
}

pub data Entry { key: Key, tile: Tile }

// How many of the slots below `end` hold an entry. Claims count copies, so that one equation rules
// out both losing an entry and doubling it.
pub spec fn Bucket.copies_below(self, end: Int, entry: Entry) -> Int {
  claim result >= 0

  if end <= 0 or end > slots_per_bucket { return 0 }
  @copies_below(end - 1, entry) + Int(@entry(end - 1) == entry)
}

pub spec fn Bucket.copies(self, entry: Entry) -> Int {
  opaque

  claim result >= 0

  @copies_below(@size(), entry)
}

pub spec fn copies_in(entries: [Entry], entry: Entry) -> Int {
  entries.count(each => each == entry)
}

pub spec fn Bucket.entry(self, slot: Slot) -> Entry {
  Entry { key: @keys[slot], tile: @tile(slot) }
}

pub fn Bucket.empty() -> Bucket {
  claim result.size() == 0 and result.next() is none
  claim every entry: Entry { result.copies(entry) == 0 }

  Bucket {
    keys: [Key(0); slots_per_bucket],
    words: [0; slots_per_bucket],
    forms: [Form.block; slots_per_bucket],
    places: [0; slots_per_bucket],
    link_plus_one: 0,
    slots_in_use: 0,
  }
}

pub fn Bucket.size(self) -> Int { @slots_in_use }

pub fn Bucket.has_room(self) -> Bool { @size() < slots_per_bucket }

pub fn Bucket.next(self) -> Link? { Link.of(Int(@link_plus_one) - 1) }

pub fn Bucket.set_next(edit self, next: Link?) {
  claim @next() == next and @size() == (old self).size() and @keys == old @keys
  claim every i in 0..slots_per_bucket { @tile(i) == (old self).tile(i) }
  claim every entry: Entry { @copies(entry) == (old self).copies(entry) }

  @link_plus_one = if next is some(link) { u32(link + 1) } else { 0 }
}

pub inline fn Bucket.find(self, key: Key) -> Slot? {
  claim if result is some(slot) {
    slot < @size() and @keys[slot] == key
  } else {
    every slot in 0..slots_per_bucket { slot >= @size() or @keys[slot] != key }
  }

  claim if result is some(slot) {
    @copies(@entry(slot)) > 0
  } else {
    every entry: Entry { entry.key != key or @copies(entry) == 0 }
  }

  // Comparing every slot is faster than stopping at a match, which the processor can't predict.
  var matches: u32 = 0
  for slot in 0..slots_per_bucket {
    matches |= if @keys[slot] == key { u32(1) << slot } else { 0 }
  }

  first = matches.trailing_zeros()
  if first < @size() { first } else { none }
}

pub inline fn Bucket.tile(self, slot: Slot) -> Tile {
  match @forms[slot] {
    :block => :block(Block(@words[slot]))
    :line => :line(Line(@words[slot]))
    :lone => :lone(@places[slot], Packed(@words[slot]))
  }
}

pub fn Bucket.list_entries(self, edit entries: List<Entry>) {
  claim every entry: Entry {
    copies_in(entries, entry) == copies_in(old entries, entry) + @copies(entry)
  }

  for slot in 0..@size() { entries.push(Entry { key: @keys[slot], tile: @tile(slot) }) }
}

pub fn Bucket.set_tile(edit self, slot: Slot, tile: Tile) {
  claim @size() == (old self).size() and @next() == (old self).next() and @keys == old @keys
  claim every i in 0..slots_per_bucket {
    @tile(i) == if i == slot { tile } else { (old self).tile(i) }
  }

  claim if slot < @size() {
    every entry: Entry {
      @copies(entry)
        == (old self).copies(entry)
          - Int(entry == (old self).entry(slot))
          + Int(entry == @entry(slot))
    }
  }

  (@forms[slot], @places[slot], @words[slot]) = match tile {
    :block(block) => (Form.block, u8(0), u32(block))
    :line(line) => (Form.line, u8(0), u32(line))
    :lone(place, cell) => (Form.lone, place, u32(cell))
  }
}

pub fn Bucket.push(edit self, key: Key, tile: Tile) {
  require @has_room()

  spec added = (old self).size()

  claim @size() == added + 1 and @next() == (old self).next()
  claim @keys[added] == key and @tile(added) == tile
  claim every i in 0..added {
    @keys[i] == (old @keys)[i] and @tile(i) == (old self).tile(i)
  }

  claim every entry: Entry {
    @copies(entry) == (old self).copies(entry) + Int(entry == Entry { key, tile })
  }

  slot = @size()
  @keys[slot] = key
  @set_tile(slot, tile)
  @slots_in_use += 1
}
