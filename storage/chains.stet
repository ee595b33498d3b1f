// Numbered chains of buckets. Which chain a key belongs in is for the caller to say.
import ../grid { Key }
import ./bucket { Bucket }
import ./overflow { Overflow }
import ./segments { Segments }
import ./tiles { Tile }

pub type Chains { pub readonly heads: Segments<Bucket>, pub readonly overflow: Overflow }

// Starts with one empty chain.
pub fn Chains.new() -> Chains {
  var heads = Segments<Bucket>.new()
  heads.push(Bucket.empty())
  Chains { heads, overflow: Overflow.new() }
}

pub inline fn Chains.get(self, chain: Size, key: Key) -> Tile? {
  head = @heads.at(chain)
  if head.find(key) is some(slot) { return head.tile(slot) }

  var next = head.next()
  while next is some(link) {
    spill = @overflow.at(link)
    if spill.find(key) is some(slot) { return spill.tile(slot) }
    next = spill.next()
  }

  none
}

// Gives a key the tile that `change` makes from the one that it has, if any. Returns the number of
// buckets that it touched.
pub fn Chains.update(edit self, chain: Size, key: Key, change: fn(Tile?) -> Tile) -> Int {
  edit head = @heads.at(chain)
  if head.find(key) is some(slot) {
    head.set_tile(slot, change(head.tile(slot)))
    return 1
  }

  var next = head.next(), touched = 1
  while next is some(link) {
    edit spill = @overflow.at(link)
    touched += 1
    if spill.find(key) is some(slot) {
      spill.set_tile(slot, change(spill.tile(slot)))
      return touched
    }

    next = spill.next()
  }

  took_bucket = @overflow.add(edit head, key, change(none))
  touched + Int(took_bucket)
}

// Adds a chain at the end, and gives it the entries of an existing one that `moves` picks.
// Returns the old chain's length. Its buckets and the new head are the only ones touched.
pub fn Chains.split(edit self, chain: Size, moves: fn(Key) -> Bool) -> Int {
  // Each overflow bucket is released before its entries are dealt out. That way the two halves are
  // built from the old chain's own buckets, and never need another from the pool.
  var halves = [Bucket.empty(); 2], source = @heads.at(chain), length = 1
  loop {
    for slot in 0..source.size() {
      key = source.keys[slot]
      _ = @overflow.add(edit halves[Int(moves(key))], key, source.tile(slot))
    }

    link = source.next() else break
    source = @overflow.release(link)
    length += 1
  }

  @heads.at(chain) = halves[0]
  @heads.push(halves[1])
  length
}

pub fn Chains.each_bucket<E>(self, chain: Size, visit: fn(Bucket) fails E) fails E {
  visit(@heads.at(chain))
  var next = @heads.at(chain).next()
  while next is some(link) {
    visit(@overflow.at(link))
    next = @overflow.at(link).next()
  }
}
