// Numbered chains of buckets. Which chain a key belongs in is for the caller to say.
import ../grid { Key }
import ./bucket { Bucket, Link, Slot }
import ./overflow { Overflow }
import ./segments { Segments }
import ./tiles { Tile }

pub type Chains { pub readonly heads: Segments<Bucket>, pub readonly overflow: Overflow }

// Starts with one empty chain.
pub fn Chains.new() -> Chains {
  var heads = Segments<Bucket>.new()
  heads.push(Bucket.empty())
  Chains { heads, overflow: Overflow.new() }
}

pub inline fn Chains.get(self, chain: Size, key: Key) -> Tile? {
  head = @heads.at(chain)
  if head.find(key) is some(slot) { return head.tile(slot) }

  var next = head.next()
  while next is some(link) {
    spill = @overflow.at(link)
    if spill.find(key) is some(slot) { return spill.tile(slot) }
    next = spill.next()
  }

  none
}

// Where an entry is in its chain. It's in the head if it's in no overflow bucket.
pub data Spot { spill: Link?, slot: Slot }

pub data Found { spot: Spot, tile: Tile }
pub data Search { found: Found?, touched: Int }

// Does what `get` does, and also says where the entry is, and how many buckets were read.
pub inline fn Chains.search(self, chain: Size, key: Key) -> Search {
  head = @heads.at(chain)
  if head.find(key) is some(slot) {
    return Search {
      found: Found { spot: Spot { spill: none, slot }, tile: head.tile(slot) },
      touched: 1,
    }
  }

  var next = head.next(), touched = 1
  while next is some(link) {
    spill = @overflow.at(link)
    touched += 1
    if spill.find(key) is some(slot) {
      return Search {
        found: Found { spot: Spot { spill: link, slot }, tile: spill.tile(slot) },
        touched,
      }
    }

    next = spill.next()
  }

  Search { found: none, touched }
}

// Changes the tile of an entry that a search has found.
pub inline fn Chains.set_tile(edit self, chain: Size, spot: Spot, tile: Tile) {
  if spot.spill is some(link) {
    @overflow.at(link).set_tile(spot.slot, tile)
  } else {
    @heads.at(chain).set_tile(spot.slot, tile)
  }
}

// Adds an entry to a chain, and returns whether that took another bucket.
pub inline fn Chains.add(edit self, chain: Size, key: Key, tile: Tile) -> Bool {
  @overflow.add(edit @heads.at(chain), key, tile)
}

// Adds a chain at the end, and gives it the entries of an existing one that `moves` picks.
// Returns the old chain's length. Its buckets and the new head are the only ones touched.
pub fn Chains.split(edit self, chain: Size, moves: fn(Key) -> Bool) -> Int {
  // Each overflow bucket is released before its entries are dealt out. That way the two halves are
  // built from the old chain's own buckets, and never need another from the pool.
  var halves = [Bucket.empty(); 2], source = @heads.at(chain), length = 1
  loop {
    for slot in 0..source.size() {
      key = source.keys[slot]
      _ = @overflow.add(edit halves[Int(moves(key))], key, source.tile(slot))
    }

    link = source.next() else break
    source = @overflow.release(link)
    length += 1
  }

  @heads.at(chain) = halves[0]
  @heads.push(halves[1])
  length
}

pub fn Chains.each_bucket<E>(self, chain: Size, visit: fn(Bucket) fails E) fails E {
  visit(@heads.at(chain))
  var next = @heads.at(chain).next()
  while next is some(link) {
    visit(@overflow.at(link))
    next = @overflow.at(link).next()
  }
}
