// Numbered chains of buckets. Which chain a key belongs in is for the caller to say.
import ../grid { Key }
import ../proofs/storage { one_bucket_changes_copies, other_chains_are_kept }
import ./bucket { Bucket, Entry, Link, Slot, copies_in }
import ./halves { divide }
import ./lengths { Lengths }
import ./overflow { Overflow }
import ./segments { Segments }
import ./tiles { Tile }

pub type Chains {
  pub readonly heads: Segments<Bucket>,
  pub readonly overflow: Overflow,
  pub readonly links: ProofOnly<List<List<Link>>>,  // each chain's overflow buckets, in order
  lengths: Lengths,
}
  claim @links.size == @heads.size
  claim every chain, links in @links { @overflow.is_chain(@heads.at(chain), links) }
  // No overflow bucket is in two chains, and none is leaked.
  claim every chain, links in @links {
    every other, others in @links {
      other == chain or every link in links { not others.has(link) }
    }
  }
  claim @links.sum(links => links.size) + @overflow.spare == @overflow.buckets.size
  claim are_counted(@links, @lengths)

// Whether the counts are right for every length of chain that has overflow.
spec fn are_counted(chains: [List<Link>], lengths: Lengths) -> Bool {
  opaque

  every length: Int {
    length < 2 or lengths.count(length) == chains.count(links => 1 + links.size == length)
  }
}

// How many times a chain holds an entry.
pub spec fn Chains.copies(self, chain: Int, entry: Entry) -> Int {
  if chain < 0 or chain >= @heads.size { return 0 }
  @heads.at(chain).copies(entry) + @overflow.copies(@links[chain], entry)
}

// The number of buckets in a chain.
pub spec fn Chains.length(self, chain: Int) -> Int {
  if 0 <= chain < @links.size { 1 + @links[chain].size } else { 0 }
}

// Whether a chain has the buckets that it had, and each of them holds what it did.
pub spec fn Chains.keeps(self, before: Chains, chain: Int) -> Bool {
  0 <= chain < before.heads.size <= @heads.size
    and @heads.at(chain) == before.heads.at(chain)
    and @links[chain] == before.links[chain]
    and every link in @links[chain] { @overflow.at(link) == before.overflow.at(link) }
}

pub spec fn Chains.keeps_all_but(self, before: Chains, chain: Int) -> Bool {
  every other in 0..before.heads.size {
    if other != chain {
      @keeps(before, other)
        and every entry: Entry { @copies(other, entry) == before.copies(other, entry) }
    }
  }
}

// Whether a split has left an entry in just the half that it was picked for, and as many times as
// it was in the old chain.
pub spec fn Chains.has_dealt(
  self,
  before: Chains,
  chain: Int,
  entry: Entry,
  is_moved: Bool,
) -> Bool {
  had = before.copies(chain, entry)
  @copies(chain, entry) == (if is_moved { 0 } else { had })
    and @copies(before.heads.size, entry) == (if is_moved { had } else { 0 })
}

// Whether a chain holds this tile for a key, or holds none for it if the tile is none.
pub spec fn Chains.holds(self, chain: Int, key: Key, tile: Tile?) -> Bool {
  if tile is some(found) {
    @copies(chain, Entry { key, tile: found }) > 0
  } else {
    every entry: Entry { entry.key != key or @copies(chain, entry) == 0 }
  }
}

pub spec fn Chains.entry_at(self, chain: Size, spot: Spot) -> Entry? {
  if chain >= @heads.size { return none }
  if spot.spill is some(link) and not @links[chain].has(link) { return none }
  bucket = if spot.spill is some(link) { @overflow.at(link) } else { @heads.at(chain) }
  if spot.slot < bucket.size() { bucket.entry(spot.slot) } else { none }
}

// Whether `rest` is the end of a chain, and the buckets before it don't have a key.
spec fn Chains.is_only_in(self, chain: Size, key: Key, rest: [Link]) -> Bool {
  rest.size < @length(chain)
    and rest == @links[chain][@links[chain].size - rest.size..]
    and every entry: Entry {
      entry.key != key or @copies(chain, entry) == @overflow.copies(rest, entry)
    }
}

// Starts with one empty chain.
pub fn Chains.new() -> Chains {
  claim result.heads.size == 1 and result.length(0) == 1
  claim every entry: Entry { result.copies(0, entry) == 0 }

  var heads = Segments<Bucket>.new()
  heads.push(Bucket.empty())
  Chains { heads, overflow: Overflow.new(), links: proof_only([[]]), lengths: Lengths.new() }
}

// Returns the number of buckets in the longest chain, without reading any.
pub fn Chains.longest(self) -> Int {
  claim every chain in 0..@heads.size { @length(chain) <= result } by {
    prove @length(chain) == 1 or @lengths.count(@length(chain)) > 0
  }

  claim result == 1 or any chain in 0..@heads.size { @length(chain) == result }

  @lengths.longest()
}

// Both this and `search` are inline, so a lookup doesn't pay for the answers that it drops.
pub inline fn Chains.get(self, chain: Size, key: Key) -> Tile? {
  proved require chain < @heads.size

  claim @holds(chain, key, result)
  claim Bucket.find.calls.size <= @length(chain)

  @search(chain, key).found?.tile
}

// Where an entry is in its chain. It's in the head if it's in no overflow bucket.
pub data Spot { spill: Link?, slot: Slot }

pub data Found { spot: Spot, tile: Tile }
pub data Search { found: Found?, touched: Int }

// Finds a key's tile in a chain, and says where its entry is, and how many buckets were read.
pub inline fn Chains.search(self, chain: Size, key: Key) -> Search {
  proved require chain < @heads.size

  claim @holds(chain, key, result.found?.tile)
  claim result.touched == Bucket.find.calls.size
  claim if result.found is some(found) {
    @entry_at(chain, found.spot) == Entry { key, tile: found.tile }
      and result.touched <= @length(chain)
  } else {
    result.touched == @length(chain)
  }

  head = @heads.at(chain)
  if head.find(key) is some(slot) {
    return Search {
      found: Found { spot: Spot { spill: none, slot }, tile: head.tile(slot) },
      touched: 1,
    }
  }

  var next = head.next(), touched = 1
  spec var rest = @links[chain]
  while next is some(link) {
    invariant @is_only_in(chain, key, rest) and next == rest.first()
    invariant touched == Bucket.find.calls.size and touched + rest.size == @length(chain)
    decreases rest.size

    spec rest = rest[1..]
    spill = @overflow.at(link)
    touched += 1
    if spill.find(key) is some(slot) {
      return Search {
        found: Found { spot: Spot { spill: link, slot }, tile: spill.tile(slot) },
        touched,
      }
    }

    next = spill.next()
  }

  Search { found: none, touched }
}

// Changes the tile of an entry that a search has found.
pub inline fn Chains.set_tile(edit self, chain: Size, spot: Spot, tile: Tile) {
  proved require @entry_at(chain, spot) is not none

  claim if (old self).entry_at(chain, spot) is some(was) {
    every entry: Entry {
      @copies(chain, entry)
        == (old self).copies(chain, entry) - Int(entry == was) + Int(entry == Entry { ..was, tile })
    }
  }

  claim @keeps_all_but(old self, chain) and @links == old @links
  claim @overflow.keeps_all_but(old @overflow, @links[chain])

  if spot.spill is some(link) {
    @overflow.set_tile(link, spot.slot, tile)
    proof one_bucket_changes_copies(old @overflow, @overflow, @links[chain], link)
  } else {
    @heads.at(chain).set_tile(spot.slot, tile)
  }

  proof other_chains_are_kept(old self, @overflow, chain, @links[chain])
}

// Adds an entry to a chain, and returns whether that took another bucket.
pub inline fn Chains.add(edit self, chain: Size, key: Key, tile: Tile) -> Bool {
  proved require chain < @heads.size

  claim every entry: Entry {
    @copies(chain, entry) == (old self).copies(chain, entry) + Int(entry == Entry { key, tile })
  }

  claim @length(chain) == (old self).length(chain) + Int(result)
  claim @keeps_all_but(old self, chain) and @heads.size == old @heads.size
  claim @overflow.keeps_all_but(old @overflow, @links[chain])
  claim every link in (old @links)[chain] { @links[chain].has(link) }

  var links: ProofOnly<List<Link>> = proof_only(@links[chain])
  took_bucket = @overflow.add(edit @heads.at(chain), edit links, key, tile)
  @links = proof_only(@links.with_item_at(chain, links))
  proof other_chains_are_kept(old self, @overflow, chain, links)
  if took_bucket {
    length = @overflow.length_from(@heads.at(chain), links)
    @lengths.add(length)
    @lengths.remove(length - 1)
  }

  took_bucket
}

// Adds a chain at the end, and gives it the entries of an existing one that `moves` picks.
// Returns the old chain's length. Its buckets and the new head are the only ones touched.
//
// Being inline makes its caller too large to be folded into `GridTable.put`, which would then save
// registers even for a recent block, and take a fifth longer.
pub inline fn Chains.split(edit self, chain: Size, moves: fn(Key) -> Bool) -> Int {
  proved require chain < @heads.size

  spec added = old @heads.size

  claim every entry: Entry { @has_dealt(old self, chain, entry, moves(entry.key)) }
  claim @keeps_all_but(old self, chain) and @heads.size == added + 1
  claim result == (old self).length(chain) and @length(chain) + @length(added) <= result + 1
  claim @overflow.keeps_all_but(old @overflow, (old @links)[chain])
  claim @overflow.buckets.size == old @overflow.buckets.size

  (halves, length) = divide(edit @overflow, @heads.at(chain), proof_only(@links[chain]), moves)
  @heads.at(chain) = halves.heads[0]
  @heads.push(halves.heads[1])
  @links = proof_only(@links.with_item_at(chain, halves.links[0]) + [halves.links[1]])
  proof other_chains_are_kept(old self, @overflow, chain, (old @links)[chain])
  if length > 1 {
    @lengths.add(@overflow.length_from(halves.heads[0], halves.links[0]))
    @lengths.add(@overflow.length_from(halves.heads[1], halves.links[1]))
    @lengths.remove(length)
  }

  length
}

pub fn Chains.each_bucket<E>(self, chain: Size, visit: fn(Bucket) fails E) fails E {
  proved require chain < @heads.size

  visit(@heads.at(chain))
  var next = @heads.at(chain).next()
  while next is some(link) {
    invariant if next is some(spill) { @links[chain].has(spill) }

    visit(@overflow.at(link))
    next = @overflow.at(link).next()
  }
}

// A chain's entries, or none if it has more buckets than could be read.
pub data Reading { entries: List<Entry>?, buckets_read: Int }

// Reads each of a chain's buckets once. Its length isn't known until then, so this may give up.
pub fn Chains.read(self, chain: Size, max_buckets: Int?) -> Reading {
  proved require chain < @heads.size and (max_buckets else 1) >= 1

  claim result.buckets_read == Bucket.list_entries.calls.size
  claim result.buckets_read == min(@length(chain), max_buckets else @length(chain))
  claim (result.entries is none) == (result.buckets_read < @length(chain))
  claim if result.entries is some(entries) {
    every entry: Entry { copies_in(entries, entry) == @copies(chain, entry) }
  }

  var entries = List<Entry>(), buckets_read = 1
  @heads.at(chain).list_entries(edit entries)
  var next = @heads.at(chain).next()
  spec var rest = @links[chain]
  while next is some(link) {
    invariant 1 <= buckets_read <= (max_buckets else buckets_read)
    invariant buckets_read == Bucket.list_entries.calls.size and buckets_read <= @length(chain)
    invariant rest == @links[chain][buckets_read - 1..] and next == rest.first()
    invariant every entry: Entry {
      copies_in(entries, entry) + @overflow.copies(rest, entry) == @copies(chain, entry)
    }

    decreases rest.size

    if buckets_read == max_buckets { return Reading { entries: none, buckets_read } }

    spec rest = rest[1..]
    spill = @overflow.at(link)
    spill.list_entries(edit entries)
    buckets_read += 1
    next = spill.next()
  }

  Reading { entries, buckets_read }
}
