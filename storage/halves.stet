// Deals the entries of a chain into two new ones.
import ../grid { Key }
import ../proofs/storage { same_buckets_have_same_copies }
import ./bucket { Bucket, Entry, Link, slots_per_bucket }
import ./overflow { Overflow }
import ./tiles { Tile }

type Side = Int where 0 <= it <= 1

// Side 0 is the chain that stays, and side 1 is the one that moves.
pub data Halves { heads: [Bucket; 2], links: [ProofOnly<List<Link>>; 2] }

pub spec fn Halves.copies(self, overflow: Overflow, side: Side, entry: Entry) -> Int {
  @heads[side].copies(entry) + overflow.copies(@links[side], entry)
}

spec fn Halves.load(self, overflow: Overflow, side: Side) -> Int {
  overflow.load(@heads[side], @links[side])
}

// Whether a half is a chain with no more overflow buckets than it needs, and only released ones.
spec fn Halves.is_sound(self, overflow: Overflow, side: Side, released: [Link]) -> Bool {
  links = @links[side]
  overflow.is_chain(@heads[side], links)
    and (links.size == 0 or @load(overflow, side) > slots_per_bucket * links.size)
    and every link in links { released.has(link) }
}

// Whether the halves are separate chains that have used only the released buckets of a pool. Those
// that they haven't used are the first spare ones.
pub spec fn Halves.are_built_from(
  self,
  released: [Link],
  before: Overflow,
  overflow: Overflow,
) -> Bool {
  unused = released.size - @links[0].size - @links[1].size
  @is_sound(overflow, 0, released)
    and @is_sound(overflow, 1, released)
    and (every link in @links[0] { not @links[1].has(link) })
    and overflow.keeps_all_but(before, released)
    and overflow.buckets.size == before.buckets.size
    and unused >= 0
    and overflow.spare == before.spare + unused
    and every i in 0..unused { released.has(overflow.spares[i]) }
}

// Takes apart the chain that starts at head, and returns its halves and its length.
pub inline fn divide(
  edit overflow: Overflow,
  head: Bucket,
  links: ProofOnly<List<Link>>,
  moves: fn(Key) -> Bool,
) -> (Halves, Int) {
  proved require overflow.is_chain(head, links)

  claim result.0.are_built_from(links, old overflow, overflow) and result.1 == 1 + links.size
  claim every entry: Entry {
    side = Int(moves(entry.key))
    result.0.copies(overflow, side, entry)
        == head.copies(entry) + (old overflow).copies(links, entry)
      and result.0.copies(overflow, 1 - side, entry) == 0
  }

  // Each overflow bucket is released before its entries are dealt out. That way the two halves are
  // built from the old chain's own buckets, and never need another from the pool.
  var halves = Halves { heads: [Bucket.empty(); 2], links: [proof_only([]), proof_only([])] }
  var source = head, length = 1
  spec full_length = 1 + links.size
  loop {
    invariant 1 <= length <= 1 + links.size and source.next() == links.get(length - 1)
    invariant halves.are_built_from(links[..length - 1], old overflow, overflow)

    // What's been dealt fits in the buckets that have been released, so no other is needed.
    invariant halves.load(overflow, 0) + halves.load(overflow, 1) <= slots_per_bucket * (length - 1)
    invariant every entry: Entry {
      side = Int(moves(entry.key))
      left = source.copies(entry) + (old overflow).copies(links[length - 1..], entry)
      halves.copies(overflow, side, entry) + left
          == head.copies(entry) + (old overflow).copies(links, entry)
        and halves.copies(overflow, 1 - side, entry) == 0
    }

    decreases full_length - length

    halves.deal(
      edit overflow,
      source,
      moves,
      proof_only(links[..length - 1]),
      proof_only(old overflow),
    )
    link = source.next() else break
    spec dealt = overflow
    source = overflow.release(link)
    proof {
      same_buckets_have_same_copies(dealt, overflow, halves.links[0])
      same_buckets_have_same_copies(dealt, overflow, halves.links[1])
    }

    length += 1
  }

  (halves, length)
}

// Adds each of a bucket's entries to the half that it's picked for.
inline fn Halves.deal(
  edit self,
  edit overflow: Overflow,
  source: Bucket,
  moves: fn(Key) -> Bool,
  released: ProofOnly<List<Link>>,
  before: ProofOnly<Overflow>,
) {
  spec load = (old self).load(old overflow, 0) + (old self).load(old overflow, 1)

  proved require @are_built_from(released, before, overflow)
    and load <= slots_per_bucket * released.size

  claim @are_built_from(released, before, overflow)
  claim @load(overflow, 0) + @load(overflow, 1) == load + source.size()
  claim every entry: Entry {
    side = Int(moves(entry.key))
    @copies(overflow, side, entry)
        == (old self).copies(old overflow, side, entry) + source.copies(entry)
      and @copies(overflow, 1 - side, entry) == (old self).copies(old overflow, 1 - side, entry)
  }

  for slot in 0..source.size() {
    invariant @are_built_from(released, before, overflow)
    invariant @load(overflow, 0) + @load(overflow, 1) == load + slot
    invariant every entry: Entry {
      side = Int(moves(entry.key))
      @copies(overflow, side, entry)
          == (old self).copies(old overflow, side, entry) + source.copies_below(slot, entry)
        and @copies(overflow, 1 - side, entry) == (old self).copies(old overflow, 1 - side, entry)
    }

    key = source.keys[slot]
    @add(edit overflow, Int(moves(key)), key, source.tile(slot), released, before)
  }
}

inline fn Halves.add(
  edit self,
  edit overflow: Overflow,
  side: Side,
  key: Key,
  tile: Tile,
  released: ProofOnly<List<Link>>,
  before: ProofOnly<Overflow>,
) {
  spec load = (old self).load(old overflow, 0) + (old self).load(old overflow, 1)

  proved require @are_built_from(released, before, overflow)
    and load < slots_per_bucket * (1 + released.size)

  claim @are_built_from(released, before, overflow)
  claim @load(overflow, 0) + @load(overflow, 1) == load + 1
  claim every entry: Entry {
    @copies(overflow, side, entry)
        == (old self).copies(old overflow, side, entry) + Int(entry == Entry { key, tile })
      and @copies(overflow, 1 - side, entry) == (old self).copies(old overflow, 1 - side, entry)
  }

  _ = overflow.add(edit @heads[side], edit @links[side], key, tile)
  proof same_buckets_have_same_copies(old overflow, overflow, @links[1 - side])
}
