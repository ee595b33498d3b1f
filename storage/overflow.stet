// The pool of buckets that chains spill into.
import ../grid { Key }
import ../proofs/storage { same_buckets_have_same_copies }
import ./bucket { Bucket, Entry, Link, Slot, link_count, slots_per_bucket }
import ./segments { Segments }
import ./tiles { Tile }

// A bucket that no chain is using is spare, and links to the next spare one.
pub type Overflow {
  pub readonly buckets: Segments<Bucket>,
  first_spare: Link?,
  pub readonly spare: Size,
  pub readonly spares: ProofOnly<List<Link>>,  // in the order that they'll be reused
}
  claim @buckets.size <= link_count
  claim @spare == @spares.size and is_trail(@buckets, @first_spare, @spares)

// Whether following the links from `first` passes exactly these buckets, each of them once.
spec fn is_trail(buckets: Segments<Bucket>, first: Link?, links: [Link]) -> Bool {
  first == links.first()
    and (every i, link in links {
      link < buckets.size and buckets.at(link).next() == links.get(i + 1)
    })
    and every later in 0..links.size {
      every i in 0..later { links[i] != links[later] }
    }
}

// Whether these are the overflow buckets of the chain that starts at head.
pub spec fn Overflow.is_chain(self, head: Bucket, links: [Link]) -> Bool {
  is_trail(@buckets, head.next(), links) and every link in links { not @spares.has(link) }
}

// How many times some overflow buckets hold an entry.
pub spec fn Overflow.copies(self, links: [Link], entry: Entry) -> Int {
  claim result >= 0

  link = links.first() else return 0
  if link >= @buckets.size { return 0 }
  @at(link).copies(entry) + @copies(links[1..], entry)
}

// Whether every bucket but these was there before, holds what it did, and is spare just if it was.
pub spec fn Overflow.keeps_all_but(self, before: Overflow, links: [Link]) -> Bool {
  @buckets.size >= before.buckets.size and every link: Link {
    if link < @buckets.size and not links.has(link) {
      link < before.buckets.size
        and @at(link) == before.at(link)
        and @spares.has(link) == before.spares.has(link)
    }
  }
}

// The number of entries in a chain, given that only its first two buckets can have room.
pub spec fn Overflow.load(self, head: Bucket, links: [Link]) -> Int {
  second = links.first() else return head.size()
  if second >= @buckets.size { return 0 }
  head.size() + @at(second).size() + slots_per_bucket * (links.size - 1)
}

pub fn Overflow.new() -> Overflow {
  Overflow { buckets: Segments.new(), first_spare: none, spare: 0, spares: proof_only([]) }
}

pub fn Overflow.at(self, link: Link) -> read Bucket {
  proved require link < @buckets.size

  claim never panics

  @buckets.at(link)
}

// Returns the number of buckets in the chain that starts at head.
pub fn Overflow.length_from(self, head: Bucket, links: ProofOnly<List<Link>>) -> Int {
  proved require @is_chain(head, links)

  claim result == 1 + links.size

  var next = head.next(), length = 1
  spec full_length = 1 + links.size
  while next is some(link) {
    invariant 1 <= length <= 1 + links.size and next == links.get(length - 1)
    decreases full_length - length

    next = @at(link).next()
    length += 1
  }

  length
}

pub inline fn Overflow.set_tile(edit self, link: Link, slot: Slot, tile: Tile) {
  proved require link < @buckets.size and not @spares.has(link) and slot < @at(link).size()

  spec was = (old self).at(link).entry(slot)

  claim @keeps_all_but(old self, [link]) and @buckets.size == old @buckets.size
  claim @spares == old @spares and @at(link).next() == (old self).at(link).next()
  claim every entry: Entry {
    @at(link).copies(entry)
      == (old self).at(link).copies(entry) - Int(entry == was) + Int(entry == Entry { ..was, tile })
  }

  @buckets.at(link).set_tile(slot, tile)
}

// Adds an entry to the chain that starts at head, and returns whether that took another bucket.
// A new bucket goes straight after the head, so only a chain's first two can ever have room.
pub inline fn Overflow.add(
  edit self,
  edit head: Bucket,
  edit links: ProofOnly<List<Link>>,
  key: Key,
  tile: Tile,
) -> Bool {
  proved require @is_chain(head, links)

  claim @is_chain(head, links) and @keeps_all_but(old self, links)
  claim every entry: Entry {
    head.copies(entry) + @copies(links, entry)
      == (old head).copies(entry)
        + (old self).copies(old links, entry)
        + Int(entry == Entry { key, tile })
  }

  // A chain only takes a bucket when it's full, and the pool only grows when none is spare.
  claim @load(head, links) == (old self).load(old head, old links) + 1
  claim if result { @load(head, links) > slots_per_bucket * links.size }
  claim if not result {
    links == old links and @spares == old @spares and @buckets.size == old @buckets.size
  } else if old @spare > 0 {
    links == (old @spares)[..1] + old links
      and @spares == (old @spares)[1..]
      and @buckets.size == old @buckets.size
  } else {
    links == [old @buckets.size] + old links
      and @spare == 0
      and @buckets.size == old @buckets.size + 1
  }

  if head.has_room() {
    head.push(key, tile)
    return false
  }

  if head.next() is some(second) and @at(second).has_room() {
    @buckets.at(second).push(key, tile)
    return false
  }

  var spill = Bucket.empty()
  spill.push(key, tile)
  spill.set_next(head.next())
  link = @store(spill)
  head.set_next(link)
  proof same_buckets_have_same_copies(old self, self, links)
  links = proof_only([link] + links)
  true
}

// Makes a bucket spare, and returns what it held. The last one released is the first to be reused.
pub fn Overflow.release(edit self, link: Link) -> Bucket {
  proved require link < @buckets.size and not @spares.has(link)

  claim result == (old self).at(link) and @spares == [link] + old @spares
  claim @keeps_all_but(old self, [link]) and @buckets.size == old @buckets.size

  released = @buckets.at(link)
  @buckets.at(link).set_next(@first_spare)
  @first_spare = link
  @spare += 1
  @spares = proof_only([link] + @spares)
  released
}

fn Overflow.store(edit self, bucket: Bucket) -> Link {
  claim if old @spare > 0 {
    result == (old @spares)[0]
      and @spares == (old @spares)[1..]
      and @buckets.size == old @buckets.size
  } else {
    result == old @buckets.size and @spare == 0 and @buckets.size == result + 1
  }

  claim result < @buckets.size and @at(result) == bucket and not @spares.has(result)
  claim @keeps_all_but(old self, [result])

  if @first_spare is some(reused) {
    @first_spare = @at(reused).next()
    @spare -= 1
    @spares = proof_only(@spares[1..])
    @buckets.at(reused) = bucket
    return reused
  }

  link = Link.of(@buckets.size) else panic("a grid table can't link over 256 GB of buckets")
  @buckets.push(bucket)
  link
}
