// The pool of buckets that chains spill into.
import ../grid { Key }
import ./bucket { Bucket, Link }
import ./segments { Segments }
import ./tiles { Tile }

// A bucket that no chain is using is spare, and links to the next spare one.
pub type Overflow {
  pub readonly buckets: Segments<Bucket>,
  first_spare: Link?,
  pub readonly spare: Size,
}

pub fn Overflow.new() -> Overflow {
  Overflow { buckets: Segments.new(), first_spare: none, spare: 0 }
}

pub fn Overflow.at(self, link: Link) -> edit Bucket { @buckets.at(link) }

// Adds an entry to the chain that starts at head, and returns whether that took another bucket.
// A new bucket goes straight after the head, so only a chain's first two can ever have room.
pub inline fn Overflow.add(edit self, edit head: Bucket, key: Key, tile: Tile) -> Bool {
  if head.has_room() {
    head.push(key, tile)
    return false
  }

  if head.next() is some(second) and @at(second).has_room() {
    @at(second).push(key, tile)
    return false
  }

  var spill = Bucket.empty()
  spill.push(key, tile)
  spill.set_next(head.next())
  head.set_next(@store(spill))
  true
}

// Makes a bucket spare, and returns what it held. The last one released is the first to be reused.
pub fn Overflow.release(edit self, link: Link) -> Bucket {
  released = @at(link)
  @at(link).set_next(@first_spare)
  @first_spare = link
  @spare += 1
  released
}

fn Overflow.store(edit self, bucket: Bucket) -> Link {
  if @first_spare is some(reused) {
    @first_spare = @at(reused).next()
    @spare -= 1
    @at(reused) = bucket
    return reused
  }

  link = Link.of(@buckets.size) else panic("a grid table can't link over 256 GB of buckets")
  @buckets.push(bucket)
  link
}
