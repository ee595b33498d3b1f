import sim

const any_tile = Tile.block(Block(0))

test "an unused slot isn't mistaken for the origin" {
  origin = Key(0)
  var bucket = Bucket.empty()
  expect bucket.find(origin) is none
  bucket.push(Key(1), any_tile)
  expect bucket.find(origin) is none
  bucket.push(origin, any_tile)
  expect bucket.find(origin) == 1
}

test "a full bucket keeps its size beside the smallest and the largest link" {
  link: Link = each(0, (1 << 32) - 2)
  var bucket = Bucket.empty()
  bucket.set_next(link)
  for x in 0..4 { bucket.push(Key(u64(x)), any_tile) }
  expect bucket.size() == 4 and not bucket.has_room() and bucket.next() == link

  bucket.set_next(none)
  expect bucket.size() == 4 and bucket.next() is none
}

test "a bucket takes one cache line of the heap" {
  var buckets = List<Bucket>()
  expect sim.bytes_allocated(() => buckets.reserve_exact(100)) == 100 * 64
  expect bytes_per_bucket == 64
}
