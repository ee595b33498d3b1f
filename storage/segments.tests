import sim
import ./bucket { Bucket }

test "buckets keep their positions across the ends of segments" {
  count = 2 * items_per_segment + 1
  var segments = Segments<Bucket>.new()
  for index in 0..count {
    var bucket = Bucket.empty()
    bucket.set_next(index)
    segments.push(bucket)
  }

  expect segments.size == count
  expect segments.directory.map(segment => segment.size) == [4096, 4096, 1]
  for index in 0..count { expect segments.at(index).next() == index }
}

test "a copy moves its unfinished segment once, and never its full ones" {
  filled = each(1, 100, 4095)
  var original = Segments<Bucket>.new()
  for _ in 0..3 * items_per_segment + filled { original.push(Bucket.empty()) }

  var segments = copy original
  expect sim.bytes_allocated(() => segments.push(Bucket.empty())) == 64 * (4096 - filled)
  while segments.size < 4 * items_per_segment {
    expect sim.bytes_allocated(() => segments.push(Bucket.empty())) == 0
  }
}
