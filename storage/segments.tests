import ./bucket { Bucket }

test "buckets keep their positions across the ends of segments" {
  count = 2 * items_per_segment + 1
  var segments = Segments<Bucket>.new()
  for index in 0..count {
    var bucket = Bucket.empty()
    bucket.set_next(index)
    segments.push(bucket)
  }

  expect segments.size == count
  expect segments.directory.map(segment => segment.size) == [4096, 4096, 1]
  for index in 0..count { expect segments.at(index).next() == index }
}
