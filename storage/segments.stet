// A list of buckets that grows without moving the ones that it has.
import ./bucket { Bucket }

// That's 256 KB. Only the directory is ever copied, and it takes 24 bytes for each segment.
const buckets_per_segment = 4096

pub type Segments { directory: List<List<Bucket>>, pub readonly size: Size }

pub fn Segments.new() -> Segments { Segments { directory: [], size: 0 } }

pub fn Segments.at(self, index: Size) -> edit Bucket {
  @directory[index / buckets_per_segment][index % buckets_per_segment]
}

pub fn Segments.push(edit self, bucket: Bucket) {
  if @size % buckets_per_segment == 0 {
    // The segment is reserved and not filled, or this one call would touch all of its buckets.
    var segment = List<Bucket>()
    segment.reserve_exact(buckets_per_segment)
    @directory.push(segment)
  }

  @directory[@size / buckets_per_segment].push(bucket)
  @size += 1
}
