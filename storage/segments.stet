// A list of cache lines, such as buckets, that grows without moving the ones that it has.

// That's 256 KB. Only the directory is ever copied, and it takes 24 bytes for each segment.
const items_per_segment = 4096

pub type Segments<T: Plain> { directory: List<List<T>>, pub readonly size: Size }

pub fn Segments.new() -> Segments<T> { Segments { directory: [], size: 0 } }

pub fn Segments.at(self, index: Size) -> edit T {
  @directory[index / items_per_segment][index % items_per_segment]
}

pub fn Segments.push(edit self, item: T) {
  if @size % items_per_segment == 0 {
    // The segment is reserved and not filled, or this one call would touch all of its items.
    var segment = List<T>()
    segment.reserve_exact(items_per_segment)
    @directory.push(segment)
  }

  @directory[@size / items_per_segment].push(item)
  @size += 1
}
