// A list of cache lines, such as buckets, that grows without moving the ones that it has.

// That's 256 KB. Only the directory is ever copied, and it takes 24 bytes for each segment.
const items_per_segment = 4096

pub type Segments<T: Plain> { directory: List<List<T>>, pub readonly size: Size }
  // Every segment but the last is full, and none outgrows the room that was reserved for it.
  claim @directory.size == @size.ceil_div(items_per_segment)
  claim every number, segment in @directory {
    segment.size == min(items_per_segment, @size - number * items_per_segment)
  }

pub fn Segments.new() -> Segments<T> { Segments { directory: [], size: 0 } }

pub fn Segments.at(self, index: Size) -> edit T {
  @directory[index / items_per_segment][index % items_per_segment]
}

pub fn Segments.push(edit self, item: T) {
  claim @size == old @size + 1 and identical(@at(old @size), item)
  claim every index in 0..old @size { identical(@at(index), (old self).at(index)) }

  if @size % items_per_segment == 0 { @directory.push([]) }

  // The segment is reserved and not filled, or one call would touch all of its items. Every push
  // asks for the room, since a copy doesn't keep it, and would then move each time that it doubled.
  edit segment = @directory[@size / items_per_segment]
  segment.reserve_exact(items_per_segment - segment.size)
  segment.push(item)
  @size += 1
}
