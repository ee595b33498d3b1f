// Counts chains by their length, so that the longest is known without reading any of them.

// Item 0 counts the chains of two buckets, item 1 those of three, and so on up to the longest.
// Chains of one bucket are left out, so a table with no overflow asks for no memory here.
pub type Lengths { counts: List<Size> }

pub fn Lengths.new() -> Lengths { Lengths { counts: [] } }

pub fn Lengths.longest(self) -> Int { @counts.size + 1 }

pub fn Lengths.add(edit self, length: Int) {
  if length < 2 { return }

  @counts.grow_to(length - 1, 0)
  @counts[length - 2] += 1
}

// Takes away a chain that was added with this length.
pub fn Lengths.remove(edit self, length: Int) {
  if length < 2 { return }

  @counts[length - 2] -= 1
  while @counts.last() == 0 { _ = @counts.pop() }
}
