// Counts chains by their length, so that the longest is known without reading any of them.

// Item 0 counts the chains of two buckets, item 1 those of three, and so on up to the longest.
// Chains of one bucket are left out, so a table with no overflow asks for no memory here.
pub type Lengths { counts: List<Size> }
  claim @counts.last() != 0

pub spec fn Lengths.count(self, length: Int) -> Int {
  if 2 <= length < @counts.size + 2 { @counts[length - 2] } else { 0 }
}

pub fn Lengths.new() -> Lengths { Lengths { counts: [] } }

pub fn Lengths.longest(self) -> Int {
  claim result == 1 or @count(result) > 0
  claim every length: Int { length <= result or @count(length) == 0 }

  @counts.size + 1
}

pub fn Lengths.add(edit self, length: Int) {
  claim every other: Int {
    @count(other) == (old self).count(other) + Int(other == length and length >= 2)
  }

  if length < 2 { return }

  @counts.grow_to(length - 1, 0)
  @counts[length - 2] += 1
}

// Takes away a chain that was added with this length.
pub fn Lengths.remove(edit self, length: Int) {
  proved require length < 2 or @count(length) > 0

  claim every other: Int {
    @count(other) == (old self).count(other) - Int(other == length and length >= 2)
  }

  if length < 2 { return }

  @counts[length - 2] -= 1
  while @counts.last() == 0 {
    decreases @counts.size

    _ = @counts.pop()
  }
}
