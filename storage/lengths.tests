test "the longest length stays while any chain has it, and then falls to the next" {
  var lengths = Lengths.new()
  expect lengths.longest() == 1
  for length in [1, 6, 2, 6, 3] { lengths.add(length) }

  for (removed, longest) in [(3, 6), (6, 6), (6, 2), (1, 2), (2, 1)] {
    lengths.remove(removed)
    expect lengths.longest() == longest
  }
}
