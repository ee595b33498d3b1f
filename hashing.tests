test "buckets are split in turn, and each round is twice as wide as the last" {
  var round = Round.first(), order = List<Int>()
  for _ in 0..9 {
    order.push(round.next_to_split)
    round = round.after_split()
  }

  expect order == [0, 0, 1, 0, 1, 2, 3, 0, 1]
}

test "a hash's home is the one that the textbook gives" (hashed: u64, splits: u8) {
  var round = Round.first()
  for _ in 0..splits { round = round.after_split() }
  width = u64(round.width)
  is_split = Int(hashed % width) < round.next_to_split
  expect round.home(hashed) == Int(if is_split { hashed % (2 * width) } else { hashed % width })
}
