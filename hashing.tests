import ./grid { Point, key_of }

test "buckets are split in turn, and each round is twice as wide as the last" {
  var round = Round.first(), order = List<Int>()
  for _ in 0..9 {
    order.push(round.next_to_split)
    round = round.after_split()
  }

  expect order == [0, 0, 1, 0, 1, 2, 3, 0, 1]
}

test "a hash's home is the one that the textbook gives" (hashed: u64, splits: u8) {
  var round = Round.first()
  for _ in 0..splits { round = round.after_split() }
  width = u64(round.width)
  is_split = Int(hashed % width) < round.next_to_split
  expect round.home(hashed) == Int(if is_split { hashed % (2 * width) } else { hashed % width })
}

test "the cells of a tile go to 64 neighboring buckets" (column: i16, row: i16, seed: u64) {
  var hashes = List<u64>()
  for y in 0..8 {
    for x in 0..8 {
      point = Point { x: i32(Int(column) * 8 + x), y: i32(Int(row) * 8 + y) }
      hashes.push(hash(key_of(point), seed))
    }
  }

  hashes.sort()
  expect hashes == List.filled_by(64, i => hashes[0] + u64(i))
}
