test "buckets are split in turn, and each round is twice as wide as the last" {
  var round = Round.first(), order = List<Int>()
  for _ in 0..9 {
    order.push(round.next_to_split)
    round = round.after_split()
  }

  expect order == [0, 0, 1, 0, 1, 2, 3, 0, 1]
}

test "a hash's home is the one that the textbook gives" (hashed: u64, splits: u8) {
  var round = Round.first()
  for _ in 0..splits { round = round.after_split() }
  width = u64(round.width)
  is_split = Int(hashed % width) < round.next_to_split
  expect round.home(hashed) == Int(if is_split { hashed % (2 * width) } else { hashed % width })
}

test "the spans cover every rank, with each chain once" (splits: u8) {
  var round = Round.first()
  for _ in 0..splits { round = round.after_split() }

  var chains = Set<Int>(), next: u64? = 0
  while next is some(rank) {
    span = round.span_of(rank)
    expect not chains.has(span.chain) and round.span_of(span.last_rank) == span
    chains.add(span.chain)
    next = span.last_rank.checked_add(1)
  }

  expect chains.size == round.bucket_count()
}

test "a hash's rank is in the span of its home" (key: u64, splits: u8) {
  var round = Round.first()
  for _ in 0..splits { round = round.after_split() }
  hashed = hash(Key(key), Salt(0))
  expect round.span_of(rank_of(hashed)).chain == round.home(hashed)
}
