test "the spans cover every rank, with each chain once" (splits: u8) {
  var round = Round.first()
  for _ in 0..splits { round = round.after_split() }

  var chains = Set<Int>(), next: u64? = 0
  while next is some(rank) {
    span = span_of(round, rank)
    expect not chains.has(span.chain) and span_of(round, span.last_rank) == span
    chains.add(span.chain)
    next = span.last_rank.checked_add(1)
  }

  expect chains.size == round.bucket_count()
}

test "a hash's rank is in the span of its home" (key: u64, splits: u8) {
  var round = Round.first()
  for _ in 0..splits { round = round.after_split() }
  hashed = hash(Key(key), Salt(0))
  expect span_of(round, rank_of(hashed)).chain == round.home(hashed)
}
