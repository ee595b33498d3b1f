import ./blocks { Block }

// Adds entries to a chain, and returns the positions of those that took another bucket.
fn Overflow.fill(edit self, edit head: Bucket, count: Int) -> List<Int> {
  var spills = List<Int>(), links: ProofOnly<List<Link>> = proof_only([])
  for x in 0..count {
    if @add(edit head, edit links, Key(u64(x)), :block(Block(0))) { spills.push(x) }
  }

  spills
}

test "a chain only takes a bucket when the ones that it has are full" {
  var overflow = Overflow.new(), head = Bucket.empty()
  expect overflow.fill(edit head, 14) == [4, 8, 12]
  expect head.next() == 2 and overflow.at(2).size() == 2
  expect overflow.at(2).next() == 1 and overflow.at(1).next() == 0 and overflow.at(0).next() is none
}

test "spare buckets are reused, the latest first, before the pool grows" {
  var overflow = Overflow.new(), head = Bucket.empty()
  _ = overflow.fill(edit head, 10)
  expect overflow.release(1).next() == 0
  expect overflow.release(0).next() is none
  expect overflow.spare == 2

  for link in 0..3 { expect overflow.store(Bucket.empty()) == link }
  expect overflow.spare == 0 and overflow.at(1).size() == 0
}
