// Why a walk has no more steps without cells than its table has buckets. Each such step reaches the
// beginning of another chain, and no split moves that.
part of gridtable

// How many of a table's first chains have their beginning at or behind the cursor.
pub spec fn Walk.chains_reached(self, chains: Int) -> Int {
  claim 0 <= result <= max(chains, 0)

  if chains <= 0 { 0 } else { @chains_reached(chains - 1) + Int(@has_reached(chains - 1)) }
}

spec fn Walk.has_reached(self, chain: Int) -> Bool {
  @next is some(next) and rank_of(u64.wrap(chain)) <= next.rank
}

pub proof fn a_step_has_a_cell_or_reaches_a_chain(
  map: GridTable,
  before: Walk,
  after: Walk,
  cell_count: Int,
) {
  require after.has_moved_on(before, map, cell_count), cell_count >= 0

  claim after.chains_reached(map.bucket_count()) + cell_count
    > before.chains_reached(map.bucket_count())

  if before.next is some(from) {
    next_rank = span_of(map.round, from.rank).last_rank +% 1
    prove next_rank.reverse_bits().reverse_bits() == next_rank by bits
    a_later_cursor_has_reached_more(
      before,
      after,
      map.bucket_count(),
      Int(next_rank.reverse_bits()),
    )
  }
}

proof fn a_later_cursor_has_reached_more(before: Walk, after: Walk, chains: Int, chain: Int) {
  require before.next is some(from) and after.next is some(to) and from.rank <= to.rank

  spec is_new = 0 <= chain < chains and after.has_reached(chain) and not before.has_reached(chain)

  claim after.chains_reached(chains) >= before.chains_reached(chains) + Int(is_new)

  if chains > 0 {
    a_later_cursor_has_reached_more(before, after, chains - 1, chain)
  }
}
