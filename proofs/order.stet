// Why each chain's ranks are one unbroken range.
part of order

proof fn a_chain_is_a_remainder(round: Round, chain: Size, modulus: u64, hashed: u64) {
  require chain < round.bucket_count()
  require modulus
    == if round.next_to_split <= chain < round.width { round.width } else { 2 * round.width }

  claim (round.home(hashed) == chain) == (hashed % modulus == chain)
}

proof fn a_remainder_is_a_range_of_ranks(rank: u64, modulus: u64, hashed: u64) {
  require modulus.is_power_of_two(), rank_of(hashed) >= rank

  claim (hashed % modulus == rank.reverse_bits() % modulus)
    == (rank_of(hashed) <= rank | ~(modulus - 1).reverse_bits())

  // Each step compares bits only with others at the same position, which keeps its proof small.
  mask = modulus -% 1
  tail = ~mask.reverse_bits()
  prove rank.reverse_bits().reverse_bits() == rank by bits
  prove tail & (tail +% 1) == 0 by bits
  prove mask == modulus - 1
  a_mask_gives_a_remainder(hashed, modulus)
  a_mask_gives_a_remainder(rank.reverse_bits(), modulus)
  reversing_keeps_shared_bits(hashed, rank.reverse_bits(), mask)
  prove (hashed & mask == rank.reverse_bits() & mask) == (rank_of(hashed) | tail == rank | tail)
  shared_high_bits_make_a_range(rank, rank_of(hashed), tail)
}

// The next range's remainder is in the other half. After a split chain comes the one split from it.
proof fn the_halves_of_a_round_take_turns(rank: u64, modulus: u64) {
  require modulus.is_power_of_two()

  spec half = modulus >> 1
  spec remainder = rank.reverse_bits() & (modulus - 1)
  spec next = ((rank | ~(modulus - 1).reverse_bits()) +% 1).reverse_bits()

  claim next < modulus by bits
  claim if remainder < half { next == remainder +% half } else { next <= remainder } by bits
}

proof fn a_mask_gives_a_remainder(hashed: u64, modulus: u64) {
  require modulus.is_power_of_two()

  claim hashed & (modulus - 1) == hashed % modulus
}

proof fn reversing_keeps_shared_bits(a: u64, b: u64, mask: u64) {
  spec tail = ~mask.reverse_bits()

  claim (a & mask == b & mask) == (a.reverse_bits() | tail == b.reverse_bits() | tail) by bits
}

proof fn shared_high_bits_make_a_range(first: u64, later: u64, tail: u64) {
  require tail & (tail +% 1) == 0, later >= first

  claim (later | tail == first | tail) == (later <= first | tail) by bits
}
