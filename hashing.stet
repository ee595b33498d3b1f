// Decides which bucket a key belongs in.
import splitmix
import ./grid { Key }

// What a table hashes by. "Seed" only ever means the number that a caller gives. A new table's salt
// is its seed, but a loaded table's comes from its seed and its tiles together.
pub type Salt = distinct u64

// Scatters the tiles at random. Every bit has to be mixed with every other, since a map's keys are
// regular, and cheaper hashes make long chains at some spacings.
pub fn hash(key: Key, salt: Salt) -> u64 { splitmix.mix(u64(key) ^ u64(salt)) }

// A round ends with twice its width in buckets, which has to be a Size. Saying so here spares each
// lookup two guards.
const max_width = 1 << 55
type Width = Int where 1 <= it <= max_width

// How far the table has come in a round of splits. A round starts with `width` buckets and splits
// each of them in turn, so that the next round is twice as wide.
pub type Round { pub readonly width: Width, pub readonly next_to_split: Size }
  claim @width.is_power_of_two() and @next_to_split < @width

pub fn Round.first() -> Round {
  claim result.bucket_count() == 1

  Round { width: 1, next_to_split: 0 }
}

pub fn Round.bucket_count(self) -> Int { @width + @next_to_split }

// Returns the bucket at the head of the chain that a hash belongs in.
pub fn Round.home(self, hashed: u64) -> Size {
  claim result < @bucket_count()
  claim result == textbook_home(hashed, @width, @next_to_split)

  proof one_more_bit(hashed, @width)

  // Whether the bucket has been split can't be predicted, so this mustn't compile to a branch.
  after_round = @home_after_round(hashed)
  if after_round >= @bucket_count() { after_round - @width } else { after_round }
}

// Whether a hash leaves for the new bucket when this round splits the one that it's in.
pub fn Round.moves(self, hashed: u64) -> Bool { @home_after_round(hashed) >= @width }

fn Round.home_after_round(self, hashed: u64) -> Size {
  claim result == hashed % (2 * u64(@width))

  Int(hashed & (2 * u64(@width) - 1))
}

pub fn Round.after_split(self) -> Round {
  claim result.bucket_count() == @bucket_count() + 1
  claim result.next_to_split == (@next_to_split + 1) % @width
  claim every hashed: u64 { result.home(hashed) == @home_after_split(hashed) }

  if @next_to_split + 1 < @width {
    Round { width: @width, next_to_split: @next_to_split + 1 }
  } else {
    Round { width: 2 * @width, next_to_split: 0 }
  }
}

pub spec fn Round.home_after_split(self, hashed: u64) -> Int {
  if @home(hashed) == @next_to_split and @moves(hashed) { @bucket_count() } else { @home(hashed) }
}

// A split strands no entry: the only hashes whose home changes are those that `moves` picks from
// the bucket being split, and their home is then the new bucket.
pub proof fn only_the_split_bucket_moves(round: Round, hashed: u64) {
  require round.width < max_width  // A round that wide has none after it.

  claim if round.home(hashed) == round.next_to_split and round.moves(hashed) {
    round.after_split().home(hashed) == round.bucket_count()
  } else {
    round.after_split().home(hashed) == round.home(hashed)
  }
}

// Where a hash comes in a walk. A chain's hashes share their low bits, so with the bits reversed
// they're one unbroken range of ranks, and a split only cuts such a range in two.
pub fn rank_of(hashed: u64) -> u64 { hashed.reverse_bits() }

// A chain, and the last of its ranks.
pub data Span { chain: Size, last_rank: u64 }

// Returns the span that a rank is in.
pub fn Round.span_of(self, rank: u64) -> Span {
  claim result.chain < @bucket_count() and rank <= result.last_rank
  claim every hashed: u64 {
    if rank_of(hashed) >= rank {
      (@home(hashed) == result.chain) == (rank_of(hashed) <= result.last_rank)
    }
  }

  // The next span begins at the rank of a chain's own number, which no split can move.
  claim (result.last_rank +% 1).reverse_bits() < @bucket_count()

  chain = @home(rank.reverse_bits())
  is_split = chain < @next_to_split or chain >= @width
  modulus = u64(if is_split { 2 * @width } else { @width })
  last_rank = rank | ~(modulus - 1).reverse_bits()
  prove every hashed: u64 {
    if rank_of(hashed) >= rank { (@home(hashed) == chain) == (rank_of(hashed) <= last_rank) }
  } by {
    a_chain_is_a_remainder(self, chain, modulus, hashed)
    a_chain_is_a_remainder(self, chain, modulus, rank.reverse_bits())
    a_remainder_is_a_range_of_ranks(rank, modulus, hashed)
  }

  prove (last_rank +% 1).reverse_bits() < @bucket_count() by {
    a_chain_is_a_remainder(self, chain, modulus, rank.reverse_bits())
    a_mask_gives_a_remainder(rank.reverse_bits(), modulus)
    the_halves_of_a_round_take_turns(rank, modulus)
  }

  Span { chain, last_rank }
}

proof fn a_chain_is_a_remainder(round: Round, chain: Size, modulus: u64, hashed: u64) {
  require chain < round.bucket_count()
  require modulus
    == if round.next_to_split <= chain < round.width { round.width } else { 2 * round.width }

  claim (round.home(hashed) == chain) == (hashed % modulus == chain)
}

proof fn a_remainder_is_a_range_of_ranks(rank: u64, modulus: u64, hashed: u64) {
  require modulus.is_power_of_two(), rank_of(hashed) >= rank

  claim (hashed % modulus == rank.reverse_bits() % modulus)
    == (rank_of(hashed) <= rank | ~(modulus - 1).reverse_bits())

  // Each step compares bits only with others at the same position, which keeps its proof small.
  mask = modulus -% 1
  tail = ~mask.reverse_bits()
  prove rank.reverse_bits().reverse_bits() == rank by bits
  prove tail & (tail +% 1) == 0 by bits
  prove mask == modulus - 1
  a_mask_gives_a_remainder(hashed, modulus)
  a_mask_gives_a_remainder(rank.reverse_bits(), modulus)
  reversing_keeps_shared_bits(hashed, rank.reverse_bits(), mask)
  prove (hashed & mask == rank.reverse_bits() & mask) == (rank_of(hashed) | tail == rank | tail)
  shared_high_bits_make_a_range(rank, rank_of(hashed), tail)
}

// The next range's remainder is in the other half. After a split chain comes the one split from it.
proof fn the_halves_of_a_round_take_turns(rank: u64, modulus: u64) {
  require modulus.is_power_of_two()

  spec half = modulus >> 1
  spec remainder = rank.reverse_bits() & (modulus - 1)
  spec next = ((rank | ~(modulus - 1).reverse_bits()) +% 1).reverse_bits()

  claim next < modulus by bits
  claim if remainder < half { next == remainder +% half } else { next <= remainder } by bits
}

proof fn a_mask_gives_a_remainder(hashed: u64, modulus: u64) {
  require modulus.is_power_of_two()

  claim hashed & (modulus - 1) == hashed % modulus
}

proof fn reversing_keeps_shared_bits(a: u64, b: u64, mask: u64) {
  spec tail = ~mask.reverse_bits()

  claim (a & mask == b & mask) == (a.reverse_bits() | tail == b.reverse_bits() | tail) by bits
}

proof fn shared_high_bits_make_a_range(first: u64, later: u64, tail: u64) {
  require tail & (tail +% 1) == 0, later >= first

  claim (later | tail == first | tail) == (later <= first | tail) by bits
}

// Linear hashing's rule: a bucket that has been split in this round uses one more bit of the hash.
spec fn textbook_home(hashed: Int, width: Int, next_to_split: Int) -> Int {
  if hashed % width < next_to_split { hashed % (2 * width) } else { hashed % width }
}

proof fn one_more_bit(hashed: Int, width: Int) {
  require hashed >= 0, width > 0

  claim hashed % (2 * width) == hashed % width or hashed % (2 * width) == hashed % width + width
}
