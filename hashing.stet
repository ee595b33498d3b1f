// Decides which bucket a key belongs in.
part proofs/hashing

import splitmix
import ./grid { Key }

// What a table hashes by. "Seed" only ever means the number that a caller gives. A new table's salt
// is its seed, but a loaded table's comes from its seed and its tiles together.
pub type Salt = distinct u64

// Scatters the tiles at random. Every bit has to be mixed with every other, since a map's keys are
// regular, and cheaper hashes make long chains at some spacings.
pub fn hash(key: Key, salt: Salt) -> u64 { splitmix.mix(u64(key) ^ u64(salt)) }

// A round ends with twice its width in buckets, which has to be a Size. Saying so here spares each
// lookup two guards.
const max_width = 1 << 55
type Width = Int where 1 <= it <= max_width

// How far the table has come in a round of splits. A round starts with `width` buckets and splits
// each of them in turn, so that the next round is twice as wide.
pub type Round { pub readonly width: Width, pub readonly next_to_split: Size }
  claim @width.is_power_of_two() and @next_to_split < @width

pub fn Round.first() -> Round {
  claim result.bucket_count() == 1

  Round { width: 1, next_to_split: 0 }
}

pub fn Round.bucket_count(self) -> Int { @width + @next_to_split }

// Returns the bucket at the head of the chain that a hash belongs in.
pub fn Round.home(self, hashed: u64) -> Size {
  claim result < @bucket_count()
  claim result == textbook_home(hashed, @width, @next_to_split)

  proof one_more_bit(hashed, @width)

  // Whether the bucket has been split can't be predicted, so this mustn't compile to a branch.
  after_round = @home_after_round(hashed)
  if after_round >= @bucket_count() { after_round - @width } else { after_round }
}

// Whether a hash leaves for the new bucket when this round splits the one that it's in.
pub fn Round.moves(self, hashed: u64) -> Bool { @home_after_round(hashed) >= @width }

fn Round.home_after_round(self, hashed: u64) -> Size {
  claim result == hashed % (2 * u64(@width))

  Int(hashed & (2 * u64(@width) - 1))
}

pub fn Round.after_split(self) -> Round {
  claim result.bucket_count() == @bucket_count() + 1
  claim result.next_to_split == (@next_to_split + 1) % @width

  // A split strands no entry: the only hashes whose home changes are those that `moves` picks from
  // the bucket being split, and their home is then the new bucket.
  claim every hashed: u64 { result.home(hashed) == @home_after_split(hashed) }

  if @next_to_split + 1 < @width {
    Round { width: @width, next_to_split: @next_to_split + 1 }
  } else {
    Round { width: 2 * @width, next_to_split: 0 }
  }
}

pub spec fn Round.home_after_split(self, hashed: u64) -> Int {
  if @home(hashed) == @next_to_split and @moves(hashed) { @bucket_count() } else { @home(hashed) }
}
