// The order in which a walk hands over cells. A table's salt fixes it for every point of the grid,
// so no store or split can change it.
//
// A tile's *rank* is its hash with the bits reversed. Tiles come in order of their ranks, and each
// tile's cells come row by row. The hashes in one chain share their low bits, so their ranks are
// one unbroken range, which is the chain's *span*. A split only cuts a span in two. That's why a
// walk can read a chain at a time, and needs nothing but a cursor to go on after any number of
// splits.
part proofs/order

import ./grid { Key, Place, Point, cells_per_tile, key_of, place_of }
import ./hashing { Round, Salt, hash }

pub fn rank_of(hashed: u64) -> u64 { hashed.reverse_bits() }

// A position in the order. Cursors are compared by their fields, from first to last. The key is
// there so that nothing depends on the hash giving each tile a rank of its own.
pub data Cursor { rank: u64, key: Key, place: Place }

Cursor is Ordered

pub fn cursor_at(key: Key, place: Place, salt: Salt) -> Cursor {
  Cursor { rank: rank_of(hash(key, salt)), key, place }
}

pub fn start_of_tile(key: Key, salt: Salt) -> Cursor { cursor_at(key, 0, salt) }

// This is at the tile's last place, and not past it.
pub fn end_of_tile(key: Key, salt: Salt) -> Cursor { cursor_at(key, cells_per_tile - 1, salt) }

// No point with this rank or a later one is before it.
pub fn start_of_rank(rank: u64) -> Cursor { Cursor { rank, key: Key(0), place: 0 } }

pub spec fn cursor_of(point: Point, salt: Salt) -> Cursor {
  cursor_at(key_of(point), place_of(point), salt)
}

// An end of none is past every point.
pub spec fn is_before(cursor: Cursor, end: Cursor?) -> Bool {
  if end is some(later) { cursor < later } else { true }
}

// A chain, and the last of its ranks.
pub data Span { chain: Size, last_rank: u64 }

// Returns the span that a rank is in.
pub fn span_of(round: Round, rank: u64) -> Span {
  claim result.chain < round.bucket_count() and rank <= result.last_rank
  claim every hashed: u64 {
    if rank_of(hashed) >= rank {
      (round.home(hashed) == result.chain) == (rank_of(hashed) <= result.last_rank)
    }
  }

  // The next span begins at the rank of a chain's own number, which no split can move.
  claim (result.last_rank +% 1).reverse_bits() < round.bucket_count()

  chain = round.home(rank.reverse_bits())
  is_split = chain < round.next_to_split or chain >= round.width
  modulus = u64(if is_split { 2 * round.width } else { round.width })
  last_rank = rank | ~(modulus - 1).reverse_bits()
  prove every hashed: u64 {
    if rank_of(hashed) >= rank {
      (round.home(hashed) == chain) == (rank_of(hashed) <= last_rank)
    }
  } by {
    a_chain_is_a_remainder(round, chain, modulus, hashed)
    a_chain_is_a_remainder(round, chain, modulus, rank.reverse_bits())
    a_remainder_is_a_range_of_ranks(rank, modulus, hashed)
  }

  prove (last_rank +% 1).reverse_bits() < round.bucket_count() by {
    a_chain_is_a_remainder(round, chain, modulus, rank.reverse_bits())
    a_mask_gives_a_remainder(rank.reverse_bits(), modulus)
    the_halves_of_a_round_take_turns(rank, modulus)
  }

  Span { chain, last_rank }
}
