// What the table stands for, which is a plain map from keys to tiles. Only proofs have it.
//
// GridTable claims that its chains, its tiles and its recent blocks each match this index, and the
// lemmas here show that each step of a `put` keeps that true.
import ../grid { Key, Packed, Place, blank, is_corner }
import ../hashing { Round, Salt, hash }
import ../recent { Recent }
import ../storage/bucket { Entry }
import ../storage/chains { Chains }
import ../storage/tiles { Tile, Tiles, share_memory }

pub spec data Index { by_key: SpecMap<Key, Tile> }

pub spec fn Index.empty() -> Index { Index { by_key: SpecMap<Key, Tile>() } }

pub spec fn Index.size(self) -> Int { @by_key.size() }

pub spec fn Index.get(self, key: Key) -> Tile? { @by_key.get(key) }

pub spec fn Index.with_tile(self, key: Key, tile: Tile) -> Index {
  Index { by_key: @by_key.with_entry(key, tile) }
}

pub spec fn Index.cell_at(self, tiles: Tiles, key: Key, place: Place) -> Packed {
  if @get(key) is some(tile) and tiles.has(tile) { tiles.get(tile, place) } else { blank }
}

// Each tile is in its home chain exactly once, and the chains hold nothing else.
pub spec fn Index.matches_chains(self, chains: Chains, round: Round, salt: Salt) -> Bool {
  opaque

  every chain in 0..round.bucket_count() {
    every entry: Entry {
      is_home = round.home(hash(entry.key, salt)) == chain
      chains.copies(chain, entry) == Int(is_home and @get(entry.key) == entry.tile)
    }
  }
}

// Each tile has a cell, and shares its line or block with no other.
pub spec fn Index.matches_tiles(self, tiles: Tiles) -> Bool {
  every key: Key {
    if @get(key) is some(tile) {
      tiles.has(tile) and tiles.has_a_cell(tile) and every other_key: Key {
        if other_key != key and @get(other_key) is some(other) { not share_memory(other, tile) }
      }
    }
  }
}

// So each of a tile's places is a point's.
pub spec fn Index.has_only_corners(self) -> Bool {
  every key: Key { @get(key) is none or is_corner(key) }
}

// A block that's remembered for a tile is that tile's own.
pub spec fn Index.matches_recent(self, recent: Recent) -> Bool {
  every key: Key {
    if is_corner(key) and recent.block_of(key) is some(block) { @get(key) == Tile.block(block) }
  }
}

// Whether one cell has been stored, and every other is as it was.
pub spec fn Index.follows_put(
  self,
  tiles: Tiles,
  old_index: Index,
  old_tiles: Tiles,
  key: Key,
  place: Place,
  cell: Packed,
) -> Bool {
  every other: Key {
    every at: Place {
      is_stored = other == key and at == place
      @cell_at(tiles, other, at)
        == if is_stored { cell } else { old_index.cell_at(old_tiles, other, at) }
    }
  }
}

pub proof fn a_search_finds_the_tile(
  index: Index,
  chains: Chains,
  round: Round,
  salt: Salt,
  key: Key,
  found: Tile?,
) {
  spec home = round.home(hash(key, salt))

  require index.matches_chains(chains, round, salt), chains.holds(home, key, found)

  claim found == index.get(key)

  if index.get(key) is some(tile) { prove chains.copies(home, Entry { key, tile }) == 1 }
}

pub proof fn a_put_changes_one_cell(
  old_index: Index,
  old_tiles: Tiles,
  index: Index,
  tiles: Tiles,
  key: Key,
  place: Place,
  cell: Packed,
) {
  require old_index.matches_tiles(old_tiles), cell != blank
  require every other_key: Key {
    other_key == key or index.get(other_key) == old_index.get(other_key)
  }

  require index.get(key) is some(tile) and tiles.has(tile) and every other_key: Key {
    if other_key != key and old_index.get(other_key) is some(other) {
      tiles.keeps(old_tiles, other) and not share_memory(other, tile)
    }
  }

  require every at: Place {
    index.cell_at(tiles, key, at)
      == if at == place { cell } else { old_index.cell_at(old_tiles, key, at) }
  }

  claim index.matches_tiles(tiles)
  claim index.follows_put(tiles, old_index, old_tiles, key, place, cell)

  prove index.cell_at(tiles, key, place) == cell
}

pub proof fn a_put_changes_one_entry(
  index: Index,
  before: Chains,
  after: Chains,
  round: Round,
  salt: Salt,
  key: Key,
  tile: Tile,
) {
  spec home = round.home(hash(key, salt))

  require index.matches_chains(before, round, salt), before.heads.size == round.bucket_count()
  require after.keeps_all_but(before, home)
  require every entry: Entry {
    is_replaced = entry.key == key and index.get(key) == entry.tile
    after.copies(home, entry)
      == before.copies(home, entry) - Int(is_replaced) + Int(entry == Entry { key, tile })
  }

  claim index.with_tile(key, tile).matches_chains(after, round, salt)
}

pub proof fn a_split_strands_no_tile(
  index: Index,
  before: Chains,
  round: Round,
  after: Chains,
  next_round: Round,
  salt: Salt,
) {
  require index.matches_chains(before, round, salt), before.heads.size == round.bucket_count()
  require after.keeps_all_but(before, round.next_to_split)
  require every entry: Entry {
    after.has_dealt(before, round.next_to_split, entry, round.moves(hash(entry.key, salt)))
  }

  require next_round.bucket_count() == round.bucket_count() + 1
  require every hashed: u64 { next_round.home(hashed) == round.home_after_split(hashed) }

  claim index.matches_chains(after, next_round, salt)

  unfold index.matches_chains(before, round, salt)
  unfold index.matches_chains(after, next_round, salt)
}
