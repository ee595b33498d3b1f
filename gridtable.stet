// A table from grid coordinates to small cell records, which never pauses to rehash.
//
// It grows by linear hashing: when it's too full, an insertion splits just the next bucket in turn.
// What it hashes are tiles of 16 by 16 cells, so cells that are close together share an entry.
//
// hashing.stet picks a tile's chain, and storage/chains.stet keeps the chains. A lone cell stays in
// its tile's entry. Up to twelve are listed in a *line* of 64 bytes, and more get a *block* of 1 KB
// (storage/tiles.stet). A split moves only entries, and all of these live in segments that never
// move. recent.stet remembers the latest blocks, so most of a robot's operations touch no bucket.

pub module

part walk, proofs/gridtable, proofs/walk, proofs/progress

import ./grid {
  Key, Packed, Place, blank, cells_per_tile, is_corner, key_of, pack, place_of, point_of,
  times_listed, unpack,
}
import ./hashing { Round, Salt, hash }
import ./loading
import ./order {
  Cursor, Span, cursor_at, cursor_of, end_of_tile, is_before, rank_of, span_of, start_of_rank,
  start_of_tile,
}
import ./proofs/index { Index }
import ./proofs/touched { a_split_touches_one_more, buckets_touched, storing_touches_one_chain }
import ./recent { Recent }
import ./save_format
import ./saving
import ./storage/bucket { Bucket, Entry, bytes_per_bucket, copies_in }
import ./storage/chains { Chains }
import ./storage/tiles { Tiles }

pub type Point = grid.Point
pub type Surface = grid.Surface
pub type Cell = grid.Cell
pub type Located = grid.Located
pub type Save = saving.Save
pub type SaveStep = saving.SaveStep
pub type Loader = loading.Loader
pub type LoadError = save_format.LoadError

// The table is too full when it has more tiles than this for each bucket, not counting overflow
// buckets. A bucket holds four, but the last to be split in a round get twice the average.
const max_load = 2

// While the average tile has more cells than this, a new one is given a block straight away, which
// is faster than growing into one. A higher number wastes less if the map then turns sparse.
const dense_average = 24

pub type GridTable {
  // The number of cells that have a record.
  pub readonly size: Size,
  // The most buckets that any one `get` or `put` has read or written, since any last restart. A
  // lookup needn't update it, since it reads one chain, and this is never below the longest.
  pub readonly most_touched: Int,
  salt: Salt,
  round: Round,
  chains: Chains,
  tiles: Tiles,
  tile_count: Size,
  recent: Recent,
  index: ProofOnly<Index>,
}
  claim @chains.heads.size == @round.bucket_count()
  claim @tile_count <= max_load * @chains.heads.size
  claim @tile_count == @index.size()
  claim @index.matches_chains(@chains, @round, @salt)
  claim @index.matches_tiles(@tiles)
  claim @index.matches_recent(@recent)
  claim @index.has_only_corners()
  claim every chain in 0..@chains.heads.size { @chains.length(chain) <= @most_touched }

// The seed chooses the hash. It changes which tiles share a bucket, and never what a lookup finds.
pub fn GridTable.new(seed: u64 = 0) -> GridTable {
  claim result.size == 0 and every point: Point { result.get(point) is none }

  GridTable.salted(Salt(seed))
}

internal fn GridTable.salted(salt: Salt) -> GridTable {
  claim result.size == 0 and every point: Point { result.get(point) is none }

  GridTable {
    size: 0,
    most_touched: 1,
    salt,
    round: Round.first(),
    chains: Chains.new(),
    tiles: Tiles.new(),
    tile_count: 0,
    recent: Recent.new(),
    index: proof_only(Index.empty()),
  }
}

// Returns the last record that was stored at a point.
pub inline fn GridTable.get(self, point: Point) -> Cell? {
  claim result == unpack(@index.cell_at(@tiles, key_of(point), place_of(point)))
  claim Bucket.find.calls.size <= @most_touched
  claim never allocates
  claim never panics
  claim terminates

  key = key_of(point)
  place = place_of(point)
  if @recent.block_of(key) is some(block) { return unpack(@tiles.blocks.get(block, place)) }

  tile = @chains.get(@home(key), key)
  proof index.a_search_finds_the_tile(@index, @chains, @round, @salt, key, tile)
  unpack(@tiles.get(try tile, place))
}

// Stores a record, and returns the one that it replaced.
pub inline fn GridTable.put(edit self, point: Point, cell: Cell) -> ignorable Cell? {
  // A lookup now finds this record here, and what it found before everywhere else.
  claim result == (old self).get(point) and @get(point) == cell
  claim every other: Point { other == point or @get(other) == (old self).get(other) }

  // At most one bucket is split, which is the next in turn, and exactly when the table is too full.
  claim Chains.split.calls.size <= 1
  claim before Chains.split(_, chain, _) { chain == old @round.next_to_split }
  claim (old self).bucket_count() <= @bucket_count() <= (old self).bucket_count() + 1
  claim (@bucket_count() > (old self).bucket_count())
    == (@tile_count > max_load * (old self).bucket_count())
  claim @size == old @size + Int(result is none)

  // Only a tile's first cell counts toward that, so an overwrite never splits a bucket.
  claim @tile_count == old @tile_count + Int(not (old self).has_cell_in_tile_of(point))
  claim if (old self).has_cell_in_tile_of(point) { Chains.split never called }
  claim if result is not none { @bucket_count() == (old self).bucket_count() }

  // It leaves the other chains alone, and reports at least the buckets that it has touched.
  claim @has_touched_only(old self, key_of(point))
  claim Bucket.find.calls.size <= @most_touched
  claim @most_touched >= old @most_touched
  claim terminates

  // So a walk that began before it can go on.
  claim @salt == old @salt

  key = key_of(point)
  place = place_of(point)
  proof the_index_has_the_tiles_with_cells(self, point)
  replaced = if @recent.block_of(key) is some(block) {
    in_block = @tiles.put_in_block(block, place, pack(cell))
    proof index.a_put_changes_one_cell(@index, old @tiles, @index, @tiles, key, place, pack(cell))
    proof storing_touches_one_chain(@chains, @chains, (old self).home(key))
    in_block
  } else {
    @put_by_hash(key, place, pack(cell))
  }

  @size += Int(replaced == blank)
  proof grid.packing_keeps_a_cell(cell)
  proof grid.no_other_point_has_its_place(point)
  unpack(replaced)
}

// Stores a cell whose tile isn't a recent one, and returns the one that it replaced.
fn GridTable.put_by_hash(edit self, key: Key, place: Place, cell: Packed) -> Packed {
  proved require cell != blank and is_corner(key)

  claim result == (old @index).cell_at(old @tiles, key, place)
    and @index.follows_put(@tiles, old @index, old @tiles, key, place, cell)
  claim @tile_count == old @tile_count + Int((old @index).get(key) is none)
  claim Chains.split.calls.size <= Int((old @index).get(key) is none)
  claim before Chains.split(_, chain, _) { chain == old @round.next_to_split }
  claim @bucket_count()
    == (old self).bucket_count() + Int(@tile_count > max_load * (old self).bucket_count())
  claim @has_touched_only(old self, key)
  claim Bucket.find.calls.size <= old @most_touched <= @most_touched

  home = @home(key)
  search = @chains.search(home, key)
  proof index.a_search_finds_the_tile(@index, @chains, @round, @salt, key, search.found?.tile)
  is_dense = @size > dense_average * @tile_count
  var tile = copy search.found?.tile else @tiles.add(place, is_dense)
  replaced = @tiles.put(edit tile, place, cell)
  if tile is :block(block) { @recent.remember(key, block) }
  @index = proof_only(@index.with_tile(key, tile))
  proof index.a_put_changes_one_cell(old @index, old @tiles, @index, @tiles, key, place, cell)
  prove @index.matches_recent(@recent)

  var touched = search.touched
  if search.found is some(found) {
    if tile != found.tile { @chains.set_tile(home, found.spot, tile) }
  } else {
    touched += Int(@chains.add(home, key, tile))
    @tile_count += 1
  }

  proof index.a_put_changes_one_entry(old @index, old @chains, @chains, @round, @salt, key, tile)
  proof storing_touches_one_chain(old @chains, @chains, home)
  if @tile_count > max_load * @round.bucket_count() {
    spec unsplit = @chains
    length = @chains.split(@round.next_to_split, stored => @round.moves(hash(stored, @salt)))

    // If the tile went into the chain that's split, then only the new head hasn't been counted.
    touched += if home == @round.next_to_split { 1 } else { length + 1 }
    @round = @round.after_split()
    proof a_split_touches_one_more(old @chains, unsplit, @chains, home, old @round.next_to_split)
    proof index.a_split_strands_no_tile(@index, unsplit, old @round, @chains, @round, @salt)
  }

  @most_touched = max(@most_touched, touched)
  replaced
}

// Makes `most_touched` forget all that's been done so far. As in a new table, it starts at the most
// that a lookup can touch, which is the longest chain, since a lookup can't raise it later.
pub fn GridTable.restart_most_touched(edit self) {
  // Only the count changes.
  claim identical(self, GridTable { ..old self, most_touched: @most_touched })
  claim every point: Point { @get(point) == (old self).get(point) }

  // It's as low as it can be and still cover every chain, so nothing earlier is left in it.
  claim any chain in 0..@bucket_count() { @chains.length(chain) == @most_touched }
  claim @most_touched <= old @most_touched

  // It follows no chain, and leaves the heap alone.
  claim Bucket.next never called
  claim never allocates
  claim never frees
  claim never panics
  claim terminates

  @most_touched = @chains.longest()
}

// Returns the number of buckets, apart from overflow buckets. It starts at 1, and a split adds 1.
pub fn GridTable.bucket_count(self) -> Size { @chains.heads.size }

// Calls visit once with each cell, in no particular order, and stops at the first call that fails.
// This reads the whole table, so it doesn't belong between steering decisions.
pub fn GridTable.each<E>(self, visit: fn(Point, Cell) fails E) fails E {
  for chain in 0..@bucket_count() {
    @chains.each_bucket(chain, bucket => {
      for slot in 0..bucket.size() {
        @tiles.each_place(bucket.tile(slot), (place, packed) => {
          if unpack(packed) is some(cell) { visit(point_of(bucket.keys[slot], place), cell) }
        })
      }
    })
  }
}

// How a table's buckets are being used.
pub data Survey {
  chains_by_length: List<Int>,  // item 0 counts the chains of one bucket, item 1 those of two, ...
  overflow_in_use: Int,
  overflow_spare: Int,  // freed by splits, and waiting to be reused
  bucket_bytes: Int,    // the buckets, and the cells that they lead to
}

// Measures the chains. Like `each`, this reads the whole table.
pub fn GridTable.survey(self) -> Survey {
  var chains_by_length = List<Int>()
  for chain in 0..@bucket_count() {
    var length = 0
    @chains.each_bucket(chain, _ => { length += 1 })
    chains_by_length.grow_to(length, 0)
    chains_by_length[length - 1] += 1
  }

  overflow = @chains.overflow
  Survey {
    chains_by_length,
    overflow_in_use: overflow.buckets.size - overflow.spare,
    overflow_spare: overflow.spare,
    bucket_bytes: bytes_per_bucket * (@bucket_count() + overflow.buckets.size) + @tiles.bytes(),
  }
}

fn GridTable.home(self, key: Key) -> Size { @round.home(hash(key, @salt)) }

// Whether a change has kept every chain but a key's own and any that it has split, and
// `most_touched` covers those two along with every other bucket that's new or different.
spec fn GridTable.has_touched_only(self, before: GridTable, key: Key) -> Bool {
  own = before.home(key)
  split = if @bucket_count() > before.bucket_count() { before.round.next_to_split } else { own }
  buckets_touched(before.chains, @chains, own, split) <= @most_touched
    and every chain in 0..before.bucket_count() {
      chain == own or chain == split or @chains.keeps(before.chains, chain)
    }
}

spec fn GridTable.has_cell_in_tile_of(self, point: Point) -> Bool {
  opaque

  any other: Point { key_of(other) == key_of(point) and @get(other) is not none }
}
