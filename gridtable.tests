// How the table grows, and what it reports of that. These tests look inside it. Those that need
// only its public calls are in lookups.tests, restarts.tests, memory.tests and scattering.tests.
import ./helpers/maps { at, colliding_points, mixed_points, numbered }
import ./helpers/plain_map { expect_same_cells, put_in_both }
import ./helpers/positions { positions_in, positions_written }

// Stores a cell, and returns what the table counts for that call alone. A restart won't do, since
// it starts at the longest chain, which would hide any lower count. So this sets the count to 0,
// which breaks the table's claim that it covers every chain. That's harmless in these tests: claims
// never run, and `put` only reads the count to raise it.
fn GridTable.count_one_put(edit self, point: Point, cell: Cell) -> Int {
  @most_touched = 0
  @put(point, cell)
  @most_touched
}

test "an insertion touches the buckets that it reports, and no other chain's" (seed: u64) {
  var map = GridTable.new(seed)
  for point in mixed_points(seed) {
    before = map
    reported = map.count_one_put(point, Cell {})

    own_chains = [before.home(key_of(point)), before.round.next_to_split]
    written = positions_written(before.chains, map.chains)
    for chain in 0..before.bucket_count() {
      expect own_chains.has(chain) or not written.has_any(positions_in(before.chains, chain))
    }

    var touched = written.union(positions_in(before.chains, own_chains[0]))
    if map.bucket_count() > before.bucket_count() {
      touched.add_all(positions_in(before.chains, own_chains[1]))
    }

    expect reported == touched.size
  }
}

test "adding to a tile splits nothing, and leaves other chains alone" (seed: u64) {
  var map = GridTable.new(seed)
  points = mixed_points(seed)
  for point in points { map.put(point, Cell {}) }
  for point in points.first_items(5) {
    for place in 0..14 {
      before = map
      reported = map.count_one_put(point_of(key_of(point), u8(place)), numbered(place))

      own_chain = positions_in(before.chains, before.home(key_of(point)))
      written = positions_written(before.chains, map.chains)
      expect own_chain.has_all(written) and written.size <= reported <= own_chain.size
    }
  }
}

test "no lookup can touch more buckets than the table reports" (seed: u64) {
  var map = GridTable.new(seed)
  expect map.most_touched == 1
  for point in mixed_points(seed) {
    map.put(point, Cell {})
    for chain in 0..map.bucket_count() {
      expect positions_in(map.chains, chain).size <= map.most_touched
    }
  }
}

test "a survey counts the chains by their length" {
  var map = GridTable.new()
  for point in colliding_points(11, 0) { map.put(point, Cell {}) }
  expect map.survey() == Survey {
    chains_by_length: [5, 0, 1],
    overflow_in_use: 2,
    overflow_spare: 0,
    bucket_bytes: 8 * 64,
  }
}

test "the longest chain is known after each insertion, as it grows and is split" (seed: u64) {
  var map = GridTable.new(seed)
  for point in mixed_points(seed) + colliding_points(300, seed) {
    map.put(point, Cell {})
    expect map.chains.longest() == map.survey().chains_by_length.size
  }
}

test "every overflow bucket is either in a chain or spare" (seed: u64) {
  var map = GridTable.new(seed)
  for point in mixed_points(seed) {
    map.put(point, Cell {})
    survey = map.survey()
    var linked = 0
    for spills, chains in survey.chains_by_length { linked += spills * chains }
    expect survey.overflow_in_use == linked
    expect survey.overflow_spare == map.chains.overflow.buckets.size - linked
  }
}

test "a map that turns sparse soon stops giving each new tile a block" {
  var map = GridTable.new(), plain = Map<Point, Cell>()
  for i in 0..256 {
    put_in_both(edit map, edit plain, at(i % 16, i / 16), numbered(i))
  }

  for i in 1..=1000 {
    put_in_both(edit map, edit plain, at(100 * i, 7), numbered(i))
  }

  expect map.tiles.blocks.size == 12
  expect_same_cells(map, plain)
}
