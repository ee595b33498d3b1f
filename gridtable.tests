import random
import sim
import ./helpers/maps {
  Near, at, colliding_points, in_row_of_tiles, long_column, long_row, map_of, mixed_points,
  numbered, patch, points_of_every_form, row_of_tiles,
}
import ./helpers/plain_map { expect_same_cells, put_in_both }
import ./helpers/positions { positions_in, positions_written }

test "a lookup returns the last record that was stored" {
  var map = GridTable.new()
  expect map.get(at(0, 0)) is none
  expect map.put(at(3, -4), Cell { surface: :carpet, dirt: 80 }) is none
  expect map.put(at(3, -4), Cell { visits: 1 }) == Cell { surface: :carpet, dirt: 80 }
  expect map.get(at(3, -4)) == Cell { visits: 1 }
  expect map.get(at(-4, 3)) is none and map.size == 1
}

test "the ends of the grid are cells like any other" (seed: u64) {
  edges = [-2_147_483_648, -1, 0, 1, 2_147_483_647]
  var map = GridTable.new(seed), plain = Map<Point, Cell>()
  for x in edges {
    for y in edges {
      cell = numbered(plain.size)
      map.put(at(x, y), cell)
      plain[at(x, y)] = cell
    }
  }

  expect_same_cells(map, plain)
}

type Step =
  | put(Near, Near, Cell)
  | get(Near, Near)
  | row(Near, Cell)
  | column(Near, Cell)
  | patch(Near, Near, Cell)

test "the table agrees with a plain Map" (seed: u64, steps: List<Step>) {
  var map = GridTable.new(seed), plain = Map<Point, Cell>()
  for step in steps {
    match step {
      :put(x, y, cell) => put_in_both(edit map, edit plain, at(x, y), cell)
      :get(x, y) => expect map.get(at(x, y)) == plain.get(at(x, y))
      :row(y, cell) => for point in long_row(y) { put_in_both(edit map, edit plain, point, cell) }
      :column(x, cell) => for point in long_column(x) {
        put_in_both(edit map, edit plain, point, cell)
      }
      :patch(x, y, cell) => for point in patch(x, y) {
        put_in_both(edit map, edit plain, point, cell)
      }
    }
  }

  expect_same_cells(map, plain)
}

data Found { point: Point }

test "each stops at its closure's first failure" {
  var map = GridTable.new(), calls = 0
  for x in 0..20 { map.put(at(x, 0), Cell {}) }
  expect map.each((point, _) => {
    calls += 1
    fail Found { point }
  }) fails Found { .. }

  expect calls == 1
}

test "every cell is there exactly once at each stage of six rounds of splits" (seed: u64) {
  var map = GridTable.new(seed), plain = Map<Point, Cell>()
  for number in 0..200 {
    put_in_both(
      edit map,
      edit plain,
      at(number % 15 * 17 - 100, number / 15 * 17 - 100),
      numbered(number),
    )
    expect map.bucket_count() == number / 2 + 1
    if number % 2 == 0 { expect_same_cells(map, plain) }
  }
}

test "a very long chain survives being split and overwritten" (seed: u64) {
  var map = GridTable.new(seed), plain = Map<Point, Cell>()
  points = colliding_points(400, seed)
  for number, point in points {
    put_in_both(edit map, edit plain, point, numbered(number))
    put_in_both(edit map, edit plain, points[number / 2], numbered(1000 + number))
  }

  expect_same_cells(map, plain)
}

// The seeds differ in one bit, so that each of the 64 has to reach the hash.
test "points that collide under one seed are scattered by another" {
  seed = u64(1) << each(0..64)
  var crowded = GridTable.new(seed), scattered = GridTable.new()
  for point in colliding_points(100, seed) {
    crowded.put(point, Cell {})
    scattered.put(point, Cell {})
  }

  expect crowded.survey().chains_by_length.size == 25
  expect scattered.survey().chains_by_length.size <= 4
}

test "a map of many segments agrees with a plain Map" {
  var map = GridTable.new(), plain = Map<Point, Cell>(), rng = random.new(1)
  for number in 0..200_000 {
    point = at(rng.between(-6000, 6000), rng.between(-6000, 6000))
    put_in_both(edit map, edit plain, point, numbered(number % 60_000))
  }

  expect map.chains.overflow.buckets.size > 4096
  expect_same_cells(map, plain)
}

test "tiles of every form agree with a plain Map, as they fill in no order" {
  var map = GridTable.new(), plain = Map<Point, Cell>(), rng = random.new(1)
  for number in 0..200_000 {
    point = at(rng.between(-900, 900), rng.between(-900, 900))
    expect map.get(point) == plain.get(point)
    put_in_both(edit map, edit plain, point, numbered(number % 60_000))
  }

  expect_same_cells(map, plain)
}

// The robot crosses zero and its own path, and goes far enough to be forgotten by `Recent`.
test "a wandering robot's map agrees with a plain Map" (seed: u64) {
  var map = GridTable.new(seed), plain = Map<Point, Cell>(), rng = random.new(seed)
  headings = [(1, 0), (0, 1), (-1, 0), (0, -1)]
  var x = 0, y = 0, heading = 0
  for step in 0..2000 {
    for (dx, dy) in headings {
      neighbor = at(x + dx, y + dy)
      expect map.get(neighbor) == plain.get(neighbor)
      if not plain.has(neighbor) { put_in_both(edit map, edit plain, neighbor, Cell {}) }
    }

    put_in_both(edit map, edit plain, at(x, y), numbered(step))
    if rng.below(30) == 0 { heading = rng.below(4) }
    x += headings[heading].0
    y += headings[heading].1
  }

  expect_same_cells(map, plain)
}

test "a copy of a table shares no cells with it" {
  var map = GridTable.new()
  for x in 0..16 { map.put(at(x, 0), numbered(1)) }
  before = map
  map.put(at(0, 0), numbered(2))
  expect before.get(at(0, 0)) == numbered(1) and map.get(at(0, 0)) == numbered(2)
}

test "an insertion touches the buckets that it reports, and no other chain's" (seed: u64) {
  var map = GridTable.new(seed)
  for point in mixed_points(seed) {
    before = map
    map.most_touched = 0
    map.put(point, Cell {})

    own_chains = [before.home(key_of(point)), before.round.next_to_split]
    written = positions_written(before.chains, map.chains)
    for chain in 0..before.bucket_count() {
      expect own_chains.has(chain) or not written.has_any(positions_in(before.chains, chain))
    }

    var touched = written.union(positions_in(before.chains, own_chains[0]))
    if map.bucket_count() > before.bucket_count() {
      touched.add_all(positions_in(before.chains, own_chains[1]))
    }

    expect map.most_touched == touched.size
  }
}

test "adding to a tile splits nothing, and leaves other chains alone" (seed: u64) {
  var map = GridTable.new(seed)
  points = mixed_points(seed)
  for point in points { map.put(point, Cell {}) }
  for point in points.first_items(5) {
    for place in 0..14 {
      before = map
      map.most_touched = 0
      map.put(point_of(key_of(point), u8(place)), numbered(place))

      own_chain = positions_in(before.chains, before.home(key_of(point)))
      written = positions_written(before.chains, map.chains)
      expect own_chain.has_all(written) and written.size <= map.most_touched <= own_chain.size
    }
  }
}

test "no lookup can touch more buckets than the table reports" (seed: u64) {
  var map = GridTable.new(seed)
  expect map.most_touched == 1
  for point in mixed_points(seed) {
    map.put(point, Cell {})
    for chain in 0..map.bucket_count() {
      expect positions_in(map.chains, chain).size <= map.most_touched
    }
  }
}

test "restarting a new table's count leaves it at 1" {
  var map = GridTable.new()
  expect map.most_touched == 1
  for _ in 0..2 { map.restart_most_touched() }
  expect map.most_touched == 1 and map.size == 0
}

test "a restart forgets earlier stores, and later ones count as usual" {
  var map = GridTable.new()
  for i, point in row_of_tiles(3) { map.put(point, numbered(i + 1)) }
  expect map.most_touched == 2
  map.restart_most_touched()
  expect map.most_touched == 1 and map.bucket_count() == 2
  for i, point in row_of_tiles(3) { expect map.get(point) == numbered(i + 1) }

  for x in [16, 1, 48] {
    map.put(at(x, 0), Cell {})
    expect map.most_touched == 1
  }

  map.put(at(64, 0), Cell {})
  expect map.most_touched == 3 and map.bucket_count() == 3
  map.restart_most_touched()
  expect map.most_touched == 1
}

test "a copy of a table has its own count" {
  var map = map_of(row_of_tiles(27))
  expect map.most_touched == 4
  var copied = copy map
  map.restart_most_touched()
  expect map.most_touched == 1 and copied.most_touched == 4

  map.put(at(432, 0), Cell {})
  copied.put(at(432, 0), Cell {})
  expect map.most_touched == 1 and copied.most_touched == 4
}

test "a restarted count covers a lookup in a long chain, until that chain is split" {
  var map = map_of(row_of_tiles(26))
  map.restart_most_touched()
  expect map.survey().chains_by_length == [12, 1] and map.most_touched == 2

  map.put(at(416, 0), Cell {})
  map.restart_most_touched()
  expect map.survey().chains_by_length == [14] and map.most_touched == 1
}

test "restarts change nothing but the count, which falls to the longest chain" (seed: u64) {
  var map = GridTable.new(seed), unrestarted = GridTable.new(seed), plain = Map<Point, Cell>()
  for number, point in mixed_points(seed) + points_of_every_form(10) {
    put_in_both(edit map, edit plain, point, numbered(number))
    unrestarted.put(point, numbered(number))
    map.restart_most_touched()

    survey = unrestarted.survey()
    expect map.survey() == survey and map.most_touched == survey.chains_by_length.size
  }

  expect_same_cells(map, plain)
}

test "a survey counts the chains by their length" {
  var map = GridTable.new()
  for point in colliding_points(11, 0) { map.put(point, Cell {}) }
  expect map.survey() == Survey {
    chains_by_length: [5, 0, 1],
    overflow_in_use: 2,
    overflow_spare: 0,
    bucket_bytes: 8 * 64,
  }
}

test "the longest chain is known after each insertion, as it grows and is split" (seed: u64) {
  var map = GridTable.new(seed)
  for point in mixed_points(seed) + colliding_points(300, seed) {
    map.put(point, Cell {})
    expect map.chains.longest() == map.survey().chains_by_length.size
  }
}

test "every overflow bucket is either in a chain or spare" (seed: u64) {
  var map = GridTable.new(seed)
  for point in mixed_points(seed) {
    map.put(point, Cell {})
    survey = map.survey()
    var linked = 0
    for spills, chains in survey.chains_by_length { linked += spills * chains }
    expect survey.overflow_in_use == linked
    expect survey.overflow_spare == map.chains.overflow.buckets.size - linked
  }
}

test "a map that turns sparse soon stops giving each new tile a block" {
  var map = GridTable.new(), plain = Map<Point, Cell>()
  for i in 0..256 {
    put_in_both(edit map, edit plain, at(i % 16, i / 16), numbered(i))
  }

  for i in 1..=1000 {
    put_in_both(edit map, edit plain, at(100 * i, 7), numbered(i))
  }

  expect map.tiles.blocks.size == 12
  expect_same_cells(map, plain)
}

// Thirteen cells are the fewest that need a block.
test "no density of map takes much memory" {
  cells_in_tile = each(1, 2, 12, 13, 24, 25, 256)
  var map = GridTable.new()
  for tile in 0..200 {
    for i in 0..cells_in_tile { map.put(at(16 * tile + i % 16, i / 16), Cell {}) }
  }

  expect map.survey().bucket_bytes <= 82 * map.size
}

const segment_bytes = 256 * 1024
const block_segment_bytes = 64 * 1024
const directory_bytes = 4096  // for the four directories and the counts of chains, at these sizes

// A bucket can't be moved or copied without asking for memory to put it in. So this watches the
// heap, which also holds `bucket_bytes` to what's really taken.
test "a growing table only ever asks for the segments that it goes on to fill" {
  var map = GridTable.new()
  var allocated = sim.bytes_allocated(() => { map = GridTable.new() })
  for point in points_of_every_form(160_000) {
    bytes = sim.bytes_allocated(() => { map.put(point, Cell {}) })
    expect bytes % block_segment_bytes <= directory_bytes
    expect bytes <= 2 * segment_bytes + directory_bytes
    allocated += bytes
  }

  chains = map.chains
  expect chains.heads.size == 80_000 and chains.overflow.buckets.size > 4096
  lines = 80_000
  blocks = 1600
  bucket_segments = chains.heads.size.ceil_div(4096) + chains.overflow.buckets.size.ceil_div(4096)
  in_segments = (bucket_segments + lines.ceil_div(4096)) * segment_bytes
    + blocks.ceil_div(64) * block_segment_bytes
  expect in_segments <= allocated <= in_segments + directory_bytes
  expect map.survey().bucket_bytes
    == 64 * (chains.heads.size + chains.overflow.buckets.size + lines) + 1024 * blocks
}

test "an overwrite asks for no memory, in any form of tile" {
  var map = GridTable.new()
  points = points_of_every_form(1000)
  for point in points { map.put(point, Cell {}) }
  for point in points {
    expect sim.bytes_allocated(() => { map.put(point, numbered(1)) }) == 0
  }
}

type Shape = square | row | column | diagonal | lattice | far_apart

// These are shapes of tiles, with one cell in each.
fn Shape.point(self, number: Int) -> Point {
  (x, y) = (number % 256 - 128, number / 256 - 128)
  match self {
    :square => at(16 * x, 16 * y)
    :row => in_row_of_tiles(number)
    :column => at(0, -16 * number)
    :diagonal => at(16 * number, 16 * number)
    :lattice => at(128 * x, 128 * y)
    :far_apart => at(x * (1 << 23), y * (1 << 23))
  }
}

// Chains are longest near the end of a round, which is where 64,000 tiles leave the table. A random
// hash would then give some chain more than five buckets about once in a million tables.
test "chains stay short for regular shapes" {
  shape = each(Shape.all)
  var map = GridTable.new()
  for number in 0..64_000 { map.put(shape.point(number), Cell {}) }
  expect map.size == 64_000
  expect map.survey().chains_by_length.size <= 5 and map.most_touched <= 10
}

fn most_touched_along(dx: Int, dy: Int, count: Int) -> Int {
  var map = GridTable.new()
  for i in 0..count { map.put(at(i * dx, i * dy), Cell {}) }
  map.most_touched
}

// A cheap hash can pass at most spacings and fail at a few, so this tries many. Lines through the
// origin are the hardest, since half of a key may be zero, as the default seed is.
test "evenly spaced cells stay within a steering budget, at any spacing" {
  (dx, dy) = each((0, 1), (1, 0), (1, 1), (1, -1))
  for spacing in 16..=6400 by 16 {
    expect most_touched_along(spacing * dx, spacing * dy, 256) <= 10
  }

  expect most_touched_along(105_984 * dx, 105_984 * dy, 2048) <= 10
}
