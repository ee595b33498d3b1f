import sim
import ./gridtable { Cell, Point, Save, WrongTable }
import ./helpers/maps { at, in_row_of_tiles, map_of, row_of_tiles, square }
import ./helpers/saves { forged_run, load, rest_of, sample_map, sample_save, save_of, sealed }

fn cells_of(map: GridTable) -> Map<Point, Cell> {
  var cells = Map<Point, Cell>()
  map.each((point, cell) => { cells[point] = cell })
  expect cells.size == map.size
  cells
}

test "a save that was written from the format's description loads" {
  expect cells_of(load(sample_save())) == cells_of(sample_map())
}

test "an empty table loads, and no bytes at all are refused" {
  expect load(save_of(GridTable.new())).size == 0
  expect load([]) fails :cut_short
}

test "the corners of the grid load under another seed, a byte at a time" {
  var map = GridTable.new(1)
  for x in [-2_147_483_648, 2_147_483_647] {
    for y in [-2_147_483_648, 2_147_483_647] {
      map.put(at(x, y), Cell { surface: :drop, dirt: 255, visits: 65_535 })
    }
  }

  for point in [at(0, 0), at(-1, -1)] { map.put(point, Cell {}) }
  bytes = save_of(map)
  loaded = load(bytes, seed: 2, piece_size: 1)
  expect bytes.size <= 160 and loaded.size == 6 and loaded.get(at(0, -1)) is none
  map.each((point, cell) => expect loaded.get(point) == cell)
}

type Small = Int where 1 <= it <= 300
data Row { y: i8, x: i8, length: u8, cell: Cell }

test "any map loads as it was saved" (
  rows: List<Row>,
  strays: List<(Point, Cell)>,
  seeds: (u64, u64),
  limits: (Small, Small),
  piece_size: Small,
) {
  var map = GridTable.new(seeds.0)
  for (point, cell) in strays { map.put(point, cell) }
  for row in rows {
    for i in 0..Int(row.length) { map.put(at(i + row.x, row.y), row.cell) }
  }

  expect cells_of(load(save_of(map, limits.0, limits.1), seeds.1, piece_size)) == cells_of(map)
}

test "a walk and a save take turns while the map grows" {
  points = square(-50, 100)
  var map = map_of(points), walked = Map<Point, Int>(), bytes = List<u8>()
  var walk = map.walk(), save = Save.new(map), saved = 0, turn = 0
  loop {
    walk_step = walk.step(map, 7, 4)
    for located in walk_step.cells { walked.increment(located.point) }
    save_step = save.step(map, 100, 4)
    bytes.extend(save_step.bytes)
    saved += save_step.cell_count
    turn += 1
    map.put(at(1000 + 16 * turn, 1000), Cell {})
    if walk_step.is_finished and save_step.is_finished { break }
  }

  loaded = load(bytes)
  expect loaded.size == saved
  expect points.all(point => walked.get(point) == 1 and loaded.get(point) == map.get(point))
}

test "a save has each record as it was at its own step" {
  var map = map_of(square(0, 40)), bytes = List<u8>(), expected = Map<Point, Cell>()
  var walk = map.walk(), save = Save.new(map)
  for turn in 0..50 {
    for located in walk.step(map, 50, 4).cells { expected[located.point] = located.cell }
    bytes.extend(save.step(map, 50, 4).bytes)
    for point in square(0, 40) { map.put(point, Cell { dirt: u8(turn) }) }
  }

  expect cells_of(load(bytes)) == expected
}

test "a table that's loaded under its old seed is within a steering budget, and goes on growing" {
  points = row_of_tiles(20_000)
  var loaded = load(save_of(map_of(points)))
  expect loaded.most_touched <= 10 and loaded.bucket_count() == 10_000

  for point in points { loaded.put(at(point.x, 16), Cell {}) }
  expect loaded.size == 40_000 and loaded.most_touched <= 10
}

// Saves a row of cells that are 16 apart, and stores the row's next 50 after each step.
fn save_of_growing_row(take map: GridTable) -> List<u8> {
  var save = Save.new(map), bytes = List<u8>()
  loop {
    step = save.step(map, 256, 4)
    bytes.extend(step.bytes)
    if step.is_finished { return bytes }
    for _ in 0..50 { map.put(in_row_of_tiles(map.size), Cell {}) }
  }
}

test "a save that its map outgrew loads within a budget, also if that map had been loaded" {
  row = map_of(row_of_tiles(1000))
  expect load(save_of_growing_row(row)).most_touched <= 12
  expect load(save_of_growing_row(load(save_of(row)))).most_touched <= 12
}

type Percent = Int where 1 <= it <= 99
type Thousands = Int where 0 <= it <= 10

// How much of a save is still to come when its map grows, and by how many tiles it does.
data Growth { unsaved: Percent, tiles: Thousands }

test "a map that's saved as it grows loads within a budget under one seed, time after time" (
  seed: u64,
  growths: [Growth; 4],
) {
  var map = map_of(row_of_tiles(100, y: -1), seed)
  for row, growth in growths {
    var save = Save.new(map)
    first = save.step(map, map.size * (100 - growth.unsaved) / 100, Int.max_value())
    for point in row_of_tiles(1000 * growth.tiles, y: 16 * row) { map.put(point, Cell {}) }
    map = load(first.bytes + rest_of(edit save, map), seed)
    expect map.most_touched <= 12 and map.survey().chains_by_length.size <= 6
  }
}

test "the same bytes and seed give the same table, in any pieces" {
  seed: u64 = each(0, 7)
  bytes = save_of_growing_row(map_of(row_of_tiles(1000)))
  (whole, bytewise) = (load(bytes, seed, bytes.size), load(bytes, seed, 1))
  expect whole.survey() == bytewise.survey() and whole.most_touched == bytewise.most_touched
  expect save_of(whole) == save_of(bytewise)
}

test "the limits that a map was saved with don't change the table that's loaded" {
  map = map_of(square(0, 100))
  (by_cells, by_tiles) = (save_of(map, 1, 1), save_of(map))
  expect by_cells.size == 140_015 and by_tiles.size == 41_595

  (first, second) = (load(by_cells, seed: 7), load(by_tiles, seed: 7))
  expect first.survey() == second.survey() and first.most_touched == 5 and second.most_touched == 5
  expect save_of(first) == save_of(second)
}

test "a loaded table counts the stores that loaded it, until it's restarted" {
  var loaded = load(save_of(map_of(row_of_tiles(3))))
  expect loaded.most_touched == 2
  loaded.restart_most_touched()
  expect loaded.most_touched == 1
}

test "a walk of a loaded table can go on in a second load with that seed, and no other" (
  seed: u64,
) {
  var walk = load(sample_save(), seed).walk()
  for bit in 0..64 {
    expect walk.step(load(sample_save(), seed ^ (1 << bit)), 1, 1) fails WrongTable {}
  }

  expect walk.step(load(sample_save(), seed), 1, 1) succeeds
}

// Their orders differ, so going on would lose cells.
test "a walk refuses a table that was loaded from its own" {
  var walk = sample_map().walk()
  expect walk.step(load(sample_save()), 1, 1) fails WrongTable {}
}

// A walk's first tiles have hashes that are close, so under that hash they'd share a few chains.
test "points that collide in a loaded table are scattered if it's loaded with another seed" {
  bytes = if each(false, true) { sample_save() } else { save_of(GridTable.new()) }
  var probed = load(bytes, seed: 0)
  for point in row_of_tiles(20_000) { probed.put(point, Cell {}) }
  var walk = probed.walk(), known = load(bytes, seed: 0), secret = load(bytes, seed: 7)
  for located in walk.step(probed, 200, Int.max_value()).cells {
    known.put(located.point, located.cell)
    secret.put(located.point, located.cell)
  }

  expect known.most_touched > 12 and secret.most_touched <= 12
}

fn slanted_save() -> List<u8> { save_of(map_of(List.filled_by(300, i => at(3 * i, i)))) }

test "every shorter beginning of a save is refused, and so is one more byte" {
  bytes = slanted_save()
  for size in 0..bytes.size { expect load(bytes[..size]) fails :cut_short }
  for byte in 0..256 { expect load(bytes + [u8(byte)]) fails :damaged }
  expect load(bytes + bytes) fails :damaged
}

test "a save with any one bit flipped is refused" {
  set_time_limit(120s)
  var bytes = slanted_save()
  bit = u8(1) << each(0..8)
  for offset in 0..bytes.size {
    bytes[offset] ^= bit
    expect load(bytes) fails _
    bytes[offset] ^= bit
  }
}

test "a save with any one byte changed is refused, and a wrong header says how" {
  for offset, byte in sample_save() {
    var bytes = sample_save()
    for change in 1..256 {
      bytes[offset] = byte ^ u8(change)
      match offset {
        0..=7 => expect load(bytes) fails :not_a_save
        8 => expect load(bytes) fails :unknown_version
        else => expect load(bytes) fails :damaged | :cut_short
      }
    }
  }
}

test "a wrong header is refused at once, and for good" {
  var loader = Loader.new(0)
  expect loader.add("X") fails :not_a_save
  expect loader.add(sample_save()) fails :not_a_save
  expect loader.finish() fails :not_a_save
}

test "a header in pieces is cut short until its version comes, and a wrong one is refused" {
  var loader = Loader.new(0)
  for piece in ["GRID", "", "SAVE"] { expect loader.add(piece) succeeds }
  unfinished = copy loader
  expect unfinished.finish() fails :cut_short

  expect loader.add([2]) fails :unknown_version
  expect loader.finish() fails :unknown_version
}

test "a true checksum doesn't excuse a cell given twice, a bad surface or a run past its tile" {
  apart = forged_run(0, 0, 5) + forged_run(99, 0, 1)
  expect load(sealed(apart + forged_run(5, 0, 251, 3))).size == 257
  expect load(sealed(apart + forged_run(4, 0, 1))) fails :damaged
  expect load(sealed(apart + forged_run(4, 0, 1, 1))) fails :damaged
  expect load(sealed(apart + forged_run(5, 0, 252))) fails :damaged
  expect load(sealed(forged_run(0, 0, 1, each(4, 255)))) fails :damaged
}

test "no runs crash the loader" (runs: List<(i32, i32, u8)>, noise: List<u8>) {
  bytes = sealed(runs.flat_map(((x, y, count)) => forged_run(x, y, count)) + noise)
  size = load(bytes).size catch _ { return }
  expect 4 * size < bytes.size
}

// Thirteen cells are the fewest that need a block, and the table's first segments take 832 KB.
test "a loader's memory is in proportion to its input" {
  cells_in_tile = each(1, 2, 13, 25, 256)
  bytes = sealed(row_of_tiles(1500).flat_map(point => forged_run(point.x, point.y, cells_in_tile)))
  expect sim.bytes_allocated(() => { _ = load(bytes) }) <= 24 * bytes.size + 900_000
}
