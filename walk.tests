import sim
import ./helpers/maps {
  Near, at, in_row_of_tiles, long_row, mixed_points, numbered, patch, points_of_every_form,
  row_of_tiles,
}
import ./helpers/positions { positions_in }

// Takes a walk's steps, and checks each against the table's other methods: it keeps its limits and
// the bound on steps, no cell comes twice or with a stale record, and none is missed by the end.
type Watched {
  walk: Walk,
  at_start: List<Point>,
  seen: Map<Point, Cell>,
  latest: Point? = none,
  steps: Int,
  is_finished: Bool,
}

fn Watched.begin(map: GridTable) -> Watched {
  var at_start = List<Point>()
  map.each((point, _) => at_start.push(point))
  Watched { walk: map.walk(), at_start, seen: Map(), steps: 0, is_finished: false }
}

fn Watched.step(edit self, map: GridTable, max_cells: Limit, max_buckets: Limit) {
  first_chain = if @walk.next is some(next) { span_of(map.round, next.rank).chain } else { 0 }
  step = @walk.step(map, max_cells, max_buckets)
  expect step.cells.size <= max_cells and step.buckets_read <= max(max_buckets, map.most_touched)
  expect step.buckets_read <= max(max_buckets, positions_in(map.chains, first_chain).size)
  if @is_finished {
    expect step == WalkStep { cells: [], buckets_read: 0, is_finished: true }
  }

  for located in step.cells {
    expect not @seen.has(located.point) and map.get(located.point) == located.cell
    @seen[located.point] = located.cell
  }

  if step.is_finished { expect @at_start.all(point => @seen.has(point)) }
  @steps += 1
  if not @is_finished { expect @steps <= @seen.size + map.bucket_count() + 1 }
  @is_finished = step.is_finished
  if step.cells.last() is some(last) { @latest = last.point }
}

// Finishes the walk with no stores meanwhile.
fn Watched.finish(edit self, map: GridTable, max_cells: Limit, max_buckets: Limit) {
  last_step = @steps + map.size + map.bucket_count() + 1
  while not @is_finished {
    @step(map, max_cells, max_buckets)
    expect @steps <= last_step
  }
}

test "a walk of an empty table finishes at once, and then hands over nothing" {
  var map = GridTable.new()
  var walk = map.walk()
  expect walk.step(map, 1, 1) == WalkStep { cells: [], buckets_read: 1, is_finished: true }
  for i in 0..100 { map.put(at(17 * i, 0), Cell {}) }
  expect walk.step(map, 9, 9) == WalkStep { cells: [], buckets_read: 0, is_finished: true }
}

test "a walk keeps its place in a tile that changes form" (seed: u64) {
  var map = GridTable.new(seed)
  for point in [at(5, 5), at(9, 9)] { map.put(point, Cell { dirt: 1 }) }
  var watched = Watched.begin(map)
  while watched.seen.is_empty() { watched.step(map, 1, 1) }

  (first, other) = if watched.seen.has(at(5, 5)) {
    (at(5, 5), at(9, 9))
  } else {
    (at(9, 9), at(5, 5))
  }

  for i in 0..256 { map.put(at(i % 16, i / 16), Cell { dirt: 2 }) }
  watched.finish(map, 1, 1)
  expect watched.seen.get(first) == Cell { dirt: 1 } and watched.seen.get(other) == Cell { dirt: 2 }
}

test "a walk of one cell a step finishes, though a new tile is stored after each" {
  var map = GridTable.new()
  for point in row_of_tiles(10_000) { map.put(point, Cell {}) }
  var watched = Watched.begin(map)
  while not watched.is_finished {
    watched.step(map, 1, 1)
    map.put(in_row_of_tiles(watched.steps, y: 1600), Cell {})
    expect watched.steps <= 200_000
  }
}

test "a walk finishes, though each new cell is stored just beyond the last that came" {
  set_time_limit(120s)
  var map = GridTable.new()
  for i in 0..10_000 { map.put(at(i % 2, i / 2), Cell {}) }
  var watched = Watched.begin(map)
  while not watched.is_finished {
    watched.step(map, 1, 1)
    var point = copy watched.latest else at(0, 0)
    while map.get(point) is not none { point.x += 1 }
    map.put(point, Cell {})
    expect watched.steps <= 140_201
  }
}

test "a walk of a very long chain keeps its limits while the chain is split" (seed: u64) {
  (max_cells, max_buckets) = each((1, 1), (3, 2), (1000, 3))
  var map = GridTable.new(seed)
  points = mixed_points(seed)
  for point in points[..100] { map.put(point, Cell {}) }
  var watched = Watched.begin(map)
  for point in points[100..] {
    watched.step(map, max_cells, max_buckets)
    map.put(point, Cell {})
  }

  watched.finish(map, max_cells, max_buckets)
}

test "a walk that's left waiting goes on after many rounds of splits" (seed: u64) {
  var map = GridTable.new(seed)
  for point in points_of_every_form(3) { map.put(point, Cell {}) }
  var watched = Watched.begin(map)
  watched.step(map, 8, 1)
  for point in points_of_every_form(600) { map.put(point, numbered(1)) }
  watched.finish(map, 5, 2)
}

test "a step with no real limits reads every bucket once, and says so" (seed: u64) {
  var map = GridTable.new(seed)
  for point in mixed_points(seed) { map.put(point, Cell {}) }
  var walk = map.walk()
  step = walk.step(map, Int.max_value(), Int.max_value())
  expect step.is_finished and step.cells.size == map.size
  expect step.buckets_read == map.bucket_count() + map.survey().overflow_in_use
}

type Walker = Int where 0 <= it <= 2
type SmallLimit = Int where 1 <= it <= 40

type Turn =
  | put(Near, Near, Cell)
  | row(Near, Cell)
  | patch(Near, Near, Cell)
  | restart
  | begin(Walker)
  | advance(Walker, SmallLimit, SmallLimit)

test "several walks at once each get every cell, within their limits, between any stores" (
  seed: u64,
  turns: List<Turn>,
) {
  var map = GridTable.new(seed)
  for point in points_of_every_form(10) { map.put(point, Cell {}) }
  var walkers = List.filled(3, Watched.begin(map))
  for turn in turns {
    match turn {
      :put(x, y, cell) => map.put(at(x, y), cell)
      :row(y, cell) => for point in long_row(4 * y) { map.put(point, cell) }
      :patch(x, y, cell) => for point in patch(x, y) { map.put(point, cell) }
      :restart => map.restart_most_touched()
      :begin(walker) => walkers[walker] = Watched.begin(map)
      :advance(walker, cells, buckets) => walkers[walker].step(map, cells, buckets)
    }
  }

  for number, edit watched in walkers { watched.finish(map, 1 + 20 * number, 3 - number) }
}

test "beginning a walk asks for no memory, and a step's doesn't grow with the table" {
  var map = GridTable.new()
  for point in points_of_every_form(each(100, 20_000)) { map.put(point, Cell {}) }
  var walk = map.walk(), is_finished = false
  expect sim.bytes_allocated(() => { walk = map.walk() }) == 0
  while not is_finished {
    expect sim.bytes_allocated(() => { is_finished = walk.step(map, 16, 4).is_finished }) <= 4096
  }
}

test "a walk refuses a table with another hash, and can then go on with its own" {
  var map = GridTable.new(1)
  for point in points_of_every_form(20) { map.put(point, Cell {}) }
  var watched = Watched.begin(map)
  watched.step(map, 5, 5)
  expect watched.walk.step(GridTable.new(2), 5, 5) fails WrongTable {}
  watched.finish(map, 5, 5)
}

test "a walk goes on from its position in any table with the same hash and enough cells" {
  var map = GridTable.new(), dense = GridTable.new()
  for point in points_of_every_form(500) { map.put(point, Cell {}) }
  for i in 0..map.size { dense.put(at(i % 144, i / 144), Cell {}) }  // These are in nine tiles.
  var watched = Watched.begin(map)
  watched.step(map, 300, 1000)
  watched.at_start.retain(point => dense.get(point) is not none)
  watched.finish(dense, 1, 1)
}

test "a walk refuses a table with fewer cells than it began on, and can then go on with its own" {
  var map = GridTable.new()
  for i in 0..9999 { map.put(at(i % 100, i / 100), Cell {}) }
  all_but_one = copy map
  map.put(at(99, 99), Cell {})

  var watched = Watched.begin(map)
  for _ in 0..each(0, 10) { watched.step(map, 256, 4) }
  expect watched.walk.step(GridTable.new(), 256, 4) fails WrongTable {}
  expect watched.walk.step(all_but_one, 256, 4) fails WrongTable {}
  watched.finish(map, 256, 4)
}

test "a tile's cells come row by row, whatever order they were stored in" {
  var map = GridTable.new()
  for point in [at(5, 5), at(0, 1), at(15, 0)] { map.put(point, Cell {}) }
  var walk = map.walk()
  step = walk.step(map, 256, 4)
  expect step.cells.map(located => located.point) == [at(15, 0), at(0, 1), at(5, 5)]
  expect step.is_finished
}
