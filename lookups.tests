// A lookup finds the last record that was stored, however the table was filled.
import random
import ./gridtable { Cell, GridTable, Point }
import ./helpers/maps { Near, at, colliding_points, long_column, long_row, numbered, patch }
import ./helpers/plain_map { expect_same_cells, put_in_both }

test "a lookup returns the last record that was stored" {
  var map = GridTable.new()
  expect map.get(at(0, 0)) is none
  expect map.put(at(3, -4), Cell { surface: :carpet, dirt: 80 }) is none
  expect map.put(at(3, -4), Cell { visits: 1 }) == Cell { surface: :carpet, dirt: 80 }
  expect map.get(at(3, -4)) == Cell { visits: 1 }
  expect map.get(at(-4, 3)) is none and map.size == 1
}

test "the ends of the grid are cells like any other" (seed: u64) {
  edges = [-2_147_483_648, -1, 0, 1, 2_147_483_647]
  var map = GridTable.new(seed), plain = Map<Point, Cell>()
  for x in edges {
    for y in edges {
      cell = numbered(plain.size)
      map.put(at(x, y), cell)
      plain[at(x, y)] = cell
    }
  }

  expect_same_cells(map, plain)
}

type Step =
  | put(Near, Near, Cell)
  | get(Near, Near)
  | row(Near, Cell)
  | column(Near, Cell)
  | patch(Near, Near, Cell)

test "the table agrees with a plain Map" (seed: u64, steps: List<Step>) {
  var map = GridTable.new(seed), plain = Map<Point, Cell>()
  for step in steps {
    match step {
      :put(x, y, cell) => put_in_both(edit map, edit plain, at(x, y), cell)
      :get(x, y) => expect map.get(at(x, y)) == plain.get(at(x, y))
      :row(y, cell) => for point in long_row(y) { put_in_both(edit map, edit plain, point, cell) }
      :column(x, cell) => for point in long_column(x) {
        put_in_both(edit map, edit plain, point, cell)
      }
      :patch(x, y, cell) => for point in patch(x, y) {
        put_in_both(edit map, edit plain, point, cell)
      }
    }
  }

  expect_same_cells(map, plain)
}

test "every cell is there exactly once at each stage of six rounds of splits" (seed: u64) {
  var map = GridTable.new(seed), plain = Map<Point, Cell>()
  for number in 0..200 {
    put_in_both(
      edit map,
      edit plain,
      at(number % 15 * 17 - 100, number / 15 * 17 - 100),
      numbered(number),
    )
    expect map.bucket_count() == number / 2 + 1
    if number % 2 == 0 { expect_same_cells(map, plain) }
  }
}

test "a very long chain survives being split and overwritten" (seed: u64) {
  var map = GridTable.new(seed), plain = Map<Point, Cell>()
  points = colliding_points(400, seed)
  for number, point in points {
    put_in_both(edit map, edit plain, point, numbered(number))
    put_in_both(edit map, edit plain, points[number / 2], numbered(1000 + number))
  }

  expect_same_cells(map, plain)
}

test "a map of many segments agrees with a plain Map" {
  var map = GridTable.new(), plain = Map<Point, Cell>(), rng = random.new(1)
  for number in 0..200_000 {
    point = at(rng.between(-6000, 6000), rng.between(-6000, 6000))
    put_in_both(edit map, edit plain, point, numbered(number % 60_000))
  }

  survey = map.survey()
  expect survey.overflow_in_use + survey.overflow_spare > 4096
  expect_same_cells(map, plain)
}

test "tiles of every form agree with a plain Map, as they fill in no order" {
  var map = GridTable.new(), plain = Map<Point, Cell>(), rng = random.new(1)
  for number in 0..200_000 {
    point = at(rng.between(-900, 900), rng.between(-900, 900))
    expect map.get(point) == plain.get(point)
    put_in_both(edit map, edit plain, point, numbered(number % 60_000))
  }

  expect_same_cells(map, plain)
}

// The robot crosses zero and its own path, and goes far enough to be forgotten by `Recent`.
test "a wandering robot's map agrees with a plain Map" (seed: u64) {
  var map = GridTable.new(seed), plain = Map<Point, Cell>(), rng = random.new(seed)
  headings = [(1, 0), (0, 1), (-1, 0), (0, -1)]
  var x = 0, y = 0, heading = 0
  for step in 0..2000 {
    for (dx, dy) in headings {
      neighbor = at(x + dx, y + dy)
      expect map.get(neighbor) == plain.get(neighbor)
      if not plain.has(neighbor) { put_in_both(edit map, edit plain, neighbor, Cell {}) }
    }

    put_in_both(edit map, edit plain, at(x, y), numbered(step))
    if rng.below(30) == 0 { heading = rng.below(4) }
    x += headings[heading].0
    y += headings[heading].1
  }

  expect_same_cells(map, plain)
}

test "a copy of a table shares no cells with it" {
  var map = GridTable.new()
  for x in 0..16 { map.put(at(x, 0), numbered(1)) }
  before = map
  map.put(at(0, 0), numbered(2))
  expect before.get(at(0, 0)) == numbered(1) and map.get(at(0, 0)) == numbered(2)
}

data Found { point: Point }

test "each stops at its closure's first failure" {
  var map = GridTable.new(), calls = 0
  for x in 0..20 { map.put(at(x, 0), Cell {}) }
  expect map.each((point, _) => {
    calls += 1
    fail Found { point }
  }) fails Found { .. }

  expect calls == 1
}
