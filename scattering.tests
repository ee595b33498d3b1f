// The hash keeps chains short for the shapes that maps have, and each seed scatters tiles anew.
import ./gridtable { Cell, GridTable, Point }
import ./helpers/maps { at, colliding_points, in_row_of_tiles }

type Shape = square | row | column | diagonal | lattice | far_apart

// These are shapes of tiles, with one cell in each.
fn Shape.point(self, number: Int) -> Point {
  (x, y) = (number % 256 - 128, number / 256 - 128)
  match self {
    :square => at(16 * x, 16 * y)
    :row => in_row_of_tiles(number)
    :column => at(0, -16 * number)
    :diagonal => at(16 * number, 16 * number)
    :lattice => at(128 * x, 128 * y)
    :far_apart => at(x * (1 << 23), y * (1 << 23))
  }
}

// Chains are longest near the end of a round, which is where 64,000 tiles leave the table. A random
// hash would then give some chain more than five buckets about once in a million tables.
test "chains stay short for regular shapes" {
  shape = each(Shape.all)
  var map = GridTable.new()
  for number in 0..64_000 { map.put(shape.point(number), Cell {}) }
  expect map.size == 64_000
  expect map.survey().chains_by_length.size <= 5 and map.most_touched <= 10
}

fn most_touched_along(dx: Int, dy: Int, count: Int) -> Int {
  var map = GridTable.new()
  for i in 0..count { map.put(at(i * dx, i * dy), Cell {}) }
  map.most_touched
}

// A cheap hash can pass at most spacings and fail at a few, so this tries many. Lines through the
// origin are the hardest, since half of a key may be zero, as the default seed is.
test "evenly spaced cells stay within a steering budget, at any spacing" {
  (dx, dy) = each((0, 1), (1, 0), (1, 1), (1, -1))
  for spacing in 16..=6400 by 16 {
    expect most_touched_along(spacing * dx, spacing * dy, 256) <= 10
  }

  expect most_touched_along(105_984 * dx, 105_984 * dy, 2048) <= 10
}

// The seeds differ in one bit, so that each of the 64 has to reach the hash.
test "points that collide under one seed are scattered by another" {
  seed = u64(1) << each(0..64)
  var crowded = GridTable.new(seed), scattered = GridTable.new()
  for point in colliding_points(100, seed) {
    crowded.put(point, Cell {})
    scattered.put(point, Cell {})
  }

  expect crowded.survey().chains_by_length.size == 25
  expect scattered.survey().chains_by_length.size <= 4
}
