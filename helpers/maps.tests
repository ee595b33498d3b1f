// The points, records and maps that the tests share.
import random
import ../grid { key_of }
import ../gridtable { Cell, GridTable, Point, Surface }
import ../hashing { Salt, hash }

pub fn at(x: Int, y: Int) -> Point { Point { x: i32(x), y: i32(y) } }

// Returns a record that tells one write from another.
pub fn numbered(number: Int) -> Cell { Cell { visits: u16(number) } }

// Returns a table with a record of its own at each point.
pub fn map_of(points: [Point], seed: u64 = 0) -> GridTable {
  var map = GridTable.new(seed)
  for i, point in points {
    map.put(point, Cell { surface: Surface.all[i % 4], dirt: u8.wrap(i / 4), visits: u16.wrap(i) })
  }

  map
}

pub fn square(low: Int, side: Int) -> List<Point> {
  List.filled_by(side * side, i => at(low + i % side, low + i / side))
}

// Returns one point of a row that has a point in each tile.
pub fn in_row_of_tiles(number: Int, y: Int = 0) -> Point { at(16 * number, y) }

pub fn row_of_tiles(count: Size, y: Int = 0) -> List<Point> {
  List.filled_by(count, number => in_row_of_tiles(number, y))
}

// The coordinates of generated stores, which are few so that the stores overlap.
pub type Near = Int where -20 <= it <= 20

// A long row or column crosses 40 tiles, which is enough to cause many splits.
pub fn long_row(y: Int) -> List<Point> { List.filled_by(92, i => at(7 * i - 320, y)) }

pub fn long_column(x: Int) -> List<Point> { long_row(x).map(point => at(point.y, point.x)) }

// A patch fills tiles past what a line holds.
pub fn patch(x: Int, y: Int) -> List<Point> { List.filled_by(36, i => at(x + i % 6, y + i / 6)) }

// Fills a row of tiles, which are by turns a lone cell and a line, with a block now and then.
pub fn points_of_every_form(tiles: Size) -> List<Point> {
  var points = List<Point>()
  for tile in 0..tiles {
    cells = if tile % 100 == 0 { 13 } else { 1 + tile % 2 }
    for y in 0..cells { points.push(at(16 * tile, y)) }
  }

  points
}

// Returns points in tiles whose hashes agree in their low six bits, so that in a new table with
// this seed, they share one chain until it has over 64 buckets.
pub fn colliding_points(count: Size, seed: u64) -> List<Point> {
  var points = List<Point>(), x = 0
  while points.size < count {
    point = at(x, x / 16 % 16)
    if hash(key_of(point), Salt(seed)) % 64 == 0 { points.push(point) }
    x += 17
  }

  points
}

// Half of these share one long chain, and the rest are scattered.
pub fn mixed_points(seed: u64) -> List<Point> {
  var points = colliding_points(100, seed) + List.filled_by(100, i => at(-17 * i, -9))
  var rng = random.new(seed)
  rng.shuffle(edit points)
  points
}
