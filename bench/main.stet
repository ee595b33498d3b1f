// Times the table beside the built-in Map, which rehashes all at once.
import gridtable { Cell, GridTable, Point }
import random

const side = 2236  // This makes about five million cells.

trait Grid {
  store(edit self, point: Point, cell: Cell)
  dirt_at(self, point: Point) -> u8?
}

type Steady { cells: GridTable }
type Rehashing { cells: Map<Point, Cell> }

Steady is Grid {
  fn store(edit self, point: Point, cell: Cell) { @cells.put(point, cell) }
  fn dirt_at(self, point: Point) -> u8? { @cells.get(point)?.dirt }
}

Rehashing is Grid {
  fn store(edit self, point: Point, cell: Cell) { @cells[point] = cell }
  fn dirt_at(self, point: Point) -> u8? { @cells.get(point)?.dirt }
}

fn nanoseconds_each(points: [Point], work: fn(Point)) -> Int {
  start = Clock.monotonic()
  for point in points { work(point) }
  (Clock.monotonic() - start).micros() * 1000 / points.size
}

// This is a run of its own, since reading the clock costs about as much as an insertion.
fn slowest_put<G: Grid>(take grid: G, points: [Point]) -> Duration {
  var slowest = 0s, last = Clock.monotonic()
  for point in points {
    grid.store(point, Cell { dirt: 1 })
    now = Clock.monotonic()
    slowest = max(slowest, now - last)
    last = now
  }

  slowest
}

fn measure<G: Grid + Copy>(name: Str, take grid: G, points: [Point]) {
  slowest = slowest_put(grid, points)
  put = nanoseconds_each(points, point => grid.store(point, Cell { dirt: 1 }))
  var found = 0
  get = nanoseconds_each(points, point => { found += Int(grid.dirt_at(point) == 1) })
  Console.print(
    "{name.pad_end(22)}put {put} ns, get {get} ns, slowest put {slowest}, found {found}"
  )
}

fn main() {
  var points = List.filled_by(side * side, i => Point { x: i32(i % side), y: i32(i / side) })
  measure("GridTable, by rows", Steady { cells: GridTable.new() }, points)
  measure("Map, by rows", Rehashing { cells: Map() }, points)

  var rng = random.new(1)
  rng.shuffle(edit points)
  measure("GridTable, shuffled", Steady { cells: GridTable.new() }, points)
  measure("Map, shuffled", Rehashing { cells: Map() }, points)
}
