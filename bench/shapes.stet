// Times the table on maps that a robot wouldn't make, and on tiny ones.
import gridtable { Cell, GridTable, Point }
import random

const count = 2_000_000

fn measure(name: Str, points: [Point]) {
  var map = GridTable.new(), found = 0
  start = Clock.monotonic()
  for point in points { map.put(point, Cell { dirt: 1 }) }
  filled = Clock.monotonic()
  for point in points { found += Int(map.get(point)?.dirt == 1) }

  get = (Clock.monotonic() - filled).micros() * 1000 / points.size
  put = (filled - start).micros() * 1000 / points.size
  bytes = map.survey().bucket_bytes / map.size
  Console.print("{name.pad_end(16)}put {put} ns, get {get} ns, {bytes} bytes a cell, found {found}")
}

fn measure_tiny(cells: Int) {
  tables = 100_000
  var found = 0
  start = Clock.monotonic()
  for _ in 0..tables {
    var map = GridTable.new()
    for i in 0..cells { map.put(at(i % 10, i / 10), Cell { dirt: 1 }) }
    for i in 0..cells { found += Int(map.get(at(i % 10, i / 10))?.dirt == 1) }
  }

  each = (Clock.monotonic() - start).micros() * 1000 / tables
  Console.print("{"{cells} cells".pad_end(16)}{each} ns a table, found {found}")
}

fn at(x: Int, y: Int) -> Point { Point { x: i32(x), y: i32(y) } }

fn sprinkled(reach: Int) -> List<Point> {
  var rng = random.new(1)
  List.filled_by(count, _ => at(rng.between(-reach, reach), rng.between(-reach, reach)))
}

fn main() {
  measure("one row", List.filled_by(count, i => at(i, 0)))
  measure("every 8th cell", List.filled_by(count, i => at(i % 1000 * 8, i / 1000 * 8)))
  measure("1% at random", sprinkled(7000))
  measure("far apart", sprinkled(2_000_000_000))
  measure_tiny(5)
  measure_tiny(100)
}
