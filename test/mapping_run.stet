// Maps twenty million cells along a wandering path, and checks every answer against a plain Map.
import gridtable { Cell, GridTable, Point }
import random
import ./checks { check }

const count = 20_000_000
const headings = [(1, 0), (0, 1), (-1, 0), (0, -1)]

type Both { map: GridTable, plain: Map<Point, Cell> }

fn Both.has(self, point: Point) -> Bool {
  found = @map.get(point)
  check(found == @plain.get(point), "a lookup")
  found is not none
}

fn Both.put(edit self, point: Point, cell: Cell) {
  check(@map.put(point, cell) == @plain.get(point), "a replaced record")
  @plain[point] = cell
}

fn moved(point: Point, dx: Int, dy: Int) -> Point {
  Point { x: i32(point.x + dx), y: i32(point.y + dy) }
}

fn main() {
  var both = Both { map: GridTable.new(), plain: Map() }, rng = random.new(1)
  var position = Point { x: 0, y: 0 }, heading = 0, step = 0
  while both.plain.size < count {
    cell = Cell { surface: :carpet, dirt: u8.wrap(step >> 16), visits: u16.wrap(step) }
    for (dx, dy) in headings {
      neighbor = moved(position, dx, dy)
      if not both.has(neighbor) { both.put(neighbor, cell) }
    }

    both.put(position, Cell { ..cell, surface: :floor })
    if step % 10 == 0 {
      _ = both.has(moved(position, rng.between(-2000, 2000), rng.between(-2000, 2000)))
    }

    if rng.below(8) == 0 { heading = rng.below(4) }
    position = moved(position, headings[heading].0, headings[heading].1)
    step += 1
  }

  map = both.map
  check(map.size == both.plain.size, "the number of cells")
  for point, cell in both.plain { check(map.get(point) == cell, "a lookup at the end") }
  check(map.most_touched <= 12, "the worst operation")
  check(map.survey().bucket_bytes <= 12 * count, "the memory in use")
}
