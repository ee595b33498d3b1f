// Fills a built table with five million cells, overwrites a third of them and reads them all back.
import gridtable { Cell, GridTable, Point }
import ./checks { check }

const count = 5_000_000
const width = 2500

// The cells are `gap` apart, in rows and columns.
data Layout { gap: Int }

fn Layout.point_for(self, number: Int) -> Point {
  Point { x: i32((number % width - 1000) * @gap), y: i32((number / width - 1000) * @gap) }
}

fn Layout.number_at(self, point: Point) -> Int {
  (Int(point.y) / @gap + 1000) * width + Int(point.x) / @gap + 1000
}

// No two writes store the same record.
fn numbered(number: Int) -> Cell {
  Cell { dirt: u8(number / 65_536), visits: u16(number % 65_536) }
}

fn last_stored(number: Int) -> Cell {
  numbered(if number % 3 == 0 { count + number } else { number })
}

fn Layout.fill_and_read(self, max_bytes_per_cell: Int) {
  var map = GridTable.new()
  for number in 0..count {
    check(map.put(@point_for(number), numbered(number)) is none, "a new cell")
    check(map.get(@point_for(number / 2)) == numbered(number / 2), "a lookup during growth")
  }

  for number in 0..count by 3 {
    check(map.put(@point_for(number), last_stored(number)) == numbered(number), "an overwrite")
  }

  for number in 0..count {
    check(map.get(@point_for(number)) == last_stored(number), "a lookup")
    check(map.get(@point_for(count + number)) is none, "a lookup outside the map")
  }

  var is_listed = List.filled(count, false)
  map.each((point, cell) => {
    number = @number_at(point)
    check(not is_listed[number] and cell == last_stored(number), "a listed cell")
    is_listed[number] = true
  })

  check(map.size == count and not is_listed.has(false), "the number of cells")
  check(map.most_touched <= 12, "the worst operation")
  check(map.survey().bucket_bytes <= max_bytes_per_cell * count, "the memory in use")
}

// These put the cells in blocks, in lines, and each in a bucket's entry of its own.
fn main() {
  Layout { gap: 1 }.fill_and_read(5)
  Layout { gap: 7 }.fill_and_read(26)
  Layout { gap: 17 }.fill_and_read(37)
}
