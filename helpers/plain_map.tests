// The plain version of the table is a Map, which tests fill beside it.
import ../gridtable { Cell, GridTable, Point }

pub fn put_in_both(edit map: GridTable, edit plain: Map<Point, Cell>, point: Point, cell: Cell) {
  expect map.put(point, cell) == plain.get(point)
  plain[point] = cell
}

// Expects the table to have exactly the Map's entries, and each of them once.
pub fn expect_same_cells(map: GridTable, plain: Map<Point, Cell>) {
  var listed = Map<Point, Cell>()
  map.each((point, cell) => {
    expect not listed.has(point)
    listed[point] = cell
  })

  expect listed == plain and map.size == plain.size
  for point, cell in plain { expect map.get(point) == cell }
}
