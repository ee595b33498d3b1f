test "a record is unpacked as it was packed" (cell: Cell) { expect unpack(pack(cell)) == cell }

test "a record of zeros isn't mistaken for a blank" {
  expect unpack(pack(Cell {})) == Cell {}
  expect unpack(blank) is none
}

test "the cells of a tile share its key, and fill its places row by row" (column: i16, row: i16) {
  corner = Point { x: i32(Int(column) * 16), y: i32(Int(row) * 16) }
  for place in 0..256 {
    point = Point { x: i32(corner.x + place % 16), y: i32(corner.y + place / 16) }
    expect key_of(point) == key_of(corner) and place_of(point) == u8(place)
  }
}
