test "a record is unpacked as it was packed" (cell: Cell) { expect unpack(pack(cell)) == cell }

test "a record of zeros isn't mistaken for a blank" {
  expect unpack(pack(Cell {})) == Cell {}
  expect unpack(blank) is none
}
