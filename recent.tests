import ./grid { Point, key_of }

fn tile_at(column: Int, row: Int) -> Key { key_of(Point { x: i32(16 * column), y: i32(16 * row) }) }

test "nothing is remembered at first" (point: Point) {
  expect Recent.new().block_of(key_of(point)) is none
}

test "a square of 8 by 8 tiles is remembered whole" (column: i16, row: i16) {
  var recent = Recent.new()
  for i in 0..64 {
    recent.remember(tile_at(column + i % 8, row + i / 8), Block(u32(i)))
  }

  for i in 0..64 {
    expect recent.block_of(tile_at(column + i % 8, row + i / 8)) == Block(u32(i))
  }
}

test "a tile isn't mistaken for another that has its slot" {
  var recent = Recent.new()
  recent.remember(tile_at(0, 0), Block(1))
  expect recent.block_of(tile_at(0, 8)) is none
  recent.remember(tile_at(0, 8), Block(2))
  expect recent.block_of(tile_at(0, 0)) is none and recent.block_of(tile_at(0, 8)) == Block(2)
}
