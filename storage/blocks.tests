test "blocks start blank, and keep their own cells across the ends of segments" {
  var blocks = Blocks.new(), added = List<Block>(), written: u32 = 0
  for _ in 0..2 * blocks_per_segment + 1 {
    block = blocks.add()
    added.push(block)
    for place in 0..cells_per_tile {
      written += 1
      expect replace(edit blocks.at(block, u8(place)), Packed(written)) == blank
    }
  }

  expect blocks.size == added.size and blocks.directory.size == 3
  for number, block in added {
    for place in 0..cells_per_tile {
      expect blocks.at(block, u8(place)) == Packed(u32(number * cells_per_tile + place + 1))
    }
  }
}
