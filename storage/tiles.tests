test "a tile keeps its cells as it grows from a lone cell to a line and a block" (first: u8) {
  var tiles = Tiles.new()
  var tile = tiles.add(first, false), plain = [blank; cells_per_tile]
  for count in 1..=20 {
    place = first +% u8(count - 1) *% 37
    for cell in [Packed(u32(count)), Packed(u32(100 + count))] {
      expect tiles.put(edit tile, place, cell) == replace(edit plain[place], cell)
    }

    expect (tile is :lone(_, _)) == (count == 1) and (tile is :block(_)) == (count > 12)
    for at in 0..cells_per_tile { expect tiles.get(tile, u8(at)) == plain[at] }
  }
}

test "a tile that outgrows its line leaves it to the next tile" {
  var tiles = Tiles.new()
  for _ in 0..3 {
    var tile = tiles.add(0, false)
    for place in 0..13 { _ = tiles.put(edit tile, u8(place), Packed(1)) }
  }

  expect tiles.bytes() == 3 * 1024 + 64
}

test "a tile of any form gives its places in order, from any place" (first: u8) {
  var tiles = Tiles.new()
  var tile = tiles.add(first, false), places = List<Place>()
  for count in 0..14 {
    places.push(first +% u8(count) *% 37)
    _ = tiles.put(edit tile, places[count], Packed(1))
    for from in 0..=cells_per_tile {
      expect tiles.next_place(tile, from) == places.filter(place => place >= from).min()
    }
  }
}
