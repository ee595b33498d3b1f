import sim

test "a line holds twelve cells, and a full one can still be overwritten" {
  var listing = Listing.empty()
  for place in reverse 0..12 {
    expect listing.get(u8(place)) == blank
    expect listing.put(u8(place), Packed(u32(place + 1))) == blank
  }

  expect listing.put(12, Packed(99)) is none and listing.get(12) == blank
  for place in 0..12 {
    expect listing.put(u8(place), Packed(99)) == Packed(u32(place + 1))
  }

  for place in 0..12 { expect listing.get(u8(place)) == Packed(99) }
}

test "spare lines are emptied and reused, the latest first, before the pool grows" {
  var lines = Lines.new()
  for _ in 0..3 {
    line = lines.add()
    _ = lines.put(line, 7, Packed(1))
  }

  lines.release(Line(2))
  lines.release(Line(0))
  for number in [0, 2, 3] {
    line = lines.add()
    expect line == Line(u32(number)) and lines.at(line).get(7) == blank
  }

  expect lines.at(Line(1)).get(7) == Packed(1)
}

test "a line takes one cache line of the heap" {
  var listings = List<Listing>()
  expect sim.bytes_allocated(() => listings.reserve_exact(100)) == 100 * 64
  expect bytes_per_line == 64
}
