// Why nothing is lost when a record is packed, or a point is taken apart into a key and a place.
part of grid

// So a stored record is never changed, or taken for a blank.
pub proof fn packing_keeps_a_cell(cell: Cell) { claim unpack(pack(cell)) == cell }

// So no two points share a place in a tile.
pub proof fn a_key_and_a_place_keep_their_point(point: Point) {
  claim point_of(key_of(point), place_of(point)) == point
}

pub proof fn no_other_point_has_its_place(point: Point) {
  claim every other: Point {
    other == point or key_of(other) != key_of(point) or place_of(other) != place_of(point)
  }
}

pub proof fn every_place_has_a_point(key: Key, place: Place) {
  require is_corner(key)

  claim key_of(point_of(key, place)) == key and place_of(point_of(key, place)) == place
}
