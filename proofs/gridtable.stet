// Why a tile is in the index just when a lookup finds one of its cells.
part of gridtable

proof fn the_index_has_the_tiles_with_cells(map: GridTable, point: Point) {
  claim map.has_cell_in_tile_of(point) == (map.index.get(key_of(point)) is not none)

  key = key_of(point)
  prove every place: Place {
    if map.index.cell_at(map.tiles, key, place) != blank { map.has_cell_in_tile_of(point) }
  } by {
    grid.every_place_has_a_point(key, place)
    prove map.get(point_of(key, place)) is not none
  }
}
