// Restarting `most_touched` lowers it to the longest chain, and changes nothing else.
import ./gridtable { Cell, GridTable, Point }
import ./helpers/maps { at, map_of, mixed_points, numbered, points_of_every_form, row_of_tiles }
import ./helpers/plain_map { expect_same_cells, put_in_both }

test "restarting a new table's count leaves it at 1" {
  var map = GridTable.new()
  expect map.most_touched == 1
  for _ in 0..2 { map.restart_most_touched() }
  expect map.most_touched == 1 and map.size == 0
}

test "a restart forgets earlier stores, and later ones count as usual" {
  var map = GridTable.new()
  for i, point in row_of_tiles(3) { map.put(point, numbered(i + 1)) }
  expect map.most_touched == 2
  map.restart_most_touched()
  expect map.most_touched == 1 and map.bucket_count() == 2
  for i, point in row_of_tiles(3) { expect map.get(point) == numbered(i + 1) }

  for x in [16, 1, 48] {
    map.put(at(x, 0), Cell {})
    expect map.most_touched == 1
  }

  map.put(at(64, 0), Cell {})
  expect map.most_touched == 3 and map.bucket_count() == 3
  map.restart_most_touched()
  expect map.most_touched == 1
}

test "a copy of a table has its own count" {
  var map = map_of(row_of_tiles(27))
  expect map.most_touched == 4
  var copied = copy map
  map.restart_most_touched()
  expect map.most_touched == 1 and copied.most_touched == 4

  map.put(at(432, 0), Cell {})
  copied.put(at(432, 0), Cell {})
  expect map.most_touched == 1 and copied.most_touched == 4
}

test "a restarted count covers a lookup in a long chain, until that chain is split" {
  var map = map_of(row_of_tiles(26))
  map.restart_most_touched()
  expect map.survey().chains_by_length == [12, 1] and map.most_touched == 2

  map.put(at(416, 0), Cell {})
  map.restart_most_touched()
  expect map.survey().chains_by_length == [14] and map.most_touched == 1
}

test "restarts change nothing but the count, which falls to the longest chain" (seed: u64) {
  var map = GridTable.new(seed), unrestarted = GridTable.new(seed), plain = Map<Point, Cell>()
  for number, point in mixed_points(seed) + points_of_every_form(10) {
    put_in_both(edit map, edit plain, point, numbered(number))
    unrestarted.put(point, numbered(number))
    map.restart_most_touched()

    survey = unrestarted.survey()
    expect map.survey() == survey and map.most_touched == survey.chains_by_length.size
  }

  expect_same_cells(map, plain)
}
