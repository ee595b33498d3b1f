import ./gridtable { Cell }
import ./helpers/maps { at, in_row_of_tiles, map_of, row_of_tiles, square }
import ./helpers/saves { load, rest_of, sample_map, sample_save, save_of }

test "a save has the bytes that the format gives" { expect save_of(sample_map()) == sample_save() }

test "an empty table's save takes one step, and later steps yield nothing" {
  var map = GridTable.new()
  var save = Save.new(map)
  first = save.step(map, 1, 1)
  expect first.is_finished and first.cell_count == 0 and first.bytes.size == 15

  map.put(at(0, 0), Cell {})
  expect save.step(map, 1, 1)
    == SaveStep { bytes: [], cell_count: 0, buckets_read: 0, is_finished: true }
}

test "cells that are next to each other share a run, unless a step ends between them" {
  map = map_of([at(5, 5), at(0, 1), at(15, 0)])
  expect save_of(map).size == 47 and save_of(map, max_cells: 1).size == 57
}

test "a first step with no cells still yields the header" {
  map = map_of(row_of_tiles(3), seed: 31)
  var save = Save.new(map)
  header = concat(["GRIDSAVE", [1]])
  expect save.step(map, 1, 1)
    == SaveStep { bytes: header, cell_count: 0, buckets_read: 1, is_finished: false }
}

test "a finished walk or save still refuses a wrong table, and has nothing more from its own" {
  map = map_of([at(5, 5), at(0, 1), at(15, 0)])
  var walk = map.walk(), save = Save.new(map)
  expect walk.step(map, 256, 4).is_finished and save.step(map, 256, 4).is_finished

  wrong = if each(false, true) { map_of(square(0, 2), seed: 1) } else { GridTable.new() }
  expect walk.step(wrong, 256, 4) fails WrongTable {}
  expect save.step(wrong, 256, 4) fails WrongTable {}

  walked = walk.step(map, 256, 4)
  saved = save.step(map, 256, 4)
  expect walked.is_finished and walked.cells.is_empty()
  expect saved.is_finished and saved.cell_count == 0 and saved.bytes.is_empty()
}

test "a copy of an unfinished save goes on by itself, to the same bytes" {
  map = map_of(square(0, 100))
  var save = Save.new(map), first_bytes = List<u8>()
  for _ in 0..10 { first_bytes.extend(save.step(map, 256, 4).bytes) }
  var copied = copy save

  whole = save_of(map)
  expect whole.size == 41_595
  expect first_bytes + rest_of(edit save, map) == whole
  expect first_bytes + rest_of(edit copied, map) == whole
}

test "a save's steps are a walk's" (seed: u64) {
  (max_cells, max_buckets) = each((1, 1), (7, 2), (256, 4))
  var map = map_of(square(-9, 20), seed), is_finished = false, turn = 0
  var save = Save.new(map), walk = map.walk()
  while not is_finished {
    saved = save.step(map, max_cells, max_buckets)
    walked = walk.step(map, max_cells, max_buckets)
    expect saved.cell_count == walked.cells.size and saved.buckets_read == walked.buckets_read
    expect saved.is_finished == walked.is_finished
    is_finished = saved.is_finished
    turn += 1
    map.put(in_row_of_tiles(turn, y: 99), Cell {})
  }
}

test "restarts change nothing that a walk or a save hands over" {
  unrestarted = map_of(row_of_tiles(each(27, 26, 300)))
  var map = copy unrestarted, is_finished = false
  var walk = map.walk(), plain_walk = unrestarted.walk()
  var save = Save.new(map), plain_save = Save.new(unrestarted)
  while not is_finished {
    walked = walk.step(map, 1, 1)
    map.restart_most_touched()
    saved = save.step(map, 1, 1)
    map.restart_most_touched()

    expect walked == plain_walk.step(unrestarted, 1, 1)
    expect saved == plain_save.step(unrestarted, 1, 1)
    is_finished = walked.is_finished and saved.is_finished
  }
}

test "no save takes over 14 bytes a cell, plus 15, at any limit" {
  gap = each(1, 2, 7, 17)
  map = map_of(List.filled_by(900, i => at(i % 30 * gap, i / 30 * gap)))
  expect save_of(map, each(1, 2, 256)).size <= 14 * map.size + 15
}

test "a full square takes under 5 bytes a cell, even if it cuts across tiles" {
  map = map_of(square(each(0, -7), 200))
  expect save_of(map).size <= 5 * map.size
}

test "a step that's given the wrong table leaves the save as it was" {
  var save = Save.new(sample_map())
  expect save.step(GridTable.new(1), 9, 9) fails WrongTable {}
  expect save.step(sample_map(), 9, 9).bytes == sample_save()
}

test "a save refuses a table with fewer cells than it began on, and can then go on with its own" {
  points = square(0, 100)
  map = map_of(points)
  var save = Save.new(map), bytes = List<u8>()
  for _ in 0..10 { bytes.extend(save.step(map, 256, 4).bytes) }
  expect save.step(GridTable.new(), 256, 4) fails WrongTable {}
  expect save.step(map_of(points[..9999]), 256, 4) fails WrongTable {}

  bytes.extend(rest_of(edit save, map))
  expect bytes == save_of(map) and load(bytes).size == 10_000
}

test "a save can be finished on a copy that its own table has outgrown" {
  points = square(0, 100)
  var map = map_of(points)
  var save = Save.new(map), bytes = List<u8>()
  copied = copy map
  map.put(at(500, 500), Cell {})
  for _ in 0..10 { bytes.extend(save.step(map, 256, 4).bytes) }

  loaded = load(bytes + rest_of(edit save, copied))
  expect points.all(point => loaded.get(point) == map.get(point))
}

// Saves a map with both limits at `rate`, and stores that many new cells after each step. Cells are
// stored in order of their numbers, from 0. Returns whether it finishes within `max_steps`.
fn keeps_up(
  seed: u64,
  cells: Size,
  rate: Limit,
  max_steps: Int,
  point_at: fn(Int) -> Point,
) -> Bool {
  var map = map_of(List.filled_by(cells, i => point_at(i)), seed)
  var save = Save.new(map)
  for _ in 0..max_steps {
    if save.step(map, rate, rate).is_finished { return true }
    for _ in 0..rate { expect map.put(point_at(map.size), Cell {}) is none }
  }

  false
}

test "a save keeps up with a strip that gains a column at each step, and with a sparse row" {
  set_time_limit(120s)
  expect keeps_up(0, cells: 1_000_000, rate: 2000, max_steps: 2000, i => at(i / 2000, i % 2000))
  expect keeps_up(0, cells: 1000, rate: 100, max_steps: 50, i => in_row_of_tiles(i))
}

type Hundreds = Int where 0 <= it <= 100
type Rate = Int where 1 <= it <= 2000

// A map that's filled column by column, with its cells `gap` apart.
data Strip { height: Int where 1 <= it <= 200, gap: Int where 1 <= it <= 20 }

// About twice its cells are stored meanwhile, but a map of only a few tiles can be unlucky.
test "a save keeps up if both limits are the number of new cells between its steps" (
  seed: u64,
  hundreds: Hundreds,
  rate: Rate,
  strip: Strip,
) {
  cells = 100 * hundreds
  max_steps = 1 + (3 * cells + 3000) / rate
  expect keeps_up(seed, cells, rate, max_steps, i => {
    at(i / strip.height * strip.gap, i % strip.height * strip.gap)
  })
}
