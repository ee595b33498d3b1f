// How much memory a table takes, and when it asks for it.
import sim
import ./gridtable { Cell, GridTable }
import ./helpers/maps { at, numbered, points_of_every_form }

// Thirteen cells are the fewest that need a block.
test "no density of map takes much memory" {
  cells_in_tile = each(1, 2, 12, 13, 24, 25, 256)
  var map = GridTable.new()
  for tile in 0..200 {
    for i in 0..cells_in_tile { map.put(at(16 * tile + i % 16, i / 16), Cell {}) }
  }

  expect map.survey().bucket_bytes <= 82 * map.size
}

const segment_bytes = 256 * 1024
const block_segment_bytes = 64 * 1024
const directory_bytes = 4096  // for the four directories and the counts of chains, at these sizes

// A bucket can't be moved or copied without asking for memory to put it in. So this watches the
// heap, which also holds `bucket_bytes` to what's really taken.
test "a growing table only ever asks for the segments that it goes on to fill" {
  var map = GridTable.new()
  var allocated = sim.bytes_allocated(() => { map = GridTable.new() })
  for point in points_of_every_form(160_000) {
    bytes = sim.bytes_allocated(() => { map.put(point, Cell {}) })
    expect bytes % block_segment_bytes <= directory_bytes
    expect bytes <= 2 * segment_bytes + directory_bytes
    allocated += bytes
  }

  survey = map.survey()
  heads = map.bucket_count()
  overflow = survey.overflow_in_use + survey.overflow_spare
  expect heads == 80_000 and overflow > 4096
  lines = 80_000
  blocks = 1600
  bucket_segments = heads.ceil_div(4096) + overflow.ceil_div(4096)
  in_segments = (bucket_segments + lines.ceil_div(4096)) * segment_bytes
    + blocks.ceil_div(64) * block_segment_bytes
  expect in_segments <= allocated <= in_segments + directory_bytes
  expect survey.bucket_bytes == 64 * (heads + overflow + lines) + 1024 * blocks
}

test "an overwrite asks for no memory, in any form of tile" {
  var map = GridTable.new()
  points = points_of_every_form(1000)
  for point in points { map.put(point, Cell {}) }
  for point in points {
    expect sim.bytes_allocated(() => { map.put(point, numbered(1)) }) == 0
  }
}
