// Saves maps of millions of cells while they grow, loads them again, and compares every record.
import gridtable { Cell, GridTable, Loader, Point, Save }
import ./checks { check }

const side = 2048

// The square's cells are `gap` apart. If `grows`, a new tile is stored after each step.
fn save_and_load(gap: Int, grows: Bool, max_bytes_per_cell: Int) {
  var map = GridTable.new()
  for number in 0..side * side {
    point = Point { x: i32(number % side * gap), y: i32(number / side * gap) }
    map.put(point, Cell { dirt: u8(number >> 16), visits: u16.wrap(number) })
  }

  var save = Save.new(map), loader = Loader.new(0), cells = 0, bytes = 0, steps = 0
  loop {
    step = save.step(map, 256, 4)
    check(step.cell_count <= 256 and step.buckets_read <= max(4, map.most_touched), "the limits")
    loader.add(step.bytes)
    cells += step.cell_count
    bytes += step.bytes.size
    steps += 1
    if step.is_finished { break }
    if grows { map.put(Point { x: i32(16 * steps), y: -1 }, Cell {}) }
  }

  check(bytes <= max_bytes_per_cell * cells, "the size of the save")
  var loaded = loader.finish()
  check(loaded.size == cells and (grows or cells == side * side), "the number of cells")
  check(loaded.most_touched <= 12, "the loaded table's worst operation")
  loaded.restart_most_touched()
  check(loaded.most_touched == loaded.survey().chains_by_length.size, "the restarted count")
  loaded.each((point, cell) => check(map.get(point) == cell, "a loaded cell"))
  map.each((point, cell) => check(point.y < 0 or loaded.get(point) == cell, "a saved cell"))
}

fn fill_square(edit map: GridTable, width: Int) {
  for y in 0..width {
    for x in 0..width { map.put(Point { x: i32(x), y: i32(y) }, Cell {}) }
  }
}

// The map grows from 10,000 cells to five million when its save has nearly finished.
fn outgrow_and_load(seed: u64, loader_seed: u64) -> GridTable {
  var map = GridTable.new(seed)
  fill_square(edit map, 100)
  var save = Save.new(map), loader = Loader.new(loader_seed)
  for _ in 0..38 { loader.add(save.step(map, 256, 4).bytes) }
  fill_square(edit map, 2236)
  loop {
    step = save.step(map, 256, 4)
    loader.add(step.bytes)
    if step.is_finished { return loader.finish() }
  }
}

fn main() {
  for (seed, loader_seed) in [(0, 0), (0, 7), (1, 1), (12_345, 12_345)] {
    loaded = outgrow_and_load(u64(seed), u64(loader_seed))
    check(seed != 0 or loaded.size == 320_576, "the cells of an outgrown save")
    check(loaded.most_touched <= 12, "an outgrown save's worst operation, {loaded.most_touched}")
  }

  // These put the cells in blocks, in lines, and each in a bucket's entry of its own.
  save_and_load(gap: 1, grows: false, max_bytes_per_cell: 5)
  save_and_load(gap: 1, grows: true, max_bytes_per_cell: 5)
  save_and_load(gap: 7, grows: true, max_bytes_per_cell: 16)
  save_and_load(gap: 17, grows: true, max_bytes_per_cell: 16)
}
