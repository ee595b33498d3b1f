// Makes, forges and loads saves for the tests.
import codec
import crc
import ../gridtable { Cell, GridTable, Loader, Save }
import ./maps { at }

pub fn save_of(map: GridTable, max_cells: Int = 256, max_buckets: Int = 4) -> List<u8> {
  var save = Save.new(map)
  rest_of(edit save, map, max_cells, max_buckets)
}

// Finishes a save with no stores meanwhile, and returns the bytes that were still to come.
pub fn rest_of(
  edit save: Save,
  map: GridTable,
  max_cells: Int = 256,
  max_buckets: Int = 4,
) -> List<u8> {
  var bytes = List<u8>()
  loop {
    step = save.step(map, max_cells, max_buckets)
    bytes.extend(step.bytes)
    if step.is_finished { return bytes }
  }
}

pub fn load(bytes: [u8], seed: u64 = 0, piece_size: Int = 4096) -> GridTable {
  var loader = Loader.new(seed)
  for piece in bytes.chunks(piece_size) { loader.add(piece) }
  loader.finish()
}

// Its first run goes on from the end of one row of a tile to the start of the next.
pub fn sample_map() -> GridTable {
  var map = GridTable.new()
  map.put(at(-1, 16), Cell { surface: :carpet, dirt: 80, visits: 258 })
  map.put(at(-16, 17), Cell { surface: :drop, dirt: 255, visits: 65_535 })
  map.put(at(-14, 17), Cell {})
  map
}

// That map's save, worked out from README.md with another language's CRC-32.
pub fn sample_save() -> List<u8> {
  runs = "0200ffffffff10000000" + "01500201" + "03ffffff" + "0100f2ffffff11000000" + "00000000"
  concat(["GRIDSAVE", codec.from_hex("01" + runs + "0000" + "3a3d9101") else panic("it's hex")])
}

// Returns a run whose records all have one surface.
pub fn forged_run(x: Int, y: Int, count: Int, surface: u8 = 0) -> List<u8> {
  var bytes = concat([u16(count).le_bytes(), u32.wrap(x).le_bytes(), u32.wrap(y).le_bytes()])
  for _ in 0..count { bytes.extend([surface, 0, 0, 0]) }
  bytes
}

// Gives any bytes a header and a true checksum, as someone who means harm could.
pub fn sealed(runs: [u8]) -> List<u8> {
  bytes = concat(["GRIDSAVE", [1], runs, [0, 0]])
  concat([bytes, crc.crc32(0, bytes).le_bytes()])
}
