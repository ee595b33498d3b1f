// The bytes of a save, which README.md describes: a header, runs of cells, and a checksum.
import crc
import ./grid {
  Cell, Located, Key, Place, Point, Surface, cells_per_tile, key_of, place_of, point_of,
}

const magic = "GRIDSAVE"
const version: u8 = 1

// A run begins with its count of cells, so a count of none marks the end.
const end_mark: u16 = 0

const header_bytes = magic.size + 1
const count_bytes = 2
const run_header_bytes = count_bytes + 8
const record_bytes = 4
const checksum_bytes = 4

pub type LoadError = not_a_save | unknown_version | cut_short | damaged

LoadError is Shown {
  fn text(self) -> LogLine {
    match self {
      :not_a_save => "it isn't a save"
      :unknown_version => "the save has an unknown version"
      :cut_short => "the save is cut short"
      :damaged => "the save is damaged"
    }
  }
}

pub fn write_header(edit bytes: List<u8>) {
  bytes.extend(magic)
  bytes.push(version)
}

// Writes cells in the order that they're given, in as few runs as that allows.
pub fn write_cells(edit bytes: List<u8>, cells: [Located]) {
  var start = 0
  while start < cells.size {
    end = start + first_run_size(cells[start..])
    write_run(edit bytes, cells[start..end])
    start = end
  }
}

// A run's cells are at consecutive places of one tile.
fn first_run_size(cells: [Located]) -> Size {
  first = cells[0].point
  var size = 1
  while cells.get(size) is some(next)
      and key_of(next.point) == key_of(first)
      and Int(place_of(next.point)) == Int(place_of(first)) + size {
    size += 1
  }

  size
}

fn write_run(edit bytes: List<u8>, cells: [Located]) {
  bytes.put_le16(u16(cells.size))
  bytes.put_le32(u32.wrap(cells[0].point.x))
  bytes.put_le32(u32.wrap(cells[0].point.y))
  for located in cells { bytes.put_le32(encode(located.cell)) }
}

// This isn't a Packed, so that the table's layout can change without changing the format.
fn encode(cell: Cell) -> u32 {
  u32(Int(cell.surface)) | (u32(cell.dirt) << 8) | (u32(cell.visits) << 16)
}

// `checksum` covers the save's earlier pieces, and `bytes` is its last.
pub fn write_end(edit bytes: List<u8>, checksum: u32) {
  bytes.put_le16(end_mark)
  bytes.put_le32(crc.crc32(checksum, bytes))
}

// Checks as much of the header as there is.
pub fn check_header(bytes: [u8]) fails LoadError {
  if not magic.bytes.starts_with(bytes.first_items(magic.size)) { fail :not_a_save }
  if bytes.get(magic.size) is some(given) and given != version { fail :unknown_version }
}

// A run that has been found in a save, and where its records begin.
pub data Run { key: Key, first_place: Place, count: u16, records_at: Size }

// Checks all of a save but its records, and returns its runs.
pub fn find_runs(bytes: [u8]) -> List<Run> fails LoadError {
  check_header(bytes)
  var runs = List<Run>(), at = header_bytes
  loop {
    count = bytes.le16(at) else fail :cut_short
    if count == end_mark { break }

    run = read_run(bytes, at, count)
    runs.push(run)
    at = run.records_at + record_bytes * Int(count)
  }

  end = at + count_bytes
  checksum = bytes.le32(end) else fail :cut_short
  if end + checksum_bytes != bytes.size or checksum != crc.crc32(0, bytes[..end]) { fail :damaged }
  runs
}

fn read_run(bytes: [u8], at: Size, count: u16) -> Run fails LoadError {
  x = bytes.le32(at + count_bytes) else fail :cut_short
  y = bytes.le32(at + count_bytes + 4) else fail :cut_short
  first = Point { x: i32.wrap(x), y: i32.wrap(y) }
  if Int(place_of(first)) + count > cells_per_tile { fail :damaged }

  records_at = at + run_header_bytes
  if records_at + record_bytes * Int(count) > bytes.size { fail :cut_short }
  Run { key: key_of(first), first_place: place_of(first), count, records_at }
}

// Returns one of a run's cells, or none if its record isn't a valid one.
pub fn Run.cell(self, bytes: [u8], number: Size) -> Located? {
  cell = try decode(bytes.load_le32(@records_at + record_bytes * number))
  Located { point: point_of(@key, u8(number + @first_place)), cell }
}

fn decode(record: u32) -> Cell? {
  surface = try Surface.all.get(record & 0xff)
  Cell { surface, dirt: u8.wrap(record >> 8), visits: u16.wrap(record >> 16) }
}
