// The bytes of a save, which README.md describes: a header, runs of cells, and a checksum.
part proofs/save_format

import crc
import ./grid {
  Cell, Located, Key, Place, Point, Surface, cells_per_tile, is_corner, key_of, place_of, point_of,
  times_listed,
}

const magic = "GRIDSAVE"
const version: u8 = 1

// A run begins with its count of cells, so a count of none marks the end.
const end_mark: u16 = 0

// These are for the code. Its claims have sizes of their own, as proofs/save_format.stet explains.
const header_bytes = magic.size + 1
const count_bytes = 2
const run_header_bytes = count_bytes + 8
const record_bytes = 4
const checksum_bytes = 4

pub type LoadError = not_a_save | unknown_version | cut_short | damaged

LoadError is Shown {
  fn text(self) -> LogLine {
    match self {
      :not_a_save => "it isn't a save"
      :unknown_version => "the save has an unknown version"
      :cut_short => "the save is cut short"
      :damaged => "the save is damaged"
    }
  }
}

pub fn write_header(edit bytes: List<u8>) {
  claim bytes.size == old bytes.size + stated_header

  bytes.extend(magic)
  bytes.push(version)
}

// Writes cells in the order that they're given, in as few runs as that allows.
pub fn write_cells(edit bytes: List<u8>, cells: [Located]) {
  claim has_added(old bytes, bytes, cells)
  claim bytes.size <= old bytes.size + stated_most_per_cell * cells.size

  var start = 0
  while start < cells.size {
    // The bytes that have been added give just the cells before `start`.
    invariant 0 <= start <= cells.size and has_added(old bytes, bytes, cells[..start])

    end = start + first_run_size(cells[start..])
    spec before = bytes
    write_run(edit bytes, cells[start..end])
    proof additions_join(old bytes, before, bytes, cells[..start], cells[start..end])
    start = end
  }
}

// A run's cells are at consecutive places of one tile.
fn first_run_size(cells: [Located]) -> Size {
  proved require cells.size > 0

  claim result <= cells.size and is_a_run(cells[..result])

  first = cells[0].point
  var size = 1
  while cells.get(size) is some(next)
      and key_of(next.point) == key_of(first)
      and Int(place_of(next.point)) == Int(place_of(first)) + size {
    size += 1
  }

  size
}

fn write_run(edit bytes: List<u8>, cells: [Located]) {
  proved require is_a_run(cells)

  claim has_added(old bytes, bytes, cells)
    and bytes.size == old bytes.size + stated_run_header + stated_record * cells.size

  spec start = bytes.size
  bytes.put_le16(u16(cells.size))
  bytes.put_le32(u32.wrap(cells[0].point.x))
  bytes.put_le32(u32.wrap(cells[0].point.y))
  prove count_of(bytes[start..]) == cells.size
  prove first_point_of(bytes[start..]) == cells[0].point
  spec head = bytes
  for i, located in cells {
    invariant bytes.size == head.size + 4 * i and bytes[..head.size] == head

    bytes.put_le32(encode(located.cell))
  }

  spec run = bytes[start..]
  prove every i, each in cells {
    number_at(run, stated_run_header + stated_record * i) == record_of(each.cell)
  }

  prove every located: Located { Int(run_has(run, located)) == times_listed(cells, located) } by {
    a_run_has_its_cells(run, cells, located)
  }
}

// This isn't a Packed, so that the table's layout can change without changing the format.
fn encode(cell: Cell) -> u32 {
  claim result == record_of(cell)

  u32(Int(cell.surface)) | (u32(cell.dirt) << 8) | (u32(cell.visits) << 16)
}

// `checksum` covers the save's earlier pieces, and `bytes` is its last.
pub fn write_end(edit bytes: List<u8>, checksum: u32) {
  claim bytes.size == old bytes.size + stated_end and bytes[..old bytes.size] == old bytes

  bytes.put_le16(end_mark)
  bytes.put_le32(crc.crc32(checksum, bytes))
}

// Checks as much of the header as there is.
pub fn check_header(bytes: [u8]) fails LoadError {
  if not magic.bytes.starts_with(bytes.first_items(magic.size)) { fail :not_a_save }
  if bytes.get(magic.size) is some(given) and given != version { fail :unknown_version }
}

// A run that has been found in a save, and where its records begin.
pub data Run { key: Key, first_place: Place, count: u16, records_at: Size }

// Checks all of a save but its records, and returns its runs.
pub fn find_runs(bytes: [u8]) -> List<Run> fails LoadError {
  claim if succeeds {
    is_sealed(bytes) and every run in result { run.fits(bytes) }
  }

  claim if succeeds {
    every located: Located {
      times_found(result, bytes, located) == times_saved(runs_of(bytes), located)
    }
  }

  claim never panics
  claim terminates

  check_header(bytes)
  if bytes.size < header_bytes { fail :cut_short }

  var runs = List<Run>(), at = header_bytes
  loop {
    invariant every located: Located {
      times_found(runs, bytes, located) == times_saved(bytes[stated_header..at], located)
    }

    decreases bytes.size - at

    count = bytes.le16(at) else fail :cut_short
    if count == end_mark { break }

    run = read_run(bytes, at, count)
    runs.push(run)
    next = run.records_at + record_bytes * Int(count)
    proof runs_join(bytes[stated_header..at], bytes[at..next])
    at = next
  }

  end = at + count_bytes
  checksum = bytes.le32(end) else fail :cut_short
  if end + checksum_bytes != bytes.size or checksum != crc.crc32(0, bytes[..end]) { fail :damaged }
  runs
}

fn read_run(bytes: [u8], at: Size, count: u16) -> Run fails LoadError {
  proved require at <= bytes.size and bytes.le16(at) == count and count > 0

  spec end = at + stated_run_header + stated_record * Int(count)

  claim if succeeds {
    result.fits(bytes)
      and result.records_at == at + stated_run_header
      and result.count == count
      and are_runs(bytes[at..end])
      and every located: Located {
        times_saved(bytes[at..end], located) == Int(result.has_below(count, bytes, located))
      }
  }

  x = bytes.le32(at + count_bytes) else fail :cut_short
  y = bytes.le32(at + count_bytes + 4) else fail :cut_short
  first = Point { x: i32.wrap(x), y: i32.wrap(y) }
  if Int(place_of(first)) + count > cells_per_tile { fail :damaged }

  records_at = at + run_header_bytes
  if records_at + record_bytes * Int(count) > bytes.size { fail :cut_short }

  proof one_run(bytes[at..end])
  Run { key: key_of(first), first_place: place_of(first), count, records_at }
}

// Returns one of a run's cells, or none if its record isn't a valid one.
pub fn Run.cell(self, bytes: [u8], number: Size) -> Located? {
  proved require @fits(bytes) and number < @count

  claim if result is some(found) {
    every located: Located {
      Int(@has_below(number + 1, bytes, located))
        == Int(@has_below(number, bytes, located)) + Int(located == found)
    }
  }

  claim never panics

  proof grid.every_place_has_a_point(@key, u8(number + @first_place))
  proof grid.no_other_point_has_its_place(point_of(@key, u8(number + @first_place)))
  cell = try decode(bytes.load_le32(@records_at + record_bytes * number))
  Located { point: point_of(@key, u8(number + @first_place)), cell }
}

fn decode(record: u32) -> Cell? {
  claim every cell: Cell { (result == cell) == (record == record_of(cell)) }

  surface = try Surface.all.get(record & 0xff)
  Cell { surface, dirt: u8.wrap(record >> 8), visits: u16.wrap(record >> 16) }
}
