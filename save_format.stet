// The bytes of a save, which README.md describes: a header, runs of cells, and a checksum.
import crc
import ./grid { Cell, Located, Point, cells_per_tile, key_of, place_of }

const magic = "GRIDSAVE"
const version: u8 = 1

// A run begins with its count of cells, so a count of none marks the end.
const end_mark: u16 = 0

pub fn write_header(edit bytes: List<u8>) {
  bytes.extend(magic)
  bytes.push(version)
}

// Writes cells in the order that they're given, in as few runs as that allows.
pub fn write_cells(edit bytes: List<u8>, cells: [Located]) {
  var start = 0
  while start < cells.size {
    end = start + first_run_size(cells[start..])
    write_run(edit bytes, cells[start..end])
    start = end
  }
}

// A run's cells are at consecutive places of one tile.
fn first_run_size(cells: [Located]) -> Size {
  first = cells[0].point
  var size = 1
  while cells.get(size) is some(next)
      and key_of(next.point) == key_of(first)
      and Int(place_of(next.point)) == Int(place_of(first)) + size {
    size += 1
  }

  size
}

fn write_run(edit bytes: List<u8>, cells: [Located]) {
  bytes.put_le16(u16(cells.size))
  bytes.put_le32(u32.wrap(cells[0].point.x))
  bytes.put_le32(u32.wrap(cells[0].point.y))
  for located in cells { bytes.put_le32(encode(located.cell)) }
}

// This isn't a Packed, so that the table's layout can change without changing the format.
fn encode(cell: Cell) -> u32 {
  u32(Int(cell.surface)) | (u32(cell.dirt) << 8) | (u32(cell.visits) << 16)
}

// `checksum` covers the save's earlier pieces, and `bytes` is its last.
pub fn write_end(edit bytes: List<u8>, checksum: u32) {
  bytes.put_le16(end_mark)
  bytes.put_le32(crc.crc32(checksum, bytes))
}
