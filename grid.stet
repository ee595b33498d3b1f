// The keys and values of the table.
part proofs/grid

// The coordinates of a cell.
pub data Point { x: i32, y: i32 }

pub type Surface = floor | carpet | obstacle | drop

// What's known about a cell. It has to fit in a Packed.
pub data Cell { surface: Surface = :floor, dirt: u8 = 0, visits: u16 = 0 }

// A record, and the point that it's stored at.
pub data Located { point: Point, cell: Cell }

pub spec fn times_listed(cells: [Located], located: Located) -> Int {
  cells.count(each => each == located)
}

// A `Cell?` in four bytes, where the language's own takes six. Memory that's zeroed holds no cells.
pub type Packed = distinct u32

pub const blank = Packed(0)
const is_stored_bit: u32 = 4

pub fn pack(cell: Cell) -> Packed {
  claim result != blank

  Packed(u32(Int(cell.surface)) | is_stored_bit | (u32(cell.dirt) << 8) | (u32(cell.visits) << 16))
}

pub fn unpack(packed: Packed) -> Cell? {
  if packed == blank { return none }

  bits = u32(packed)
  Cell { surface: Surface.all[bits & 3], dirt: u8.wrap(bits >> 8), visits: u16.wrap(bits >> 16) }
}

// The table hashes tiles, which are squares of 16 by 16 cells.
pub const tile_bits = 4
pub const cells_per_tile = 1 << (2 * tile_bits)
const tile_mask: u32 = (1 << tile_bits) - 1

// Names a tile by its lowest corner, with x in the low half, so that one instruction compares two.
pub type Key = distinct u64

// Where a cell is in its tile, counting row by row.
pub type Place = u8

pub spec fn is_corner(key: Key) -> Bool {
  u64(key) & (u64(tile_mask) | (u64(tile_mask) << 32)) == 0
}

pub fn key_of(point: Point) -> Key {
  claim is_corner(result)

  both = u64(u32.wrap(point.x)) | (u64(u32.wrap(point.y)) << 32)
  Key(both & ~(u64(tile_mask) | (u64(tile_mask) << 32)))
}

pub fn place_of(point: Point) -> Place {
  u8.wrap((u32.wrap(point.x) & tile_mask) | (u32.wrap(point.y) <<% tile_bits))
}

pub fn point_of(key: Key, place: Place) -> Point {
  x = u32.wrap(u64(key)) | (u32(place) & tile_mask)
  y = u32.wrap(u64(key) >> 32) | (u32(place) >> tile_bits)
  Point { x: i32.wrap(x), y: i32.wrap(y) }
}
