// The keys and values of the table.

// The coordinates of a cell.
pub data Point { x: i32, y: i32 }

pub type Surface = floor | carpet | obstacle | drop

// What's known about a cell. It has to stay at four bytes for a bucket to fit in a cache line.
pub data Cell { surface: Surface = :floor, dirt: u8 = 0, visits: u16 = 0 }

// A point as the table stores it, with x in the low half, so that one instruction compares two.
pub type Key = distinct u64

pub fn key_of(point: Point) -> Key { Key(u64(u32.wrap(point.x)) | (u64(u32.wrap(point.y)) << 32)) }

pub fn point_of(key: Key) -> Point { Point { x: i32.wrap(u64(key)), y: i32.wrap(u64(key) >> 32) } }

// So no two points share a key.
pub proof fn a_key_keeps_its_point(point: Point) { claim point_of(key_of(point)) == point }

// A `Cell?` in four bytes, where the language's own takes six. Memory that's zeroed holds no cells.
pub type Packed = distinct u32

pub const blank = Packed(0)
const is_stored_bit: u32 = 4

pub fn pack(cell: Cell) -> Packed {
  Packed(u32(Int(cell.surface)) | is_stored_bit | (u32(cell.dirt) << 8) | (u32(cell.visits) << 16))
}

pub fn unpack(packed: Packed) -> Cell? {
  if packed == blank { return none }

  bits = u32(packed)
  Cell { surface: Surface.all[bits & 3], dirt: u8.wrap(bits >> 8), visits: u16.wrap(bits >> 16) }
}

// A tile is a square of 16 by 16 cells. A Place says where a cell is in its tile, row by row.
pub const cells_per_tile = 256
pub type Place = u8
