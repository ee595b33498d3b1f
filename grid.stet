// The keys and values of the table.

// The coordinates of a cell.
pub data Point { x: i32, y: i32 }

pub type Surface = floor | carpet | obstacle | drop

// What's known about a cell. It has to stay at four bytes for a bucket to fit in a cache line.
pub data Cell { surface: Surface = :floor, dirt: u8 = 0, visits: u16 = 0 }
