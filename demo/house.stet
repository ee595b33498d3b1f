// An endless house for the vacuum to explore. It's worked out from a seed, and takes no memory.
import gridtable { Point, Surface }
import random

const room_width = 24
const room_depth = 12

pub data House { seed: Int }

// The vacuum starts here, in a corner that's never furnished.
pub const dock = Point { x: 1, y: 1 }

pub fn House.surface_at(self, point: Point) -> Surface {
  x = Int(point.x).floor_mod(room_width)
  y = Int(point.y).floor_mod(room_depth)

  // Each wall has a doorway in the middle.
  if x == 0 {
    return if 5 <= y <= 7 { :floor } else { :obstacle }
  }

  if y == 0 {
    return if 10 <= x <= 14 { :floor } else { :obstacle }
  }

  // Each room has one rug, piece of furniture or stairwell, with space to drive around it.
  room = Int(point.x).floor_div(room_width) * (1 << 32) + Int(point.y).floor_div(room_depth)
  var plan = random.stream(@seed, room)
  left = plan.between(3, 13)
  top = plan.between(3, 6)
  if not (left <= x < left + 9 and top <= y < top + 4) { return :floor }

  match plan.below(8) {
    0 => :drop
    1..=3 => :obstacle
    else => :carpet
  }
}
