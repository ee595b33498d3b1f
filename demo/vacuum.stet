// A vacuum that knows only the cells beside its path, and steers by the map that it makes of them.
import gridtable { Cell, GridTable, Point, Surface }
import random
import ./house { House, dock }

table Heading | dx: i32 | dy: i32 {
  north       | 0       | -1
  east        | 1       | 0
  south       | 0       | 1
  west        | -1      | 0
}

fn Heading.turned(self, quarters: Size) -> Heading { Heading.all[(Int(self) + quarters) % 4] }

table dirt_on(surface: Surface) -> u8 {
  :floor             => 40
  :carpet            => 160
  :obstacle or :drop => 0
}

pub type Vacuum {
  pub readonly map: GridTable,
  pub readonly position: Point,
  heading: Heading,
  rng: random.Rng,
}

pub fn Vacuum.at_dock(house: House) -> Vacuum {
  var rng = random.new(house.seed)
  map = GridTable.new(rng.next())
  var vacuum = Vacuum { map, position: dock, heading: :east, rng }
  vacuum.clean(vacuum.sense(house, dock))
  vacuum
}

data Move { heading: Heading, to: Point, cell: Cell }

// Makes one steering decision, and drives to the neighbor that it has visited least. If there's a
// tie it keeps straight on, or else turns to a side at random.
pub fn Vacuum.step(edit self, house: House) {
  side = 1 + 2 * @rng.below(2)
  var best: Move? = none
  for quarters in [0, side, 4 - side, 2] {
    heading = @heading.turned(quarters)
    to = Point { x: @position.x + heading.dx, y: @position.y + heading.dy }
    cell = @sense(house, to)
    if cell.surface is :obstacle | :drop { continue }
    if best is some(rival) and rival.cell.visits <= cell.visits { continue }
    best = Move { heading, to, cell }
  }

  chosen = best else panic("every open cell in the house has an open neighbor")
  @heading = chosen.heading
  @position = chosen.to
  @clean(chosen.cell)
}

// Returns the map's record of a cell, after adding it if it's new.
fn Vacuum.sense(edit self, house: House, point: Point) -> Cell {
  if @map.get(point) is some(known) { return known }

  surface = house.surface_at(point)
  cell = Cell { surface, dirt: dirt_on(surface) }
  @map.put(point, cell)
  cell
}

// Records a pass over the cell under the vacuum, which picks up three quarters of its dirt.
fn Vacuum.clean(edit self, cell: Cell) {
  @map.put(@position, Cell { ..cell, dirt: cell.dirt / 4, visits: cell.visits + 1 })
}
