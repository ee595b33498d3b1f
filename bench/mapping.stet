// Times a robot's mapping run, which grows one table from empty while a route planner reads it.
import cli
import gridtable { Cell, GridTable, Point }
import random

// Wanders over a grid and maps it.
data Options {
  cells: Size = 20_000_000,  // stop when the map has at least this many cells
  straight: Size = 8,        // the average number of steps before the robot picks a heading again
  seed: Int = 1,             // chooses the path and the planner's cells
}

Options is cli.Cli

const headings = [(1, 0), (0, 1), (-1, 0), (0, -1)]
const steps_per_plan = 1000
const lookups_per_plan = 1000
const steps_per_waypoint = 16

type Run {
  map: GridTable,
  rng: random.Rng,
  position: Point = Point { x: 0, y: 0 },
  heading: Int = 0,
  waypoints: List<Point> = [],
  // The sum of the dirt in every record that was read, so that two builds can be compared.
  dirt_seen: Int = 0,
  planner_misses: Int = 0,
}

fn moved(point: Point, dx: Int, dy: Int) -> Point {
  Point { x: i32(point.x + dx), y: i32(point.y + dy) }
}

fn Run.step(edit self, number: Int, straight: Size) {
  for (dx, dy) in headings {
    neighbor = moved(@position, dx, dy)
    if @map.get(neighbor) is some(known) {
      @dirt_seen += known.dirt
    } else {
      @map.put(neighbor, Cell { surface: :carpet, dirt: u8.wrap(number) })
    }
  }

  @map.put(@position, Cell { dirt: 1, visits: u16.wrap(number) })
  if number % steps_per_waypoint == 0 { @waypoints.push(@position) }

  if @rng.below(straight) == 0 { @heading = @rng.below(4) }
  (dx, dy) = headings[@heading]
  @position = moved(@position, dx, dy)
}

// Picks cells beside places from all along the path. Three times in ten it picks one well off the
// path, where most cells were never stored.
fn Run.pick_goals(edit self) -> List<Point> {
  places = List.filled_by(lookups_per_plan, _ => @waypoints[@rng.below(@waypoints.size)])
  places.map(place => {
    (dx, dy) = if @rng.below(10) < 3 {
      (@rng.below(4096) - 2048, @rng.below(4096) - 2048)
    } else {
      headings[@rng.below(4)]
    }

    moved(place, dx, dy)
  })
}

fn Run.plan(edit self, goals: [Point]) {
  for goal in goals {
    if @map.get(goal) is some(cell) { @dirt_seen += cell.dirt } else { @planner_misses += 1 }
  }
}

fn main() -> u8 {
  options = cli.read<Options>("mapping") catch e { return cli.report(e) }
  start = Clock.monotonic()
  var run = Run { map: GridTable.new(), rng: random.new(options.seed) }, steps = 0, planning = 0s
  while run.map.size < options.cells {
    run.step(steps, max(options.straight, 1))
    steps += 1
    if steps % steps_per_plan == 0 {
      goals = run.pick_goals()
      plan_start = Clock.monotonic()
      run.plan(goals)
      planning += Clock.monotonic() - plan_start
    }
  }

  // The answers go to standard output, and what depends on the build goes to standard error.
  Console.print("{run.map.size} cells in {steps} steps, with {run.dirt_seen} dirt seen")
  lookups = steps / steps_per_plan * lookups_per_plan
  Console.print("{run.planner_misses} of the planner's {lookups} cells were never stored")
  Log.line("{Clock.monotonic() - start}, with {planning} in the planner's lookups")
  Log.line("{run.map.most_touched} buckets in the worst operation")
  0
}
