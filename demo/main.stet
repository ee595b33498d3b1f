// Runs the simulated vacuum, and compares the table's worst operation with a steering budget.
import cli
import gridtable { Cell, GridTable, Loader, Point, Save }
import io
import ./house { House, dock }
import ./vacuum { Vacuum }

// Maps an endless house. Exits with 1 if an operation on the map went over the budget, and with 2
// if the map can't be saved or loaded.
data Options {
  cells: Size = 5_000_000,  // stop when the map has at least this many cells
  budget: Size = 12,        // the most buckets that one operation may touch
  seed: Int?,               // chooses the house, turns and hash (default: 1, or random with --load)
  save: cli.File?,          // then drive on while saving the map to this file
  load: cli.File?,          // show the map that's saved in this file, without driving
}

Options is cli.Cli

const default_driving_seed = 1

// The limits of the one step of a save that each steering decision takes.
const cells_per_step = 256
const buckets_per_step = 4

fn main() -> u8 {
  options = cli.read<Options>("vacuum") catch e { return cli.report(e) }
  if options.save is not none and options.load is not none {
    return cli.report(cli.invalid("vacuum", "--save and --load can't be used together"))
  }

  if options.load is some(file) {
    // The file may be someone else's, with points that were chosen to collide under a known seed.
    seed = options.seed else Random.below(Int.max_value())
    map = load(file.path(), u64.wrap(seed)) catch e {
      return io.report(2, "vacuum: can't load the map: {e}")
    }

    print_around_dock(map)
    Console.print("cells loaded:     {map.size.with_commas()}")
    return report_table(map, options.budget)
  }

  var trip = Trip.begin(House { seed: options.seed else default_driving_seed })
  while trip.vacuum.map.size < options.cells { trip.steer() }
  saved: Saved? = if options.save is some(file) {
    trip.save(file.path()) catch e { return io.report(2, "vacuum: can't save the map: {e}") }
  } else {
    none
  }

  map = trip.vacuum.map
  print_around_dock(map)
  Console.print("cells recorded:   {map.size.with_commas()} in {trip.steps.with_commas()} steps")
  Console.print(
    "time:             {trip.last - trip.start}, and {trip.slowest} for the slowest step"
  )
  if saved is some(Saved { cells, bytes }) {
    Console.print("cells saved:      {cells.with_commas()} in {bytes.with_commas()} bytes")
  }

  report_table(map, options.budget)
}

// The vacuum's steering decisions so far. Each is timed from the end of the one before.
type Trip {
  house: House,
  vacuum: Vacuum,
  start: MonotonicTime,
  last: MonotonicTime,
  steps: Int = 0,
  slowest: Duration = 0s,
}

fn Trip.begin(house: House) -> Trip {
  start = Clock.monotonic()
  Trip { house, vacuum: Vacuum.at_dock(house), start, last: Clock.monotonic() }
}

fn Trip.steer(edit self) {
  @vacuum.step(@house)
  @steps += 1
  now = Clock.monotonic()
  @slowest = max(@slowest, now - @last)
  @last = now
}

data Saved { cells: Int = 0, bytes: Int = 0 }

// Drives on until the map is saved. An earlier file is only replaced once the new one is whole.
fn Trip.save(edit self, path: Path) -> Saved {
  var save = Save.new(@vacuum.map), saved = Saved {}
  io.save_with(
    path,
    write => loop {
      step = save.step(@vacuum.map, cells_per_step, buckets_per_step)
      write(step.bytes)
      saved.cells += step.cell_count
      saved.bytes += step.bytes.size
      @steer()
      if step.is_finished { break }
    },
  )

  saved
}

fn load(path: Path, seed: u64) -> GridTable {
  var loader = Loader.new(seed), reader = io.reader(path)
  while reader.next() is some(piece) { loader.add(piece) }
  loader.finish()
}

// Prints how the table stands, and returns the exit status.
fn report_table(map: GridTable, budget: Size) -> u8 {
  print_survey(map)
  is_within = map.most_touched <= budget
  verdict = if is_within { "within" } else { "OVER" }
  worst = map.most_touched.with_noun("bucket", "buckets")
  Console.print("worst operation:  {worst}, {verdict} the budget of {budget}")
  if is_within { 0 } else { 1 }
}

fn print_survey(map: GridTable) {
  survey = map.survey()
  megabytes = F64(survey.bucket_bytes) / 1e6
  overflow = "{survey.overflow_in_use.with_commas()} overflow"
  spare = "{survey.overflow_spare.with_commas()} spare"
  Console.print("buckets:          {map.bucket_count().with_commas()}, plus {overflow} and {spare}")
  Console.print("memory:           {megabytes.to_fixed(1)} MB")
  for spills, chains in survey.chains_by_length {
    Console.print("chains of {spills + 1}:".pad_end(18) + chains.with_commas())
  }
}

fn print_around_dock(map: GridTable) {
  for y in -12..=12 {
    var line = ""
    for x in -36..=36 {
      point = Point { x: i32(x), y: i32(y) }
      line.add(if point == dock { "D" } else { symbol(map.get(point)) })
    }

    Console.print(line.trim_end())
  }

  Console.print("D dock   # obstacle   v drop   . floor   ~ carpet   * seen but not yet cleaned\n")
}

fn symbol(record: Cell?) -> Str {
  cell = record else return " "
  match cell.surface {
    :obstacle => "#"
    :drop => "v"
    :floor | :carpet if cell.visits == 0 => "*"
    :floor => "."
    :carpet => "~"
  }
}
