// Runs the simulated vacuum, and compares the table's worst operation with a steering budget.
import cli
import gridtable { Cell, GridTable, Point }
import ./house { House, dock }
import ./vacuum { Vacuum }

// Maps an endless house. Exits with 1 if an operation on the map went over the budget.
data Options {
  cells: Size = 5_000_000,  // stop when the map has at least this many cells
  budget: Size = 12,        // the most buckets that one operation may touch
  seed: Int = 1,            // chooses the house, the vacuum's turns and the hash
}

Options is cli.Cli

fn main() -> u8 {
  options = cli.read<Options>("vacuum") catch e { return cli.report(e) }
  house = House { seed: options.seed }

  start = Clock.monotonic()
  var vacuum = Vacuum.at_dock(house), steps = 0, slowest = 0s, last = Clock.monotonic()
  while vacuum.map.size < options.cells {
    vacuum.step(house)
    steps += 1
    now = Clock.monotonic()
    slowest = max(slowest, now - last)
    last = now
  }

  map = vacuum.map
  print_around_dock(map)
  Console.print("cells recorded:   {map.size.with_commas()} in {steps.with_commas()} steps")
  Console.print("time:             {last - start}, and {slowest} for the slowest step")
  print_survey(map)

  is_within = map.most_touched <= options.budget
  verdict = if is_within { "within" } else { "OVER" }
  worst = map.most_touched.with_noun("bucket", "buckets")
  Console.print("worst operation:  {worst}, {verdict} the budget of {options.budget}")
  if is_within { 0 } else { 1 }
}

fn print_survey(map: GridTable) {
  survey = map.survey()
  megabytes = F64(survey.bucket_bytes) / 1e6
  overflow = "{survey.overflow_in_use.with_commas()} overflow"
  spare = "{survey.overflow_spare.with_commas()} spare"
  Console.print("buckets:          {map.bucket_count().with_commas()}, plus {overflow} and {spare}")
  Console.print("memory:           {megabytes.to_fixed(1)} MB")
  for spills, chains in survey.chains_by_length {
    Console.print("chains of {spills + 1}:".pad_end(18) + chains.with_commas())
  }
}

fn print_around_dock(map: GridTable) {
  for y in -12..=12 {
    var line = ""
    for x in -36..=36 {
      point = Point { x: i32(x), y: i32(y) }
      line.add(if point == dock { "D" } else { symbol(map.get(point)) })
    }

    Console.print(line.trim_end())
  }

  Console.print("D dock   # obstacle   v drop   . floor   ~ carpet   * seen but not yet cleaned\n")
}

fn symbol(record: Cell?) -> Str {
  cell = record else return " "
  match cell.surface {
    :obstacle => "#"
    :drop => "v"
    :floor | :carpet if cell.visits == 0 => "*"
    :floor => "."
    :carpet => "~"
  }
}
