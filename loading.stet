// Makes a table from a save, once all of it has come and been checked.
import ./gridtable { GridTable }
import ./save_format { LoadError, check_header, find_runs }

pub type Loader { seed: u64, bytes: List<u8> }

// The seed is the new table's, and needn't be the one that was saved from.
pub fn Loader.new(seed: u64) -> Loader { Loader { seed, bytes: [] } }

// Takes the save's next bytes. It fails as soon as the header is wrong, and `finish` then does too.
pub fn Loader.add(edit self, piece: [u8]) fails LoadError {
  @bytes.extend(piece)
  check_header(@bytes)
}

// Returns the table, if the pieces make exactly one whole save.
pub fn Loader.finish(take self) -> GridTable fails LoadError {
  // A save is in the order of its table's hash. Stored in that order under the same seed, its first
  // tiles would all share one chain, and the new table's worst operation would be far over budget.
  var runs = find_runs(@bytes)
  runs.sort_by(run => u64(run.key))

  var map = GridTable.new(@seed)
  for run in runs {
    for number in 0..run.count {
      located = run.cell(@bytes, number) else fail :damaged
      if map.put(located.point, located.cell) is not none { fail :damaged }
    }
  }

  map
}
