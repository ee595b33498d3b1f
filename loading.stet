// Makes a table from a save, once all of it has come and been checked.
import ./gridtable { GridTable, Located }
import ./save_format {
  LoadError, check_header, find_runs, is_sealed, runs_of, times_found, times_saved,
}

pub type Loader { seed: u64, bytes: List<u8> }

// The seed is the new table's, and needn't be the one that was saved from.
pub fn Loader.new(seed: u64) -> Loader { Loader { seed, bytes: [] } }

pub spec fn Loader.given(self) -> [u8] { @bytes }

// Takes the save's next bytes. It fails as soon as the header is wrong, and `finish` then does too.
pub fn Loader.add(edit self, piece: [u8]) fails LoadError {
  claim @given() == (old self).given() + piece

  @bytes.extend(piece)
  check_header(@bytes)
}

// Returns the table, if the pieces make exactly one whole save.
pub fn Loader.finish(take self) -> GridTable fails LoadError {
  // The table has each cell that the save gives and no other, and the save gives none twice.
  claim if succeeds {
    every located: Located {
      Int(result.holds(located)) == times_saved(runs_of((old self).given()), located)
    }
  }

  claim if succeeds { is_sealed((old self).given()) }
  claim terminates

  // A save is in the order of its table's hash. Stored in that order under the same seed, its first
  // tiles would all share one chain, and the new table's worst operation would be far over budget.
  var runs = find_runs(@bytes)
  runs.sort_by(run => u64(run.key))

  var map = GridTable.new(@seed)
  for i, run in runs {
    // The table has just the cells of the runs so far, and none of them came twice.
    invariant every located: Located {
      Int(map.holds(located)) == times_found(runs[..i], @bytes, located)
    }

    for number in 0..run.count {
      invariant every located: Located {
        Int(map.holds(located))
          == times_found(runs[..i], @bytes, located) + Int(run.has_below(number, @bytes, located))
      }

      found = run.cell(@bytes, number) else fail :damaged
      if map.put(found.point, found.cell) is not none { fail :damaged }
    }
  }

  map
}
