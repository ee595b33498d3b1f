// Makes a table from a save, once all of it has come and been checked.
import siphash
import ./gridtable { GridTable, Located }
import ./hashing { Salt }
import ./save_format {
  LoadError, Run, check_header, find_runs, is_sealed, runs_of, times_found, times_saved,
}

pub type Loader { seed: u64, bytes: List<u8> }

// The seed and the saved tiles choose the new table's hash. The old table's seed is as good as any.
pub fn Loader.new(seed: u64) -> Loader { Loader { seed, bytes: [] } }

pub spec fn Loader.given(self) -> [u8] { @bytes }

// Takes the save's next bytes. It fails as soon as the header is wrong, and `finish` then does too.
pub fn Loader.add(edit self, piece: [u8]) fails LoadError {
  claim @given() == (old self).given() + piece

  @bytes.extend(piece)
  check_header(@bytes)
}

// Returns the table, if the pieces make exactly one whole save.
pub fn Loader.finish(take self) -> GridTable fails LoadError {
  // The table has each cell that the save gives and no other, and the save gives none twice.
  claim if succeeds {
    every located: Located {
      Int(result.holds(located)) == times_saved(runs_of((old self).given()), located)
    }
  }

  claim if succeeds { is_sealed((old self).given()) }
  claim terminates

  // This brings each tile's runs together, and gives neighboring tiles memory that's close by.
  var runs = find_runs(@bytes)
  runs.sort_by(run => u64(run.key))

  var map = GridTable.salted(salt_for(@seed, runs))
  for i, run in runs {
    // The table has just the cells of the runs so far, and none of them came twice.
    invariant every located: Located {
      Int(map.holds(located)) == times_found(runs[..i], @bytes, located)
    }

    for number in 0..run.count {
      invariant every located: Located {
        Int(map.holds(located))
          == times_found(runs[..i], @bytes, located) + Int(run.has_below(number, @bytes, located))
      }

      found = run.cell(@bytes, number) else fail :damaged
      if map.put(found.point, found.cell) is not none { fail :damaged }
    }
  }

  map
}

// A save gets only the new tiles that are ahead of its walk, so they crowd into a few chains under
// the salt that it was made with. That may itself be a loaded table's, so each set of tiles needs a
// salt of its own. The seed is SipHash's key, which keeps the salt as secret as the seed is.
fn salt_for(seed: u64, sorted_runs: [Run]) -> Salt {
  var secret: [u8; 16] = [0; 16], digest = seed
  secret.store_le64(0, seed)
  for i, run in sorted_runs {
    if i == 0 or run.key != sorted_runs[i - 1].key {
      digest = siphash.siphash13(secret, digest, u64(run.key).le_bytes())
    }
  }

  Salt(digest)
}
