// The rules that span many calls. Each function here makes the real calls, and is only proved.
// proofs/README.md says where the other proofs are.
import ./gridtable {
  Cell, GridTable, Limit, Loader, Located, Point, Save, Walk, a_step_has_a_cell_or_reaches_a_chain,
}
import ./grid { times_listed }
import ./save_format { gives, runs_of }

pub type Turn = store(Point, Cell) | restart | step(Limit, Limit)

spec fn has_point(cells: [Located], point: Point) -> Bool {
  any located in cells { located.point == point }
}

spec fn has_no_point_twice(cells: [Located]) -> Bool {
  every later in 0..cells.size {
    every i in 0..later { cells[i].point != cells[later].point }
  }
}

// Whether every cell that has come is behind a walk, and every old cell behind it has come.
spec fn is_on_course(walk: Walk, cells: [Located], at_start: GridTable, map: GridTable) -> Bool {
  walk.is_for(map)
    and has_no_point_twice(cells)
    and (every located in cells { walk.has_passed(located.point) })
    and every point: Point {
      if at_start.get(point) is not none {
        map.get(point) is not none and (has_point(cells, point) or not walk.has_passed(point))
      }
    }
}

// Whether a walk's steps are within their bound. Until it finishes, each has had a cell or reached
// another chain. The one that finishes may do neither.
spec fn is_on_time(walk: Walk, steps: Int, cell_count: Int, map: GridTable) -> Bool {
  if walk.has_finished() {
    steps <= cell_count + map.bucket_count() + 1
  } else {
    steps <= cell_count + walk.chains_reached(map.bucket_count())
  }
}

// `steps` doesn't count any that come after the one that finishes.
pub data Walked { cells: List<Located>, steps: Int, is_finished: Bool }
pub data Saved { save: Save, steps: Int, is_finished: Bool }

// Begins a walk, and takes any turns.
pub fn walk_between_stores(edit map: GridTable, turns: [Turn]) -> Walked {
  claim succeeds and has_no_point_twice(result.cells)
  claim succeeds and every point: Point {
    if result.is_finished and (old map).get(point) is not none { has_point(result.cells, point) }
  }

  claim succeeds and result.steps <= result.cells.size + map.bucket_count() + 1

  var walk = map.walk(), cells = List<Located>(), steps = 0, is_finished = false
  for turn in turns {
    invariant is_on_course(walk, cells, old map, map) and is_finished == walk.has_finished()
    invariant is_on_time(walk, steps, cells.size, map)

    match turn {
      :store(point, cell) => map.put(point, cell)
      :restart => map.restart_most_touched()
      :step(max_cells, max_buckets) => {
        spec before = walk
        step = walk.step(map, max_cells, max_buckets)
        proof a_step_has_each_point_once(map, before, walk, step.cells)
        proof {
          if not step.is_finished {
            a_step_has_a_cell_or_reaches_a_chain(map, before, walk, step.cells.size)
          }
        }

        cells.extend(step.cells)
        if not is_finished { steps += 1 }
        is_finished = step.is_finished
      }
    }
  }

  Walked { cells, steps, is_finished }
}

// Does the same with a save, whose bytes go to a loader.
pub fn save_between_stores(edit map: GridTable, turns: [Turn], edit loader: Loader) -> Saved {
  proved require loader.given().size == 0

  claim succeeds and has_no_point_twice(result.save.cells)
  claim if succeeds and result.is_finished {
    gives(runs_of(loader.given()), result.save.cells) and every point: Point {
      (old map).get(point) is none or has_point(result.save.cells, point)
    }
  }

  // These are the bounds on a save's size and its steps, just as README.md gives them.
  claim succeeds and loader.given().size <= 14 * result.save.cells.size + 15
  claim succeeds and result.steps <= result.save.cells.size + map.bucket_count() + 1

  var save = Save.new(map), steps = 0, is_finished = false
  for turn in turns {
    invariant is_on_course(save.walk, save.cells, old map, map) and loader.given() == save.yielded
    invariant is_finished == save.walk.has_finished()
      and is_on_time(save.walk, steps, save.cells.size, map)

    match turn {
      :store(point, cell) => map.put(point, cell)
      :restart => map.restart_most_touched()
      :step(max_cells, max_buckets) => {
        spec before = save
        step = save.step(map, max_cells, max_buckets)
        proof {
          a_step_has_each_point_once(map, before.walk, save.walk, save.cells[before.cells.size..])
          if not step.is_finished {
            a_step_has_a_cell_or_reaches_a_chain(map, before.walk, save.walk, step.cell_count)
          }
        }

        // The claims hold even if the loader refuses these bytes, in which case `finish` does too.
        loader.add(step.bytes) catch _ {}
        if not is_finished { steps += 1 }
        is_finished = step.is_finished
      }
    }
  }

  Saved { save, steps, is_finished }
}

// Loads a finished save. If that gives a table, it has just the cells and records that were saved.
pub fn save_and_load(edit map: GridTable, turns: [Turn], seed: u64) -> (Save, GridTable)? {
  claim if succeeds and result is some((save, loaded)) {
    every located: Located {
      Int(loaded.holds(located)) == times_listed(save.cells, located)
    }
  }

  var loader = Loader.new(seed)
  saved = save_between_stores(edit map, turns, edit loader)
  if saved.is_finished { (saved.save, loader.finish()) } else { none }
}

// Begins a walk and a save on one table, and tries steps of both on any tables at all. Returns how
// many of the two then take a step on the last.
pub fn step_on_any_tables(
  original: GridTable,
  earlier: [(GridTable, Limit, Limit)],
  last: GridTable,
  limits: (Limit, Limit),
) -> Int {
  claim result == if last.has_same_hash(original) and last.size >= original.size { 2 } else { 0 }

  var walk = original.walk(), save = Save.new(original)
  for (map, max_cells, max_buckets) in earlier {
    _ = walk.step(map, max_cells, max_buckets) catch _ {}
    _ = save.step(map, max_cells, max_buckets) catch _ {}
  }

  var taken = 2
  _ = walk.step(last, limits.0, limits.1) catch _ { taken -= 1 }
  _ = save.step(last, limits.0, limits.1) catch _ { taken -= 1 }
  taken
}

proof fn a_step_has_each_point_once(map: GridTable, before: Walk, after: Walk, cells: [Located]) {
  require after.has_handed_over(before, map, cells)

  claim has_no_point_twice(cells)
  claim every located in cells {
    after.has_passed(located.point) and not before.has_passed(located.point)
  }

  claim every point: Point {
    if map.get(point) is not none and after.has_passed(point) and not before.has_passed(point) {
      has_point(cells, point)
    }
  } by {
    if map.get(point) is some(cell) { prove map.holds(Located { point, cell }) }
  }

  prove every located in cells { map.holds(located) }
}
