// The rules that span many calls. Each function here makes the real calls, and is only proved.
// proofs/README.md says where the other proofs are.
import ./gridtable { Cell, GridTable, Limit, Loader, Located, Point, Save, Walk }
import ./grid { times_listed }
import ./save_format { gives, runs_of }

pub type Turn = store(Point, Cell) | restart | step(Limit, Limit)

spec fn has_point(cells: [Located], point: Point) -> Bool {
  any located in cells { located.point == point }
}

spec fn has_no_point_twice(cells: [Located]) -> Bool {
  every later in 0..cells.size {
    every i in 0..later { cells[i].point != cells[later].point }
  }
}

// Whether the cells that have come are all behind a walk, and include each old one that's behind
// it.
spec fn is_on_course(walk: Walk, cells: [Located], at_start: GridTable, map: GridTable) -> Bool {
  walk.is_for(map)
    and has_no_point_twice(cells)
    and (every located in cells { walk.has_passed(located.point) })
    and every point: Point {
      if at_start.get(point) is not none {
        map.get(point) is not none and (has_point(cells, point) or not walk.has_passed(point))
      }
    }
}

// Begins a walk, and takes any turns. Returns what came, and whether it finished.
pub fn walk_between_stores(edit map: GridTable, turns: [Turn]) -> (List<Located>, Bool) {
  claim succeeds and has_no_point_twice(result.0)
  claim succeeds and every point: Point {
    if result.1 and (old map).get(point) is not none { has_point(result.0, point) }
  }

  var walk = map.walk(), cells = List<Located>(), is_finished = false
  for turn in turns {
    invariant is_on_course(walk, cells, old map, map) and (walk.has_finished() or not is_finished)

    match turn {
      :store(point, cell) => map.put(point, cell)
      :restart => map.restart_most_touched()
      :step(max_cells, max_buckets) => {
        spec before = walk
        step = walk.step(map, max_cells, max_buckets)
        proof a_step_has_each_point_once(map, before, walk, step.cells)
        cells.extend(step.cells)
        is_finished = step.is_finished
      }
    }
  }

  (cells, is_finished)
}

// Does the same with a save, whose bytes go to a loader.
pub fn save_between_stores(
  edit map: GridTable,
  turns: [Turn],
  edit loader: Loader,
) -> (Save, Bool) {
  proved require loader.given().size == 0

  claim if succeeds { has_no_point_twice(result.0.cells) }
  claim if succeeds { loader.given().size <= 14 * result.0.cells.size + 15 }
  claim if succeeds and result.1 {
    gives(runs_of(loader.given()), result.0.cells) and every point: Point {
      (old map).get(point) is none or has_point(result.0.cells, point)
    }
  }

  var save = Save.new(map), is_finished = false
  for turn in turns {
    invariant is_on_course(save.walk, save.cells, old map, map) and loader.given() == save.yielded

    match turn {
      :store(point, cell) => map.put(point, cell)
      :restart => map.restart_most_touched()
      :step(max_cells, max_buckets) => {
        spec before = save
        step = save.step(map, max_cells, max_buckets)
        proof a_step_has_each_point_once(
          map,
          before.walk,
          save.walk,
          save.cells[before.cells.size..],
        )
        loader.add(step.bytes)
        is_finished = step.is_finished
      }
    }
  }

  (save, is_finished)
}

// Loads a finished save. If that gives a table, it has just the cells and records that were saved.
pub fn save_and_load(edit map: GridTable, turns: [Turn], seed: u64) -> (Save, GridTable)? {
  claim if succeeds and result is some((save, loaded)) {
    every located: Located {
      Int(loaded.holds(located)) == times_listed(save.cells, located)
    }
  }

  var loader = Loader.new(seed)
  (save, is_finished) = save_between_stores(edit map, turns, edit loader)
  if is_finished { (save, loader.finish()) } else { none }
}

// Takes any turns of a walk until it finishes. Returns its steps, and the cells that they handed
// over.
pub fn count_steps_of_walk(edit map: GridTable, turns: [Turn]) -> (Int, Int) {
  claim succeeds and result.0 <= result.1 + map.bucket_count() + 1

  var walk = map.walk(), steps = 0, cells = 0
  for turn in turns {
    invariant walk.is_for(map) and steps <= cells + walk.chains_reached(map.bucket_count())

    match turn {
      :store(point, cell) => map.put(point, cell)
      :restart => map.restart_most_touched()
      :step(max_cells, max_buckets) => {
        spec before = walk
        step = walk.step(map, max_cells, max_buckets)
        steps += 1
        cells += step.cells.size
        if step.is_finished { break }
        proof gridtable.a_step_has_a_cell_or_reaches_a_chain(map, before, walk, step.cells.size)
      }
    }
  }

  (steps, cells)
}

// Does the same with a save.
pub fn count_steps_of_save(edit map: GridTable, turns: [Turn]) -> (Int, Int) {
  claim succeeds and result.0 <= result.1 + map.bucket_count() + 1

  var save = Save.new(map), steps = 0, cells = 0
  for turn in turns {
    invariant save.walk.is_for(map)
      and steps <= cells + save.walk.chains_reached(map.bucket_count())

    match turn {
      :store(point, cell) => map.put(point, cell)
      :restart => map.restart_most_touched()
      :step(max_cells, max_buckets) => {
        spec before = save.walk
        step = save.step(map, max_cells, max_buckets)
        steps += 1
        cells += step.cell_count
        if step.is_finished { break }
        proof gridtable.a_step_has_a_cell_or_reaches_a_chain(
          map, before, save.walk, step.cell_count,
        )
      }
    }
  }

  (steps, cells)
}

// Begins a walk and a save on one table, and tries steps of both on any tables at all. Returns how
// many of the two then take a step on the last.
pub fn step_on_any_tables(
  original: GridTable,
  earlier: [(GridTable, Limit, Limit)],
  last: GridTable,
  limits: (Limit, Limit),
) -> Int {
  claim result == if last.has_same_hash(original) and last.size >= original.size { 2 } else { 0 }

  var walk = original.walk(), save = Save.new(original)
  for (map, max_cells, max_buckets) in earlier {
    _ = walk.step(map, max_cells, max_buckets) catch _ {}
    _ = save.step(map, max_cells, max_buckets) catch _ {}
  }

  var taken = 2
  _ = walk.step(last, limits.0, limits.1) catch _ { taken -= 1 }
  _ = save.step(last, limits.0, limits.1) catch _ { taken -= 1 }
  taken
}

proof fn a_step_has_each_point_once(map: GridTable, before: Walk, after: Walk, cells: [Located]) {
  require after.has_handed_over(before, map, cells)

  claim has_no_point_twice(cells)
  claim every located in cells {
    after.has_passed(located.point) and not before.has_passed(located.point)
  }

  claim every point: Point {
    if map.get(point) is not none and after.has_passed(point) and not before.has_passed(point) {
      has_point(cells, point)
    }
  } by {
    if map.get(point) is some(cell) { prove map.holds(Located { point, cell }) }
  }

  prove every located in cells { map.holds(located) }
}
