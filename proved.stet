// The rules that span many calls. Each function here makes the real calls, and is only proved.
import ./gridtable { Cell, GridTable, Limit, Located, Point, Walk }

pub type Turn = store(Point, Cell) | step(Limit, Limit)

spec fn has_point(cells: [Located], point: Point) -> Bool {
  any located in cells { located.point == point }
}

spec fn has_no_point_twice(cells: [Located]) -> Bool {
  every later in 0..cells.size {
    every i in 0..later { cells[i].point != cells[later].point }
  }
}

// Begins a walk, and takes any steps and stores. Returns what came, and whether it finished.
pub fn walk_between_stores(edit map: GridTable, turns: [Turn]) -> (List<Located>, Bool) {
  claim succeeds and has_no_point_twice(result.0)
  claim succeeds and every point: Point {
    if result.1 and (old map).get(point) is not none { has_point(result.0, point) }
  }

  var walk = map.walk(), cells = List<Located>(), is_finished = false
  for turn in turns {
    invariant walk.is_for(map) and has_no_point_twice(cells)
    invariant every located in cells { walk.has_passed(located.point) }
    invariant every point: Point { not is_finished or walk.has_passed(point) }
    invariant every point: Point {
      if (old map).get(point) is not none {
        map.get(point) is not none and (has_point(cells, point) or not walk.has_passed(point))
      }
    }

    match turn {
      :store(point, cell) => map.put(point, cell)
      :step(max_cells, max_buckets) => {
        spec before = walk
        step = walk.step(map, max_cells, max_buckets)
        proof a_step_has_each_point_once(map, before, walk, step.cells)
        cells.extend(step.cells)
        is_finished = step.is_finished
      }
    }
  }

  (cells, is_finished)
}

proof fn a_step_has_each_point_once(map: GridTable, before: Walk, after: Walk, cells: [Located]) {
  require after.has_handed_over(before, map, cells)

  claim has_no_point_twice(cells)
  claim every located in cells {
    after.has_passed(located.point) and not before.has_passed(located.point)
  }

  claim every point: Point {
    if map.get(point) is not none and after.has_passed(point) and not before.has_passed(point) {
      has_point(cells, point)
    }
  } by {
    if map.get(point) is some(cell) { prove map.holds(Located { point, cell }) }
  }

  prove every located in cells { map.holds(located) }
  prove every located in cells { map.get(located.point) == located.cell }
}
