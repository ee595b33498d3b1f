import server/scenarios { check_all_or_nothing, read_file_bytes, run_command, write_file }
import ../helpers/maps { row_of_tiles }
import ../helpers/saves { forged_run, sealed }

test "the demo compares the worst operation with the budget" with scenarios {
  scenarios.run(main, autostart: false, () => {
    roomy = run_command("--cells 2000")
    expect roomy.exit_code == 0 and roomy.stdout.contains("within the budget of 12")

    tight = run_command("--cells 2000 --budget 1")
    expect tight.exit_code == 1 and tight.stdout.contains("OVER the budget of 1")

    exact = run_command("--cells 0 --budget 1")
    expect exact.exit_code == 0 and exact.stdout.contains("1 bucket, within the budget of 1")
  })
}

// Returns the numbers on the report's line that has this label.
fn numbers_after(label: Str, report: Str) -> List<Int> {
  line = report.lines().first_where(line => line.starts_with(label)) else panic("no {label}")
  line.replace(",", "").words().filter_map(word => word.to_int())
}

fn drawing(report: Str) -> Str { report.cut_text("D dock").0 }

test "the demo loads the cells that it saved, unless the file is cut short" with scenarios {
  set_time_limit(120s)
  scenarios.run(main, autostart: false, () => {
    saving = run_command("--cells 100000 --save map")
    bytes = read_file_bytes("map") else panic("nothing was saved")
    saved = numbers_after("cells saved:", saving.stdout)
    expect saving.exit_code == 0 and saved[0] >= 100_000 and saved[1] == bytes.size

    loading = run_command("--load map")
    expect loading.exit_code == 0 and numbers_after("cells loaded:", loading.stdout) == [saved[0]]
    expect drawing(loading.stdout) == drawing(saving.stdout)
    expect run_command("--load map --budget 1").exit_code == 1

    write_file("map", bytes[..bytes.size - 1])
    cut = run_command("--load map")
    expect cut.exit_code == 2 and cut.stdout == "" and cut.stderr.contains("cut short")
  })
}

test "a seed always gives the same trip, save and loaded table" with scenarios {
  set_time_limit(120s)
  scenarios.run(main, autostart: false, () => {
    saving = run_command("--cells 100000 --seed 3 --save map").stdout
    expect numbers_after("cells recorded:", saving) == [100_904, 75_465]
    expect numbers_after("cells saved:", saving) == [100_306, 470_919]
    bytes = read_file_bytes("map") else panic("nothing was saved")
    expect bytes.size == 470_919 and bytes.last_items(4) == [0x5c, 0x4a, 0x73, 0x22]

    loading = run_command("--load map --seed 3").stdout
    expect numbers_after("cells loaded:", loading) == [100_306]
    expect numbers_after("buckets:", loading) == [492, 26, 9]
    expect numbers_after("worst operation:", loading) == [5, 12]
  })
}

test "the vacuum makes one decision for each step of its save, and reports them" with scenarios {
  house = House { seed: 1 }
  var vacuum = Vacuum.at_dock(house), steps = 0, bytes = List<u8>()
  while vacuum.map.size < 5000 {
    vacuum.step(house)
    steps += 1
  }

  var save = Save.new(vacuum.map), is_finished = false
  while not is_finished {
    step = save.step(vacuum.map, 256, 4)
    bytes.extend(step.bytes)
    is_finished = step.is_finished
    vacuum.step(house)
    steps += 1
  }

  scenarios.run(main, autostart: false, () => {
    report = run_command("--cells 5000 --save map").stdout
    expect numbers_after("cells recorded:", report) == [vacuum.map.size, steps]
    expect read_file_bytes("map") == bytes
  })
}

test "the demo says why it can't save or load, and draws nothing" with scenarios {
  (command, reason) = each(
    ("--load missing", "no such file"),
    ("--load notes", "isn't a save"),
    ("--cells 9 --save missing/map", "can't save"),
    ("--save notes --load notes", "together"),
  )

  scenarios.run(main, autostart: false, () => {
    write_file("notes", "buy milk")
    refused = run_command(command)
    expect refused.exit_code == 2 and refused.stdout == "" and refused.stderr.contains(reason)
    expect read_file_bytes("notes") == concat(["buy milk"])
  })
}

test "an earlier save stays whole until the new one is complete" with scenarios {
  scenarios.run(main, autostart: false, () => {
    expect run_command("--cells 100 --save map").exit_code == 0
    check_all_or_nothing("--cells 600 --save map", reads: ["--load map --seed 1"])
  })
}

// Undoes SplitMix64's mixing, which the table hashes with.
fn unmixed(mixed: u64) -> u64 {
  var n = (mixed ^ (mixed >> 31) ^ (mixed >> 62)) *% 0x3196_42b2_d24d_8ec3
  n = (n ^ (n >> 27) ^ (n >> 54)) *% 0x96de_1b17_3f11_9089
  n ^ (n >> 30) ^ (n >> 60)
}

// Returns the corners of tiles that would all share one chain in a new table with this seed.
fn colliding_corners(count: Size, seed: u64) -> List<Point> {
  var corners = List<Point>(), hashed: u64 = 0
  while corners.size < count {
    key = unmixed(hashed) ^ seed
    if key & 0xf_0000_000f == 0 {
      corners.push(Point { x: i32.wrap(key), y: i32.wrap(key >> 32) })
    }

    hashed += 1 << 32
  }

  corners
}

// Returns a save with a run of one floor cell for each point.
fn save_with_cells_at(points: [Point]) -> List<u8> {
  sealed(points.flat_map(point => forged_run(point.x, point.y, 1)))
}

// A loaded table has a hash of its own, so even the seed that the points were chosen against is
// safe. This would pass if `--load` had a fixed seed. It's the next test that shows it doesn't.
test "points that pile up in a new table load within the budget, under any seed" with scenarios {
  set_time_limit(120s)
  corners = colliding_corners(each(1000, 100_000), seed: 1)
  var piled = GridTable.new(1)
  for corner in corners.last_items(1000) { piled.put(corner, Cell {}) }
  expect piled.most_touched >= 250

  scenarios.run(main, autostart: false, () => {
    write_file("map", save_with_cells_at(corners))
    loading = run_command("--load map")
    expect numbers_after("cells loaded:", loading.stdout) == [corners.size]
    expect loading.exit_code == 0 and run_command("--load map --seed 1").exit_code == 0

    seeded = run_command("--load map --seed 77")
    expect seeded.exit_code == 0 and run_command("--load map --seed 77").stdout == seeded.stdout
  })
}

fn save_of_a_long_row() -> List<u8> { save_with_cells_at(row_of_tiles(5000)) }

// Points can be chosen against any seed that's fixed, or that follows from the file.
test "with no seed, loads of one file don't all arrange it the same way" with scenarios {
  scenarios.run(main, autostart: false, () => {
    write_file("map", save_of_a_long_row())
    var reports = Set<Text>()
    for _ in 0..8 { reports.add(run_command("--load map").stdout) }
    expect reports.size > 4
  })
}

test "a seed that's given is the loader's" with scenarios {
  seed = each(0, 1, 77, -1)
  var loader = Loader.new(u64.wrap(seed))
  loader.add(save_of_a_long_row())
  survey = loader.finish().survey()

  scenarios.run(main, autostart: false, () => {
    write_file("map", save_of_a_long_row())
    report = run_command("--load map --seed={seed}").stdout
    expect numbers_after("buckets:", report)
      == [2500, survey.overflow_in_use, survey.overflow_spare]
  })
}
