# gridtable

This package gives a robot a map from grid coordinates to small cell records. A robot can't stop steering while its map is rehashed, so this table grows by linear hashing, a little with each insertion. It reports its worst operation, for you to compare with a steering budget, and it can be read or saved in small steps while the robot drives on.

Three words are used throughout:
- A **tile** is a square of 16 by 16 cells. The table hashes tiles, and has one entry for each tile that has any cells.
- A **bucket** is one cache line, and holds up to four entries. When the table has more than two tiles for each bucket, an insertion splits just the next bucket in turn.
- A **chain** is a bucket together with any overflow buckets that it has spilled into. A lookup reads at most one chain.

## Storing and looking up cells

Add the package to your project with `stet add PATH/TO/THIS/FOLDER robot/gridtable`. Then put this in src/main.stet, and run it with `stet run`.

```stet
import robot/gridtable { Cell, GridTable, Point }

fn main() {
  var map = GridTable.new()
  for y in 0..1000 {
    for x in 0..1000 { map.put(Point { x: i32(x), y: i32(y) }, Cell { surface: :floor }) }
  }

  map.put(Point { x: 3, y: -4 }, Cell { surface: :carpet, dirt: 80 })
  if map.get(Point { x: 3, y: -4 }) is some(cell) { Console.print("dirt: {cell.dirt}") }
  Console.print("{map.size} cells, and at most {map.most_touched} buckets in one operation")
}
```

It prints:

```text
dirt: 80
1000001 cells, and at most 7 buckets in one operation
```

A `Point` is any two i32s. A `Cell` has a `surface` (`:floor`, `:carpet`, `:obstacle` or `:drop`), `dirt` (a u8) and `visits` (a u16).

| Call | What it does |
|-|-|
| `GridTable.new(seed = 0)` | Makes an empty table. See [Choosing a seed](#choosing-a-seed). |
| `put(point, cell)` | Stores a record, and returns the one that it replaced, if any. |
| `get(point)` | Returns the last record stored there, or none. |
| `most_touched` | Is the most buckets that any one `get` or `put` has read or written. A loaded table's includes the stores that loaded it. |
| `restart_most_touched()` | Starts that count afresh, to measure one run by itself. It takes a few nanoseconds at any size, and changes nothing else. A copy of a table has its own count. |
| `size`, `bucket_count()` | Give the number of cells, and of buckets apart from overflow. |
| `each(visit)` | Calls `visit(point, cell)` for every cell. It reads the whole table. |
| `survey()` | Counts chains by length, overflow buckets, and the bytes that buckets and cells fill, without the room that's only reserved. It reads the whole table. |

The table has these limits:
- A cell can be overwritten, but not removed, and its record can't be another type.
- Chains are short by probability only, and the table never refuses a cell to stay within a budget. You do the comparing.
- `most_touched` counts buckets and not time. It leaves out the memory that holds a tile's cells, and what it takes to get and zero memory.
- A restart doesn't always take the count back to 1. A lookup can't raise it, so it starts at the length of the longest chain.
- Growth moves no bucket, except in a copy of a table, which moves up to three pieces of under 256 KB, once each.
- A full square takes just over 4 bytes a cell, and a map with thirteen cells in every tile takes up to 87. Even a tiny table takes about 70 KB once a tile has thirteen cells.
- `put` panics past 256 GB of overflow buckets, 256 GB of sparse tiles or 4 TB of dense ones.

## Walking, saving and loading

A **walk** hands over the table's cells a few at a time, and you can store more between its steps. A **save** is a walk whose steps yield bytes.

```stet
import robot/gridtable { Cell, GridTable, Loader, Point, Save }

fn main() {
  var map = GridTable.new()
  for x in 0..1000 { map.put(Point { x: i32(x), y: 0 }, Cell { dirt: 80 }) }

  var save = Save.new(map), bytes = List<u8>()
  loop {
    step = save.step(map, max_cells: 256, max_buckets: 4)
    bytes.extend(step.bytes)  // Or write them anywhere.
    if step.is_finished { break }
    map.put(Point { x: 0, y: 0 }, Cell { dirt: 0 })  // The robot cleans on between steps.
  }

  var loader = Loader.new(seed: 7)
  loader.add(bytes)
  Console.print("{loader.finish().size} cells loaded from {bytes.size} bytes")
}
```

It prints `1000 cells loaded from 4645 bytes`.

| Call | What it does |
|-|-|
| `map.walk()`, `Save.new(map)` | Begin a walk or a save. The table knows nothing of them, so run as many as you like, and drop any. |
| `walk.step(map, max_cells, max_buckets)` | Returns the next `cells`, each a `point` and its `cell`, with `buckets_read` and `is_finished`. |
| `save.step(map, max_cells, max_buckets)` | Returns the next `bytes`, with `cell_count`, `buckets_read` and `is_finished`. |
| `Loader.new(seed)` | Begins a load. |
| `loader.add(piece)` | Takes the next bytes, cut anywhere. It fails at once if the header is wrong. |
| `loader.finish()` | Returns the table, or fails with a `LoadError`: `:not_a_save`, `:unknown_version`, `:cut_short` or `:damaged`. |

What follows is true of walks and saves alike.
- **Each cell that was there at the start comes exactly once,** and one first stored later comes at most once. Each has its record as it was at that step. After the step that finishes, steps hand over nothing.
- **A step keeps its limits,** which are both at least 1. It may hand over no cells. It goes over `max_buckets` only to read one whole chain, which is never more than `most_touched`.
- **Until it finishes, a walk has taken no more steps** than the cells it has handed over, plus the table's `bucket_count()` now, plus one. With no stores, that's at most `size + bucket_count() + 1`.
- **A map can outrun small limits, and its walk may then never finish.** Make both limits at least the number of new cells stored between two steps. With exactly those limits, a large map grows to about three times its size before the last step.
- **Cells stored just ahead of a walk delay it,** even with limits that would otherwise keep up. A tile's cells always come row by row, so no choice of hash prevents that.
- **A step on the wrong table fails with `WrongTable`,** and changes nothing. That's a table with another hash, or with fewer cells than the original had when the walk began. Any other table goes unnoticed, and the walk goes on in it, keeping its limits and repeating no cell, but you're only sure to get the cells that are in both. Carrying on with a copy that was made since the walk began is safe.

Loading isn't done in steps. The loader keeps the bytes, and `finish` checks them and builds the whole table. That takes at most about 20 times their length in memory, and under 1 MB more. The checksum is for accidents, and doesn't stop a forgery.

## Choosing a seed

A seed chooses a table's hash. That decides which tiles share a chain and the order in which a walk meets them, and never what a lookup finds. The default is fine for a single map of your own points.
- **If others choose the points, or you load their maps, pass a random seed and keep it secret.** Anyone who knows the seed, as everyone does the default, can choose points that make a chain long, though `most_touched` will show it.
- **Give each new map a new seed.** New tables with the same seed have the same hash, so a step may not notice that it was given the wrong one.
- **If you walk one table's cells into a new one, use a seed that the map has never had.** Under the same seed, the cells come in an order that piles them into a few chains.
- **A loader is safe with the seed that the save was made with,** however the map grew. A loaded table's hash comes from the seed and the saved tiles together, so the same bytes and seed always give the same table. That needn't be the hash of `GridTable.new(seed)`, so don't expect a walk to go on in a table that was loaded from its own.

## The format of a save

Numbers are little-endian. This is version 1.

| Part | Bytes | What they are |
|-|-|-|
| Header | 8 | `GRIDSAVE` in ASCII |
| | 1 | The version |
| Each run | 2 | Its count of cells, from 1 to 256 |
| | 4 and 4 | The x and y of its first cell, signed |
| | 4 for each cell | The surface (0 floor, 1 carpet, 2 obstacle, 3 drop), the dirt, and two bytes of visits |
| End | 2 | Zero |
| | 4 | The CRC-32, as in gzip, of all the bytes before it |

A run's cells are in one tile, whose lowest x and y are multiples of 16. Each is one further in x than the last, or after the tile's edge, first in its row at the next y. Runs may come in any order. A save is damaged if a run goes past its tile's last cell, a surface is over 3, a cell is given twice, the checksum is wrong or anything follows it.

So a save takes at most 14 bytes a cell, plus 15. A large full square takes just over 4 at 256 cells a step.

## The demo

A simulated vacuum explores an endless house, and steers by its own map. It draws the rooms around its dock, and exits with 1 if the table's worst operation was over a budget of buckets.

    stet build demo/main.stet -o tmp/vacuum
    tmp/vacuum --cells 5000000 --budget 12

With `--save FILE`, it then drives on while it saves, with one step of 256 cells and 4 buckets for each steering decision. An earlier file is only replaced once the new one is whole. `--load FILE` draws and reports a saved map. `--seed` defaults to 1 for driving, and to a random number for loading, so a loaded map's chains may differ from run to run. The demo exits with 2 if a file can't be read or written, if a save is refused, or if it's given both `--save` and `--load`.

| Cells | Time | Memory | Worst operation | Slowest step | Slowest while saving | File | Loading it |
|-|-|-|-|-|-|-|-|
| 5 million | 0.5 s | 47 MB | 7 buckets | 0.4 ms | 0.9 ms | 23 MB | 0.1 s, 80 MB |
| 150 million | 15 s | 1.2 GB | 8 buckets | 0.9 ms | 1.4 ms | 683 MB | 3.7 s, 2.0 GB |

A step's time includes its write, but not the file's final sync, which comes after the last decision.

## Speed

The programs in bench/ build as the demo does. All the times on this page are from a shared 2 GHz Xeon, and drift by a quarter with its load.

| The map | Put | Get | Bytes a cell |
|-|-|-|-|
| A full square of five million cells, by rows | 4 ns | 8 ns | 4 |
| The same square, shuffled | 67 ns | 52 ns | 4 |
| One row of two million cells | 54 ns | 24 ns | 66 |
| Two million cells, far apart | 134 ns | 50 ns | 34 |

The slowest `put` in that square takes 0.4 ms, where the built-in Map's takes 87 ms. bench/mapping.stet times a whole robot's run to twenty million cells, with a planner's lookups, which takes 1.8 s and 174 MB.

## What's proved, and what's tested

These are proved for every table and hash, and for calls that return.
- **A lookup finds the last record stored.** A new table has no cells. After a `put`, `get` returns that record at that point, and what it returned before at every other. `put` returns what `get` would have, and `size` goes up just when that's none.
- **No split loses or doubles a tile.** Each is in the chain that its hash leads to, exactly once, and in no other. No two tiles share memory, and each overflow bucket is either in one chain or spare.
- **A `put` splits at most one bucket,** the next in turn, and does so exactly when the table has too many tiles. Only a tile's first cell adds to that count, so an overwrite never splits. Every chain but its own and the one that's split keeps the same buckets, with the same contents.
- **`most_touched` is never too low.** It's at least the length of every chain, and no `get` or `put` searches more buckets than it says. After a `put`, it also covers that call's own chain, the chain that it split and any other bucket that it added or changed, all counted together.
- **A restart changes only `most_touched`,** which becomes exactly the length of the longest chain. It follows no chain, and never allocates or frees memory.
- **A walk or a save of one table gives no cell twice,** and a finished one has every cell that was there at the start, whatever stores and restarts come between its steps. Each cell comes with its record at that step. The bound on steps that's given above holds up to the step that finishes.
- **A step keeps its limits.** It hands over at most `max_cells`. It reads as many buckets as it reports, and that's at most `max_buckets`, or else one chain. Unless it finishes, it uses up one of the two.
- **A step is refused exactly when its table is wrong,** as described above, whatever tables the earlier steps were given. A refusal leaves the walk or the save as it was.
- **If a finished save loads, the table has exactly the cells and records that were saved.** A save takes at most 14 bytes a cell, plus 15.
- **Bytes never load if their checksum is wrong,** or if they give two valid records for one cell. So a save that loads is refused once any one byte is changed.
- **No `get`, `put`, restart, step or `loader.finish()` can loop forever.** A `get` never allocates, and nor does beginning a walk or a save. A `get`, a restart and the parsing of a save never panic.

The proofs about buckets count those that are searched, listed or changed. They wouldn't see code that read one in some other way, or wrote back what was there. Outside the calls that never panic, indexes and sums are checked at run time where the compiler can't prove them safe. So are the limits at which `put` panics, which no test reaches.

These are only tested, some of them on up to twenty million cells:
- `each` visits every cell once, `survey` counts correctly, and `most_touched` is no higher than it has to be.
- Chains stay short for regular shapes and in loaded tables, and points that collide under one seed are scattered by another.
- Growth moves nothing in memory and leaks none, an overwrite asks for none, and a bucket takes 64 bytes. A step's memory doesn't grow with the table, and a loader's is in proportion to its input.
- A walk or a save finishes while the map grows, if its limits keep up, and its steps are the same with restarts as without.
- A save's header, its end and the order of its cells are as the format gives. A true save does load, in any pieces, and the same bytes and seed give the same table.
- A save is refused, with the right error, if it's cut short or has more bytes, a wrong header or version, a surface over 3 or a run that goes past its tile. No input crashes the loader.
- The vacuum's map matches its house and its path, and the demo's earlier save survives a kill, a power loss or a failing disk.

Two things were only checked by hand. A restart took 2 to 3 ns in maps of 100 to 1.6 billion cells, and on x86-64 Linux, buckets and tiles' cells start on a cache line.

## Working on the package

Start at gridtable.stet, which has the table and says how it works. `stet prove --thorough` checks the proofs, and proofs/README.md says where they are. `stet test --thorough --scripts` runs the tests. NOTES.md has the rules that a change must keep.
