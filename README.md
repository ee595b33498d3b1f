# gridtable

A table from grid coordinates to small cell records, for a robot that can't stop steering while its map is rehashed. It grows by linear hashing: when it's too full, an insertion splits just the next bucket in turn.

Add it to a project with `stet add PATH/TO/THIS/FOLDER robot/gridtable`.

```stet
import robot/gridtable { Cell, GridTable, Point }

fn main() {
  var map = GridTable.new()
  map.put(Point { x: 3, y: -4 }, Cell { surface: :carpet, dirt: 80 })

  if map.get(Point { x: 3, y: -4 }) is some(cell) { Console.print("dirt: {cell.dirt}") }
  if map.most_touched > 12 { Console.print("over the steering budget") }
}
```

A `Point` is any two i32s. A `Cell` has a `surface` (`:floor`, `:carpet`, `:obstacle` or `:drop`), `dirt` (a u8) and `visits` (a u16).

| Call | What it does |
|-|-|
| `GridTable.new(seed = 0)` | Makes an empty table. The seed chooses the hash. |
| `put(point, cell)` | Stores a record, and returns the one that it replaced, if any. |
| `get(point)` | Returns the last record stored there, or none. |
| `most_touched` | The most buckets that any one `get` or `put` has read or written, since the table was made or its count was restarted. A loaded table's includes the stores that loaded it. |
| `restart_most_touched()` | Starts that count afresh, to measure one run by itself. It takes a few nanoseconds at any size, and changes nothing else, so walks and saves carry on. A copy has its own count. |
| `size`, `bucket_count()` | The number of cells, and of buckets apart from overflow. |
| `each(visit)` | Calls `visit(point, cell)` for every cell. It reads the whole table. |
| `survey()` | Counts chains by length, overflow buckets, and the bytes of buckets and cells together, without the unused room in segments. It reads the whole table. |
| `walk()` | Begins a walk, which reads the table a few cells at a time. |

Its limits:
- A cell can be overwritten, but not removed. Its record is these four bytes, and can't be another type.
- A bucket's entry is a tile of 16 by 16 cells. So `bucket_count()` grows with tiles, and `most_touched` leaves out a tile's own memory.
- The table never refuses a cell to stay within a budget. You do the comparing.
- A restart doesn't always go back to 1. A lookup can't raise the count, so it starts at the most that one could touch, which is the table's longest chain. That's 1 if no bucket has overflowed, as in a new table. A full square of five million cells goes from 7 to 3.
- A copy of a table moves its unfinished segments once, which is under 256 KB for each of three.
- Anyone can choose points that are slow under the default seed. Pass a random one if others choose the points, or if you load their maps.

## Walking, saving and loading

```stet
import robot/gridtable { Cell, GridTable, Loader, Point, Save }

fn main() {
  var map = GridTable.new()
  map.put(Point { x: 3, y: -4 }, Cell { surface: :carpet, dirt: 80 })

  var save = Save.new(map), bytes = List<u8>()
  loop {
    step = save.step(map, max_cells: 256, max_buckets: 4)
    bytes.extend(step.bytes)  // Or write them anywhere.
    if step.is_finished { break }
    map.put(Point { x: 3, y: -3 }, Cell {})  // The robot drives on between steps.
  }

  var loader = Loader.new(seed: 7)
  loader.add(bytes)
  Console.print("{loader.finish().size} cells loaded")
}
```

| Call | What it does |
|-|-|
| `walk.step(map, max_cells, max_buckets)` | Returns the next `cells`, each a `point` and its `cell`, with `buckets_read` and `is_finished`. |
| `Save.new(map)` | Begins a save, which is a walk whose steps yield bytes. |
| `save.step(map, max_cells, max_buckets)` | Returns the next `bytes`, with `cell_count`, `buckets_read` and `is_finished`. |
| `Loader.new(seed)` | Begins a load. The seed and the saved tiles together choose the new table's hash. Any seed will do, old or new. |
| `loader.add(piece)` | Takes the next bytes, cut anywhere. It fails at once if the header is wrong. |
| `loader.finish()` | Returns the table, or fails with a `LoadError`: `:not_a_save`, `:unknown_version`, `:cut_short` or `:damaged`. |

- **Which cells come.** One that was there at the start comes exactly once, and one first stored later at most once, with its record at that step. After the step that finishes, steps hand over nothing. A walk is a few words that the table knows nothing of, so run as many as you like, and drop any.
- **Limits.** Both are at least 1. A step may hand over no cells. It goes over `max_buckets` only to read one whole chain, which is never more than `most_touched`.
- **Keeping up.** A map can outrun small limits, and its walk or save may then never finish. **Make both limits at least the number of new cells stored between two steps.** With exactly those limits, a large map grows to about three times its size before the last step. A save of a million cells, with 2,000 new ones after each step, takes 857 steps with both limits at 2,000. At 256 cells and 4 buckets, it was unfinished when the map reached 200 million.
- **Finishing.** Until it finishes, whatever is stored meanwhile, a walk or a save of one table has taken no more steps than the cells it has handed over, plus the table's `bucket_count()` now, plus one. With no stores, that's at most `size + bucket_count() + 1`.
- **Stores just ahead of a walk delay it, under any seed,** even with limits that would otherwise keep up. A tile's cells come in the same order whatever the seed, so nobody needs to know it. With each new cell stored just beyond the one that had come, a walk of 10,000 cells took 140,201 steps of one cell.
- **Another table.** If its seed is different, or it has fewer cells than the original had when the walk began, the step fails with `WrongTable` and changes nothing. A loaded table's hash also depends on its saved tiles, so it may count as having a different seed. Another table with the same seed and at least that many cells may go unnoticed, so give a new map a new seed. Otherwise the walk goes on from where it was, in that table. It keeps its limits and repeats no cell, but you're only sure to get the cells that are in both. Carrying on with a copy that was made since the walk began is safe.
- **Walking into a new table.** Give the new one a seed that the map has never had. Under the same seed, the cells come in an order that piles them into a few chains. For a full square of five million cells, the new table's worst operation was 66 buckets with the same seed, and 7 with another.
- **A loader is safe with any seed,** even the one that the save was made with, however the map grew, and also if it had itself been loaded. Its table needn't arrange its cells as `GridTable.new(seed)` would. The same bytes and seed always give the same table, and a secret seed protects against chosen points.
- **Loading isn't done in steps.** The loader keeps the bytes, and `finish` checks them and builds the whole table. It takes at most about 20 times their length, and under 1 MB more. The checksum is for accidents, and doesn't stop a forgery.

### The format

Numbers are little-endian. This is version 1.

| Part | Bytes | What they are |
|-|-|-|
| Header | 8 | `GRIDSAVE` in ASCII |
| | 1 | The version |
| Each run | 2 | Its count of cells, from 1 to 256 |
| | 4 and 4 | The x and y of its first cell, signed |
| | 4 for each cell | The surface (0 floor, 1 carpet, 2 obstacle, 3 drop), the dirt, and two bytes of visits |
| End | 2 | Zero |
| | 4 | The CRC-32, as in gzip, of all the bytes before it |

A run's cells are in one tile, whose lowest x and y are multiples of 16. Each is one further in x than the last, or after the tile's edge, first in its row at the next y. Runs may come in any order. A save is damaged if a run goes past its tile's last cell, a surface is over 3, a cell is given twice, the checksum is wrong or anything follows it.

So a save takes at most 14 bytes a cell, plus 15. A large full square takes just over 4 at 256 cells a step.

## The demo

A simulated vacuum explores an endless house, and steers by its own map. It draws the rooms around its dock, and compares the table's worst operation with a budget of buckets.

    stet build demo/main.stet -o tmp/vacuum
    tmp/vacuum --cells 5000000 --budget 12 --seed 1

| Cells | Time | Memory | Longest chain | Worst operation | Slowest step |
|-|-|-|-|-|-|
| 5 million | 0.5 s | 47 MB | 3 buckets | 7 buckets | 0.4 ms |
| 150 million | 15 s | 1.2 GB | 4 buckets | 8 buckets | 0.9 ms |

With `--save FILE`, it then drives on while it saves, with one step of 256 cells and 4 buckets for each steering decision. An earlier file is only replaced once the new one is whole. The times include those steps and their writes, but not the final sync, which comes after the last decision. `--load FILE` draws and reports a saved map. It's hashed by `--seed`, or without one by a random seed, so its chains may differ from run to run. Driving defaults to seed 1. If a file can't be read or written, a save is refused or both options are given, it exits with 2.

| Cells | File | Slowest step | Time to load | Memory to load |
|-|-|-|-|-|
| 5 million | 23 MB | 0.9 ms | 0.1 s | 80 MB |
| 150 million | 683 MB | 1.4 ms | 3.7 s | 2.0 GB |

## Speed

The programs in bench/ build the same way. All of these times are from a shared 2 GHz Xeon, and drift by a quarter with its load. "Before" is this package's earlier design, which hashed each cell.

bench/mapping.stet is a robot's run to twenty million cells. At each step it looks up four neighbors, stores the new ones and overwrites its own cell. Every thousand steps a planner looks up a thousand scattered cells. Those wait for memory, take half the time, and are no faster than before.

| The robot picks a heading | Steps | Time | Memory | Before |
|-|-|-|-|-|
| every 8 steps or so | 15 million | 1.8 s | 174 MB | 5.5 s, 478 MB |
| every 64 | 9 million | 1.2 s | 387 MB | 4.0 s, 476 MB |
| at every step | 102 million | 10.5 s | 164 MB | 18.7 s, 519 MB |

bench/main.stet fills a square of five million cells, beside the built-in Map.

| | Put, by rows or shuffled | Get, by rows or shuffled | Slowest put |
|-|-|-|-|
| GridTable | 4 or 67 ns | 8 or 52 ns | 0.4 ms |
| Map | 46 or 91 ns | 18 or 43 ns | 87 ms |

bench/shapes.stet has maps of two million cells that a robot wouldn't make. Before, each took about 105 ns a put, 44 ns a get and 23 bytes a cell. It also fills and reads tiny tables: 5 cells take 0.26 µs, up from 0.19, and 100 take 2.5 µs, down from 3.2.

| | Put | Get | Bytes a cell |
|-|-|-|-|
| One row | 54 ns | 24 ns | 66 |
| Every 8th cell of every 8th row | 62 ns | 34 ns | 24 |
| 1% of a square, at random | 132 ns | 82 ns | 30 |
| Far apart | 134 ns | 50 ns | 34 |

## How it works

- **A tile** is a square of 16 by 16 cells, and has one entry in the table. A lone cell stays in the entry. Up to twelve are listed in a *line* of 64 bytes, and more get a *block* of 1 KB, with four bytes for each cell. While the map is dense, a new tile starts with a block. A full square takes just over 4 bytes a cell, and a map with thirteen cells in every tile takes 82 to 87, by the order that it's filled in.
- **A bucket** is 64 bytes: four entries, a size and a link. The table is too full above two tiles for each bucket. A split moves entries, and never a line or a block.
- **Recent blocks** are remembered in 64 slots, so most of a robot's operations touch no bucket.
- **The hash** scatters tiles at random. Chains are short by probability only. Someone who knows the seed can choose points that make one long, and `most_touched` will show it. Everyone knows the default, so pass a random seed if others choose the points.
- **Overflow buckets** come from a pool. A split builds both halves from its own chain's buckets, and those left over are reused before the pool grows. Lines that tiles outgrow are reused too. Each of those pools can reach 256 GB, and the blocks 4 TB, and past that `put` panics.
- **Chains are counted by their length** whenever one takes another bucket or is split, so a restart knows the longest without reading any.
- **Segments** hold 4,096 buckets or lines each, and are reserved whole but filled one at a time, so growth moves nothing. Blocks come in segments of 64 KB, which are zeroed whole, so even a tiny table takes about 70 KB once it has a block. Only the directories of segments are ever reallocated. If you copy a table, the copy doesn't keep the reserved space, so each of its three unfinished segments of buckets and lines moves once, when it's first added to. That's under 256 KB each, however large the table is.
- **A walk** is a cursor in one fixed order of all points: by their tile's hash with its bits reversed, and then by their place in the tile. Each chain is an unbroken range of that order, and a split only cuts a range in two. A step sorts each chain that it reads.
- **A loaded table's hash** is seeded by a SipHash of its tiles' coordinates, with the loader's seed as the key. A save gets only the new tiles that are ahead of its walk, so under the hash that it was made with, they could pile into a few chains.

`most_touched` counts buckets and not time. It leaves out the one line or block that holds the cell, or both when a tile outgrows its line, and it doesn't show what it takes to get and zero memory.

## What's proved, and what's tested

These are proved for every table and seed, and for calls that return. The main claims are in gridtable.stet, walk.stet and proved.stet.
- **Lookups.** A new table has no cells. After a `put`, `get` returns that record at that point, and what it returned before at every other. `put` returns what `get` would have, and `size` goes up just when that's none. This covers splits, each form of tile and each change of form, and the remembered blocks.
- **Splits.** Each tile is in the chain that its hash leads to, exactly once, and in no other. A split leaves each entry in exactly one half, and uses no overflow bucket but its own chain's. No two tiles share a line or a block, and each overflow bucket is either in one chain or spare.
- **When it splits.** A `put` splits at most one bucket, the next in turn, and does so exactly when the table has too many tiles. Only a tile's first cell adds to that count, so an overwrite never splits.
- **Other chains.** After a `put`, every chain but its own and the one that's split has the same buckets, with the same contents. A proof can't see addresses, so that they aren't moved in memory is only tested.
- **`most_touched`** is at least the length of every chain, and no `get` or `put` searches more buckets than it says. After a `put`, it also covers that call's own chain, the chain that it split and any other bucket that it added or changed, all counted together.
- **A restart** changes nothing in the table but `most_touched`, which becomes exactly the length of the longest chain. It follows no chain, and never allocates or frees memory. That it takes no longer as the map grows is only measured: it has no loop, and took 2 to 3 ns in maps of 100 to 1.6 billion cells. That each step of a walk or a save is the same as with no restarts is only tested.
- **Ending.** No `get`, `put`, restart, step or `loader.finish()` can loop forever. A `get` never allocates.
- **Walks and saves.** As long as you keep to one table, whatever stores and restarts come between the steps, no cell comes twice, and a finished one has every cell that was there at the start. Each cell comes with its record at that step. Beginning one allocates nothing.
- **The number of steps** of a walk or a save of one table is at most the cells handed over, plus `bucket_count()`, plus one. That holds after every step, up to the one that finishes, whatever stores and restarts come between. That it does finish while the map grows is only tested.
- **Another table.** A step is refused exactly when its table has another hash, or fewer cells than the original had at the beginning, whatever tables the earlier steps were given. A refusal leaves the walk or the save as it was.
- **A step's limits.** It hands over at most `max_cells`. It reads as many buckets as it reports, and that's at most `max_buckets`, or else one chain. Unless it finishes, it uses up one of the two.
- **Loading.** If a finished save loads, the table has exactly the cells and records that its steps handed over. That it does load is only tested.
- **Damaged saves.** Bytes never load if their checksum is wrong, or if they give two valid records for one cell. So a save that loads is refused once any one byte is changed. Every other refusal is only tested.
- **A save's size** is at most 14 bytes a cell, plus 15.

The proofs about `most_touched` and a step's limits count the buckets that are searched, listed or changed. They wouldn't see code that read a bucket in some other way, or wrote back what was there.

These are only tested:
- `each` visits every cell once, and `survey` counts correctly. The table is compared with a plain Map after each split of six rounds, on generated steps and paths, on points chosen to collide, and in a built program on a path of twenty million cells. Another reads back five million cells in each form of tile.
- Growth moves nothing. The test watches the heap on each `put` up to 160,000 tiles, and allows only the segments that the table goes on to fill, and 4 KB for their directories and the counts of chains. An overwrite asks for no memory. A copy moves each unfinished segment once.
- A bucket and a line each take 64 bytes of the heap.
- `most_touched` is no higher than it has to be. The test compares every bucket before and after each insertion.
- No line is leaked, and chains stay short for squares, rows and lattices of tiles, and for straight runs of cells at 400 spacings. Points that collide under one seed are scattered by another.
- A walk finishes with a new cell after each step, even one that's just ahead of it, and a step's memory doesn't grow with the table.
- A save keeps up when both limits are the number of new cells between its steps. On dense and sparse strips, with 1 to 2,000 a step, it finishes before the map has gained over three times its cells, plus 3,000.
- A true save loads, under any seed and in any pieces, and the table is within a budget. That includes saves that the map far outgrew, and maps that are saved and loaded four times over under one seed. The same bytes and seed give the same table, and another seed gives another hash. A built program saves and loads four million cells in each form of tile, and a full square takes under 5 bytes a cell.
- A save's header, its end and the order of a run's cells are as the format gives.
- A save is refused, with the right error, if it's cut short or has more bytes, a wrong header or version, a surface over 3 or a run that goes past its tile. The loader's memory is in proportion to its input, and no input crashes it.
- The vacuum's map matches its house and its path. The demo's earlier save survives a kill, a power loss or a failing disk. With no `--seed`, its loads of one file differ, and 100,000 cells that collide under seed 1 load within the budget.

A `get` and a restart are proved never to panic. So is parsing a save, but not building its table. In `put`, steps and all the rest, indexes and sums are checked at run time where the compiler can't prove them safe. So are the limits on the pools, which no test reaches. Stet can't declare an alignment or show an address, so it was checked by hand, on x86-64 Linux, that buckets, lines and blocks start on a cache line.
