# gridtable

A table from grid coordinates to small cell records, for a robot that can't stop steering while its map is rehashed. It grows by linear hashing: when it's too full, an insertion splits just the next bucket in turn.

Add it to a project with `stet add PATH/TO/THIS/FOLDER robot/gridtable`.

```stet
import robot/gridtable { Cell, GridTable, Point }

fn main() {
  var map = GridTable.new()
  map.put(Point { x: 3, y: -4 }, Cell { surface: :carpet, dirt: 80 })

  if map.get(Point { x: 3, y: -4 }) is some(cell) { Console.print("dirt: {cell.dirt}") }
  if map.most_touched > 12 { Console.print("over the steering budget") }
}
```

A `Point` is any two i32s. A `Cell` has a `surface` (`:floor`, `:carpet`, `:obstacle` or `:drop`), `dirt` (a u8) and `visits` (a u16).

| Call | What it does |
|-|-|
| `GridTable.new(seed = 0)` | Makes an empty table. The seed chooses the hash. |
| `put(point, cell)` | Stores a record, and returns the one that it replaced, if any. |
| `get(point)` | Returns the last record stored there, or none. |
| `most_touched` | The most buckets that any one `get` or `put` has read or written. |
| `size`, `bucket_count()` | The number of cells, and of buckets apart from overflow. |
| `each(visit)` | Calls `visit(point, cell)` for every cell. It reads the whole table. |
| `survey()` | Counts chains by length, overflow buckets, and the bytes of buckets and cells together, without the unused room in segments. It reads the whole table. |

## The demo

A simulated vacuum explores an endless house, and steers by its own map. It draws the rooms around its dock, and compares the table's worst operation with a budget of buckets.

    stet build demo/main.stet -o tmp/vacuum
    tmp/vacuum --cells 5000000 --budget 12 --seed 1

| Cells | Time | Memory | Longest chain | Worst operation | Slowest step |
|-|-|-|-|-|-|
| 5 million | 0.5 s | 47 MB | 3 buckets | 7 buckets | 0.4 ms |
| 150 million | 15 s | 1.2 GB | 4 buckets | 8 buckets | 0.9 ms |

## Speed

The programs in bench/ build the same way. All of these times are from a shared 2 GHz Xeon, and drift by a quarter with its load. "Before" is this package's earlier design, which hashed each cell.

bench/mapping.stet is a robot's run to twenty million cells. At each step it looks up four neighbors, stores the new ones and overwrites its own cell. Every thousand steps a planner looks up a thousand scattered cells. Those wait for memory, take half the time, and are no faster than before.

| The robot picks a heading | Steps | Time | Memory | Before |
|-|-|-|-|-|
| every 8 steps or so | 15 million | 1.8 s | 174 MB | 5.5 s, 478 MB |
| every 64 | 9 million | 1.2 s | 387 MB | 4.0 s, 476 MB |
| at every step | 102 million | 10.5 s | 164 MB | 18.7 s, 519 MB |

bench/main.stet fills a square of five million cells, beside the built-in Map.

| | Put, by rows or shuffled | Get, by rows or shuffled | Slowest put |
|-|-|-|-|
| GridTable | 4 or 67 ns | 8 or 52 ns | 0.4 ms |
| Map | 46 or 91 ns | 18 or 43 ns | 87 ms |

bench/shapes.stet has maps of two million cells that a robot wouldn't make. Before, each took about 105 ns a put, 44 ns a get and 23 bytes a cell. It also fills and reads tiny tables: 5 cells take 0.26 µs, up from 0.19, and 100 take 2.5 µs, down from 3.2.

| | Put | Get | Bytes a cell |
|-|-|-|-|
| One row | 54 ns | 24 ns | 66 |
| Every 8th cell of every 8th row | 62 ns | 34 ns | 24 |
| 1% of a square, at random | 132 ns | 82 ns | 30 |
| Far apart | 134 ns | 50 ns | 34 |

## How it works

- **A tile** is a square of 16 by 16 cells, and has one entry in the table. A lone cell stays in the entry. Up to twelve are listed in a *line* of 64 bytes, and more get a *block* of 1 KB, with four bytes for each cell. While the map is dense, a new tile starts with a block. A full square takes just over 4 bytes a cell, and a map with thirteen cells in every tile takes 82 to 87, by the order that it's filled in.
- **A bucket** is 64 bytes: four entries, a size and a link. The table is too full above two tiles for each bucket. A split moves entries, and never a line or a block.
- **Recent blocks** are remembered in 64 slots, so most of a robot's operations touch no bucket.
- **The hash** scatters tiles at random. Chains are short by probability only. Someone who knows the seed can choose points that make one long, and `most_touched` will show it. Everyone knows the default, so pass a random seed if others choose the points.
- **Overflow buckets** come from a pool. A split builds both halves from its own chain's buckets, and those left over are reused before the pool grows. Lines that tiles outgrow are reused too. Each of those pools can reach 256 GB, and the blocks 4 TB, and past that `put` panics.
- **Segments** hold 4,096 buckets or lines each, and are reserved whole but filled one at a time, so growth moves nothing. Blocks come in segments of 64 KB, which are zeroed whole, so even a tiny table takes about 70 KB once it has a block. Only the directories of segments are ever reallocated. If you copy a table, the copy doesn't keep the reserved space, so each of its three unfinished segments of buckets and lines moves once, when it's first added to. That's under 256 KB each, however large the table is.

`most_touched` counts buckets and not time. It leaves out the one line or block that holds the cell, or both when a tile outgrows its line, and it doesn't show what it takes to get and zero memory.

## What's proved, and what's tested

These are proved for every table and seed, and for calls that return. The main claims are in gridtable.stet.
- **Lookups.** A new table has no cells. After a `put`, `get` returns that record at that point, and what it returned before at every other. `put` returns what `get` would have, and `size` goes up just when that's none. This covers splits, each form of tile and each change of form, and the remembered blocks.
- **Splits.** Each tile is in the chain that its hash leads to, exactly once, and in no other. A split leaves each entry in exactly one half, and uses no overflow bucket but its own chain's. No two tiles share a line or a block, and each overflow bucket is either in one chain or spare.
- **When it splits.** A `put` splits at most one bucket, the next in turn, and does so exactly when the table has too many tiles. Only a tile's first cell adds to that count, so an overwrite never splits.
- **Other chains.** After a `put`, every chain but its own and the one that's split has the same buckets, with the same contents. A proof can't see addresses, so that they aren't moved in memory is only tested.
- **`most_touched`** is at least the length of every chain, and no call searches more buckets than that. After a `put`, it's at least the total of the buckets in its own chain, those in the chain that's split, and any others that are new or different. The proof wouldn't see code that read some other bucket without searching it, or wrote back what was there.
- **Ending.** A `get` never allocates or panics, and neither it nor a `put` can loop forever.

These are only tested:
- `each` visits every cell once, and `survey` counts correctly. The table is compared with a plain Map after each split of six rounds, on generated steps and paths, on points chosen to collide, and in a built program on a path of twenty million cells. Another reads back five million cells in each form of tile.
- Growth moves nothing. The test watches the heap on each `put` up to 160,000 tiles, and allows only the segments that the table goes on to fill, and their directories. An overwrite asks for no memory. A copy moves each unfinished segment once.
- A bucket and a line each take 64 bytes of the heap.
- `most_touched` is no higher than it has to be. The test compares every bucket before and after each insertion.
- No line is leaked, and chains stay short for squares, rows and lattices of tiles, and for straight runs of cells at 400 spacings. Points that collide under one seed are scattered by another.
- The vacuum's map matches its house and its path.

Only `get` is proved never to panic. Elsewhere, indexes and sums are checked at run time where the compiler can't prove them safe. So are the limits on the pools, which no test reaches. Stet can't declare an alignment or show an address, so it was checked by hand, on x86-64 Linux, that buckets, lines and blocks start on a cache line.
