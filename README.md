# gridtable

A table from grid coordinates to small cell records, for a robot that can't stop steering while its map is rehashed. It grows by linear hashing: when it's too full, an insertion splits just the next bucket in turn.

Add it to a project with `stet add PATH/TO/THIS/FOLDER robot/gridtable`.

```stet
import robot/gridtable { Cell, GridTable, Point }

fn main() {
  var map = GridTable.new()
  map.put(Point { x: 3, y: -4 }, Cell { surface: :carpet, dirt: 80 })

  if map.get(Point { x: 3, y: -4 }) is some(cell) { Console.print("dirt: {cell.dirt}") }
  if map.most_touched > 12 { Console.print("over the steering budget") }
}
```

A `Point` is any two i32s. A `Cell` has a `surface` (`:floor`, `:carpet`, `:obstacle` or `:drop`), `dirt` (a u8) and `visits` (a u16).

| Call | What it does |
|-|-|
| `GridTable.new(seed = 0)` | Makes an empty table. The seed chooses the hash. |
| `put(point, cell)` | Stores a record, and returns the one that it replaced, if any. |
| `get(point)` | Returns the last record stored there, or none. |
| `most_touched` | The most buckets that any one `get` or `put` has read or written. |
| `size`, `bucket_count()` | The number of cells, and of buckets apart from overflow. |
| `each(visit)` | Calls `visit(point, cell)` for every cell. It reads the whole table. |
| `survey()` | Counts chains by length, overflow buckets and bytes. It reads the whole table. |

## The demo

A simulated vacuum explores an endless house, and steers by its own map. It draws the rooms around its dock, and compares the table's worst operation with a budget of buckets.

    stet build demo/main.stet -o tmp/vacuum
    tmp/vacuum --cells 5000000 --budget 12 --seed 1

| Cells | Time | Memory | Longest chain | Worst operation | Slowest step |
|-|-|-|-|-|-|
| 5 million | 1.3 s | 119 MB | 4 buckets | 7 buckets | 0.3 ms |
| 150 million | 42 s | 3.6 GB | 4 buckets | 8 buckets | 2.3 ms |

bench/main.stet, which builds the same way, times five million cells. The built-in Map is about twice as fast on average, but its worst pause is a hundred times as long. All of these times are from a 2.1 GHz Xeon.

| | Put, by rows or shuffled | Get, by rows or shuffled | Slowest put |
|-|-|-|-|
| GridTable | 69 or 107 ns | 33 or 46 ns | 0.5 ms |
| Map | 40 or 50 ns | 16 or 33 ns | 50 ms |

## How it works

- **A bucket** is 64 bytes: five keys, five records, and a word for its size and its link. The table is too full above three cells for each bucket.
- **The hash** scatters tiles of 8 by 8 cells, and keeps each tile in 64 neighboring buckets. Chains are short by probability only. Someone who knows the seed can choose points that make one long, and `most_touched` will show it.
- **Overflow buckets** come from a pool. A split builds both halves from its own chain's buckets, and those left over are reused before the pool grows. The pool can reach 32 GB, which takes billions of cells, and past that `put` panics.
- **Segments** hold 4,096 buckets each, and are reserved whole but filled a bucket at a time, so growth moves no bucket. Only their directory, at 24 bytes a segment, is ever reallocated. If you copy a table, the copy doesn't keep the reserved space, so its two unfinished segments may move as they fill.

`most_touched` counts buckets and not time, so it doesn't show what the allocator or the operating system takes to supply memory.

## What's proved, and what's tested

These are proved, for calls that return:
- A `put` splits at most one bucket, the next in turn, and does so exactly when the table is too full.
- At every stage of a round, a hash leads to a bucket that exists. A split changes where it leads only for the hashes that are picked to leave the split bucket, and those then lead to the new one.
- No two points share a key. Within one bucket, a search finds a key exactly when it's there, and adding an entry or changing the link leaves the other entries alone.
- A `get` never allocates.

These are only tested:
- A lookup returns the last record stored, and no split loses or duplicates an entry. The table is compared with a plain Map after each split of six rounds, on generated steps and on points chosen to collide. A built program also reads back five million cells.
- `most_touched` is exact, and a `put` leaves other chains alone. The test compares every bucket before and after each insertion.
- No overflow bucket is leaked, and chains stay short for squares, lines and lattices.
- The vacuum's map matches its house and its path.

Indexes and sums are checked at run time where the compiler can't prove them safe. Stet has no way to declare a layout, so it was checked by hand, on x86-64 Linux, that a bucket takes 64 bytes and starts on a cache line.
