# Reviews

## 2027-01-06, at 293ce19

I found no wrong record, lost cell or panic. There's one small bug, in how long a walk takes.

### Bug: a walk can be prolonged without knowing the seed
- **Input.** Store a corridor of 10,000 cells, with x from 0 to 1 and y from 0 to 4,999. Walk it with limits of 1 cell and 1 bucket. After each step, store one new cell: start at the last cell that came, or (0, 0) if none has, and go up in x to the first free point.
- **Right answer.** About 20,000 steps. README.md says that with a new cell after each step of one cell, a walk takes "about twice as many steps as it had cells, unless someone who knows the seed keeps storing them just ahead of it". These stores make no use of the seed.
- **What it did.** It took 140,201 steps under the default seed, and 130,860 to 138,018 under five random ones. Each walk did finish. The owner agreed that someone who knows the seed may delay a walk, but a secret seed doesn't prevent this delay.

### For the owner to decide
README.md or NOTES.md names each of these gaps.
1. **Should a save notice another table with the same seed?** All tables made by `GridTable.new()` share one. I began a save of the square from (0, 0) to (99, 99), took ten steps of 256 cells and 4 buckets, and finished it on a new, empty table, as a robot might after its map is reset. It loaded with no error, and had 2,560 of the 10,000 cells. Finished on another square instead, it loaded as a mix of both maps. Such a file could replace a good save.
2. **May a restart leave the count above 1?** This is the open question in NOTES.md. The ticket says that it starts "as a new table's does". After a restart, the 26 cells (16i, 0) report 2, a full square of five million cells 3, and five million cells that are 16 apart 4. So a long chain from an earlier run shows in today's count, even if today's run never touches it.
3. **Should the demo's `--load` pick a random seed?** It uses 1 unless it's told otherwise. A valid save of 2.8 MB, with 200,000 cells chosen to collide under that seed, took 50 s to load and reported 50,002 buckets. With another `--seed` it took 0.04 s. The package's own default is already settled.

### What I tried
- **From a separate project:** both of README.md's examples, and twelve million stores in 600 tables beside a plain Map, with copies, restarts, walks, saves and loads between them. They covered the grid's edges, dense and sparse maps, and limits of cells from 1 to the largest Int. A twin that was never restarted had the same surveys, and saved the same bytes at every step.
- **At five million cells, dense and sparse:** moving a map to a new table by a walk, by `each` and by a save, under its own seed and three that differ by one bit. The worst operation was 6 to 8, except for a walk under the same seed, which README.md warns of. That gave its 66 for a full square, and 1,026 for cells 16 apart. The square's save also loaded a byte at a time. A store and a restart together took 15 ns, with 100 tiles or five million.
- **Saves written by another program, from the format:** the grid's corners, every shorter beginning, every flipped bit, a save twice over or inside another, a cell given twice, a bad surface and overlong runs. Each was loaded or refused as it should be. Loading large ones took at most 18.6 times their length in memory.
- **The demo:** 1,000 seeds and the extreme ones, `--cells 0`, and saving and loading 150 million cells. Also links, folders, pipes, and three runs saving to one file while others loaded it.

## 2027-01-06, at e6894bc

A second review, of what the first left out. I found no wrong record, lost cell or panic. There's one bug, which puts a loaded map over its steering budget.

### Bug: a save that the map outgrew loads with long chains under its own seed
- **Input.** With the default seed, store the square from (0, 0) to (99, 99). Begin a save, and take 38 steps of 256 cells and 4 buckets, of the 40 that it needs. Put the save aside, and store the square from (0, 0) to (2235, 2235), which is five million cells. Finish the save on the same table, and load it with `Loader.new(0)`.
- **Right answer.** A worst operation of about 7, as in the table that was saved. README.md says "A loader is safe with either" seed, and that a true save loads under any seed "and the table is within a budget". Its tests allow 10 or 12. These stores make no use of the seed, or of what the steps handed over.
- **What it did.** The loaded table of 320,576 cells reported 33 buckets. A restart only brought that down to 14, so the long chains stay. The same bytes under seed 7 reported 6, and 2 after a restart. Made and loaded under seed 1, the table reported 46 and then 40, and under seed 12345, 55 and then 35.
- **It needs no pause.** Store the 1,000 cells (16i, 0), and save with the same limits, storing the row's next 50 after each step. Loaded under seed 0 it reported 16, and under seed 7 it reported 7.

In each case the map grew to many times its size during the save. The demo's own save of five million cells loads with 7.

### For the owner to decide
1. **Must a save finish soon if the robot stores more new cells than a step hands over?** The ticket for saves and README.md cover only one new cell a step, and README.md gives no warning beyond that. The steps multiply quickly, and until the last one nothing can be loaded. I saved a strip from (0, 0) under the default seed, and stored its next column after each step:

   | Cells at the start | Limits of cells and buckets | New cells a step | Steps |
   |-|-|-|-|
   | 100,000 | 1 and 1 | 1 | 174,145 |
   | 300,000 | 1 and 1 | 3 | 1.9 million |
   | 80,000 | 1 and 1 | 8 | 32 million |
   | 16,000 | 1 and 1 | 16 | unfinished after 62 million, at a billion cells |
   | 1,000,000 | 256 and 4 | 1,000 | 48,754 |
   | 1,000,000 | 256 and 4 | 2,000 | unfinished after 499,502, at a billion cells |

   A sparse map gets there below `max_cells`. The 1,000 cells (16i, 0) save in 134 steps of 256 cells and 4 buckets. With the row's next 100 stored after each step, the save was unfinished after nearly a million.

### What I tried
- **Walking into a new table** under each seed from 1 to 99, each seed of one bit and the largest seed, from a full square of five million cells and from a million cells 16 apart. The worst operation was 6 to 8. One seed that I worked out from the hash, 0x8000000200000008, gave 82 and 186, but nobody would pick it by chance.
- **5,000 small tables beside a plain Map,** each saved and loaded under 32 pairs of limits. Before every step I tried a wrong table, and repeated the step on a copy of the save. Each save loaded right, and took at most `size + bucket_count() + 1` steps. `survey`'s counts added up, and `each` stopped at its first failure.
- **Four tasks sharing a table** of a million cells, one saving while three stored and restarted. The loaded save had every old cell.
- **10,000 tiny tables at once.** Each took 5 KB if empty, 9 KB with five cells and 74 KB with a block, which is close to README.md's 70.
- **The demo, stopped in the middle of a save** by SIGINT, SIGTERM, SIGHUP, SIGKILL or a limit on file size. The earlier save stayed whole. A later save kept its mode, and left no temporary file behind. Also `-`, devices and a name of 255 bytes as the file, and a full device as standard output.
