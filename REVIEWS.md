# Reviews

## 2027-01-06, at 293ce19

I found no wrong record, lost cell or panic. There's one small bug, in how long a walk takes.

### Bug: a walk can be prolonged without knowing the seed
- **Input.** Store a corridor of 10,000 cells, with x from 0 to 1 and y from 0 to 4,999. Walk it with limits of 1 cell and 1 bucket. After each step, store one new cell: start at the last cell that came, or (0, 0) if none has, and go up in x to the first free point.
- **Right answer.** About 20,000 steps. README.md says that with a new cell after each step of one cell, a walk takes "about twice as many steps as it had cells, unless someone who knows the seed keeps storing them just ahead of it". These stores make no use of the seed.
- **What it did.** It took 140,201 steps under the default seed, and 130,860 to 138,018 under five random ones. Each walk did finish. The owner agreed that someone who knows the seed may delay a walk, but a secret seed doesn't prevent this delay.

### For the owner to decide
README.md or NOTES.md names each of these gaps.
1. **Should a save notice another table with the same seed?** All tables made by `GridTable.new()` share one. I began a save of the square from (0, 0) to (99, 99), took ten steps of 256 cells and 4 buckets, and finished it on a new, empty table, as a robot might after its map is reset. It loaded with no error, and had 2,560 of the 10,000 cells. Finished on another square instead, it loaded as a mix of both maps. Such a file could replace a good save.
2. **May a restart leave the count above 1?** This is the open question in NOTES.md. The ticket says that it starts "as a new table's does". After a restart, the 26 cells (16i, 0) report 2, a full square of five million cells 3, and five million cells that are 16 apart 4. So a long chain from an earlier run shows in today's count, even if today's run never touches it.
3. **Should the demo's `--load` pick a random seed?** It uses 1 unless it's told otherwise. A valid save of 2.8 MB, with 200,000 cells chosen to collide under that seed, took 50 s to load and reported 50,002 buckets. With another `--seed` it took 0.04 s. The package's own default is already settled.

### What I tried
- **From a separate project:** both of README.md's examples, and twelve million stores in 600 tables beside a plain Map, with copies, restarts, walks, saves and loads between them. They covered the grid's edges, dense and sparse maps, and limits of cells from 1 to the largest Int. A twin that was never restarted had the same surveys, and saved the same bytes at every step.
- **At five million cells, dense and sparse:** moving a map to a new table by a walk, by `each` and by a save, under its own seed and three that differ by one bit. The worst operation was 6 to 8, except for a walk under the same seed, which README.md warns of. That gave its 66 for a full square, and 1,026 for cells 16 apart. The square's save also loaded a byte at a time. A store and a restart together took 15 ns, with 100 tiles or five million.
- **Saves written by another program, from the format:** the grid's corners, every shorter beginning, every flipped bit, a save twice over or inside another, a cell given twice, a bad surface and overlong runs. Each was loaded or refused as it should be. Loading large ones took at most 18.6 times their length in memory.
- **The demo:** 1,000 seeds and the extreme ones, `--cells 0`, and saving and loading 150 million cells. Also links, folders, pipes, and three runs saving to one file while others loaded it.
