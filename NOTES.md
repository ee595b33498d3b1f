# Notes

## Open questions about the spec
None.

## Rules that must always hold
1. When I look up a cell, I get the last record that I stored there, or nothing if I stored none, at any stage of a round of splits.
2. A split never loses one of my cells, and never makes two of one.
3. Storing a cell splits at most one bucket, and that's the next one in turn.
4. The map never stops to copy itself: storing a cell leaves alone every bucket outside its own chain and the chain that's split. A copy of a table may move its unfinished segments once.
5. No lookup or insertion has touched more buckets than the table tells me, apart from those before I last restarted its count.
6. A finished walk or save has every cell that the map had when it began exactly once, and no cell twice, whatever was stored or split meanwhile.
7. Loading gives me exactly the cells and records that were saved, or an error, and never part of a map.
8. No step of a walk or a save goes beyond its limits, however large the map is, except that it may always read one whole chain.
9. Restarting the count changes no cell, and nothing that a walk or a save hands over.
10. A restart takes no longer as the map grows.
11. No step of a walk or a save succeeds on a table with fewer cells than the one that it began on had then.
12. A save loads with short chains under the seed that it was made with, as surely as under any other.
13. Until it finishes, whatever is stored meanwhile, a walk or a save of one table has taken no more steps than the cells it has handed over, plus the table's buckets now, plus one.

## Other rules that a user would notice
- Every pair of 32-bit signed coordinates is a valid point. None is reserved to mean "empty".
- Overwriting a cell never splits a bucket, and nor does adding one to a tile that has others.
- A save's first step yields its header even if it has no cells, and steps after its last yield no bytes.
- A wrong table is refused even after the walk or the save has finished.
- Every shorter beginning of a save is "cut short", even one of no bytes. A changed byte may give any of the four errors.
- When the demo can't save or load, it prints nothing on standard output.
