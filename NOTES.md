# Notes

## Rules that must always hold
1. When I look up a cell, I get the last record that I stored there, or nothing if I stored none, at any stage of a round of splits. No split loses a cell or makes two of one.
2. Storing a cell splits at most one bucket, the next in turn, and leaves alone every bucket outside its own chain and the chain that's split. So the map never stops to copy itself, though a copy of a table may move its unfinished segments once.
3. No lookup or insertion has touched more buckets than the table tells me, apart from those before I last restarted its count.
4. Restarting that count takes no longer as the map grows. It changes no cell, and nothing that a walk or a save hands over.
5. A finished walk or save has every cell that the map had when it began exactly once, and no cell twice, whatever was stored or split meanwhile.
6. No step of a walk or a save goes beyond its limits, however large the map is, except that it may always read one whole chain.
7. Until it finishes, whatever is stored meanwhile, a walk or a save of one table has taken no more steps than the cells it has handed over, plus the table's buckets now, plus one.
8. No step of a walk or a save succeeds on a table with fewer cells than the one that it began on had then, even after it has finished.
9. Loading gives me exactly the cells and records that were saved, or an error, and never part of a map. Its chains are short under the seed that the save was made with, as surely as under any other.

## Other rules that a user would notice
- A save's first step yields its header even if it has no cells, and steps after its last yield no bytes.
- A finished walk or save still refuses a table with another hash.
- Every shorter beginning of a save is "cut short", even one of no bytes. A changed byte may give any of the four errors.
- When the demo can't save or load, it prints nothing on standard output.
