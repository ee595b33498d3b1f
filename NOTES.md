# Notes

## Open questions about the spec
- **Does rule 4 cover a copy of a table?** The spec doesn't speak of copies. A copy loses the room that its unfinished segments had reserved, so each of those three moves once, when it's first added to. That's under 256 KB each, at any size of table. Avoiding it would mean forbidding copies, or filling each segment when it's made.
- **Must a bucket hold the records themselves?** The spec asks for linear hashing, with buckets of one cache line, overflow chains and fixed segments, and doesn't say what an entry is. Here it's a tile of 16 by 16 cells, whose records are kept outside the bucket once there are two. So `bucket_count()` grows with tiles, `most_touched` doesn't count a tile's own memory, and `survey().bucket_bytes` does.
- **What is in a cell record?** The spec only says that it's small. Here it's four bytes: a surface, a level of dirt and a count of visits. The table packs those into one word, with a bit to say that it's in use, so it isn't generic in its record.
- **Is the steering budget enforced?** The spec says that the table reports its worst operation "for comparison". So the table never refuses a cell to stay within a budget, and the caller does the comparing.
- **Can others choose the points?** The spec has only the robot choose them, so the default seed is 0 and runs repeat. Points chosen to collide under a known seed are stored correctly, but slowly: 30,000 took a second, and one `put` touched 7,502 buckets. If maps come from outside, `new` should require a seed, and the hash should be one that's made to keep it secret.
- **Can a cell be removed?** The spec speaks only of growth, so it can't. It can be overwritten.

## Rules that must always hold
1. When I look up a cell, I get the last record that I stored there, or nothing if I stored none, at any stage of a round of splits.
2. A split never loses one of my cells, and never makes two of one.
3. Storing a cell splits at most one bucket, and that's the next one in turn.
4. The map never stops to copy itself: storing a cell leaves alone every bucket outside its own chain and the chain that's split.
5. No lookup or insertion has touched more buckets than the table tells me.

## Other rules that a user would notice
- Every pair of 32-bit signed coordinates is a valid point. None is reserved to mean "empty".
- Overwriting a cell never splits a bucket, and nor does adding one to a tile that has others.
