# Where proofs go

- **A claim** is on the function or the type that it's about. The spec functions that it names are in the same file, unless they make up a model or only a private helper's claims name them.
- **A rule that spans many calls** is on a function in ../proved.stet that makes those calls, with its own spec functions and lemma. That file has to be at the top, since it only covers the modules in its own folder and below.
- **Everything else that exists only for proofs is here,** in one of the three kinds below.

| Kind | Files | What they hold |
|-|-|-|
| Lemmas | grid, gridtable, order, walk | The lemmas for the file of the same name, and the spec functions that only its proofs use. Each is a `part` of that file's module. |
| | progress | The lemmas behind the bound on a walk's steps. |
| | storage | The lemmas for the files in ../storage/, which can't have a `part` outside their own folder. |
| Models | hashing | Linear hashing's rule, as a textbook has it. |
| | index | The table as a plain map from keys to tiles. |
| | save_format | What a save's bytes mean. |
| | touched | Which buckets a change has touched. |
| Saved searches | found/ | Files that `stet prove` writes and removes. Commit them. |

A model says in a slow, plain way what some code should do, and its file has its lemmas too. Never merge one with that code, or give it the code's own formulas, since one slip would then change both.
