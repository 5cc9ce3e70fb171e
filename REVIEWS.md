# Reviews

## 2027-01-06, at 00b6f66
**No bug found.**

### What was tried
All of it ran in a new project that had added the package.
- 40,000 random trees of up to 60 nodes, each with a search and up to eight steps, against a model
  written apart from the project's own. They mixed bars, kept branches, context, limits and `fill_gaps`,
  with counts of 0 and 2^56, and positions that are negative or far too large. All 198,940 answers agreed.
- Nodes that are floats (with NaN), optionals, tuples and borrowed variants. Tests that read files, or
  that always bar, skip or keep. Paging a result of a result, and 50 tasks that page from one result.
- Ten million nodes, flat, in one chain and in many chains, with no context and the largest, and with and
  without `fill_gaps`. Each `filter` and `show_more` took under a second. `from_links` took under a
  second on chains a million deep, also with ids that differ only in their high bits.
- A copy in which `from_links` misses very deep cycles. `stet prove` refuses it.

### For the owner to decide
These could hurt a user, though none breaks a rule. The worst is first.
1. **A step on changed data can show a barred node, with no failure.** Search the roots `tea, Cup, Secret`,
   keeping tea and barring Secret. Sort them to `tea, Secret, Cup`, and open position 1 of the old result on
   the new tree: it shows `Secret opened`. README.md warns of it, and the last ticket settled it.
2. **What's barred can still be reached in two ways** that README.md names. After `from_nested`, printing
   a kept node whole prints its barred children. And an id under both a barred parent and an open one is
   shown under the open one.
3. **Comparing results from `from_nested` compares each node's whole branch.** NOTES.md says to compare
   `rows`, and names no catch. Two searches of a chain that keep its last node took 0.7 s to compare at
   10,000 deep, 14 s at 40,000 and 9 minutes at 200,000, where the search took 23 ms. And two results that
   show the same names and counts are unequal if a barred child's name differs. It isn't counted as a
   bug, since that's what `==` means for the caller's own nodes.
4. **A program that says `must not panic` can't be released if it calls `open`.** With Int nodes,
   `stet release` says that `open` may panic, at selection.stet:94 and two other places. The same program
   is released if it calls just `filter` and `show_more`. No panic was seen, and the package proves that
   there's none, but a user's build doesn't find that proof.
5. **Shared ids multiply in `from_links`.** 49 ids that share at every level made 33 million rows, and each
   two more double that. README.md's advice to count the calls in `children` does stop it.
6. **More matches can appear than were asked for.** With six matching roots, `after: 1` and a limit of 1,
   two are shown, and `show_more(found, 1)` makes it four. README.md's section on limits allows that, but
   its table of calls says "that many more matches". With `fill_gaps`, a limit of 0 can show a match too.
7. **There's no call that opens everything,** and each `open` goes over the whole tree. Opening all of
   36,000 nodes took 4,573 calls and 1.7 s, which grows with the square of the size.
