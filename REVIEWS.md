# Reviews

## 2027-01-06, at 00b6f66
**No bug found.**

### What was tried
All of it ran in a new project that had added the package.
- 40,000 random trees of up to 60 nodes, each with a search and up to eight steps, against a model
  written apart from the project's own. They mixed bars, kept branches, context, limits and `fill_gaps`,
  with counts of 0 and 2^56, and positions that are negative or far too large. All 198,940 answers agreed.
- Nodes that are floats (with NaN), optionals, tuples and borrowed variants. Tests that read files, or
  that always bar, skip or keep. Paging a result of a result, and 50 tasks that page from one result.
- Ten million nodes, flat, in one chain and in many chains, with no context and the largest, and with and
  without `fill_gaps`. Each `filter` and `show_more` took under a second. `from_links` took under a
  second on chains a million deep, also with ids that differ only in their high bits.
- A copy in which `from_links` misses very deep cycles. `stet prove` refuses it.

### For the owner to decide
These could hurt a user, though none breaks a rule. The worst is first.
1. **A step on changed data can show a barred node, with no failure.** Search the roots `tea, Cup, Secret`,
   keeping tea and barring Secret. Sort them to `tea, Secret, Cup`, and open position 1 of the old result on
   the new tree: it shows `Secret opened`. README.md warns of it, and the last ticket settled it.
2. **What's barred can still be reached in two ways** that README.md names. After `from_nested`, printing
   a kept node whole prints its barred children. And an id under both a barred parent and an open one is
   shown under the open one.
3. **Comparing results from `from_nested` compares each node's whole branch.** NOTES.md says to compare
   `rows`, and names no catch. Two searches of a chain that keep its last node took 0.7 s to compare at
   10,000 deep, 14 s at 40,000 and 9 minutes at 200,000, where the search took 23 ms. And two results that
   show the same names and counts are unequal if a barred child's name differs. It isn't counted as a
   bug, since that's what `==` means for the caller's own nodes.
4. **A program that says `must not panic` can't be released if it calls `open`.** With Int nodes,
   `stet release` says that `open` may panic, at selection.stet:94 and two other places. The same program
   is released if it calls just `filter` and `show_more`. No panic was seen, and the package proves that
   there's none, but a user's build doesn't find that proof.
5. **Shared ids multiply in `from_links`.** 49 ids that share at every level made 33 million rows, and each
   two more double that. README.md's advice to count the calls in `children` does stop it.
6. **More matches can appear than were asked for.** With six matching roots, `after: 1` and a limit of 1,
   two are shown, and `show_more(found, 1)` makes it four. README.md's section on limits allows that, but
   its table of calls says "that many more matches". With `fill_gaps`, a limit of 0 can show a match too.
7. **There's no call that opens everything,** and each `open` goes over the whole tree. Opening all of
   36,000 nodes took 4,573 calls and 1.7 s, which grows with the square of the size.

## 2027-01-06, a second review, at cd7ebf8
**No bug found.**

### What was tried
This review looked where the first didn't, mostly from new projects that had added the package.
- A caller built for JavaScript, Wasm and Python, against a new model. Each of 10,000 random sets of links
  went through `from_links`, `to_nested`, `from_nested`, a search and six steps. They had shared ids, cycles,
  and counts and positions past 2^32. So did ten searches of a real tree of 50,084 files and folders.
  All 56,706 answers agreed on each target. A chain 200,000 deep also works in JavaScript and Wasm.
- Other ways to hold a tree: a `json.Tree`, shared `Frozen` children, nodes that can't be copied, a `const`
  tree, a record with a history of results, and ids that are lists, optionals, records or variants.
  A test can search the same tree. Changing the nodes during a search doesn't compile, and nor does
  giving `from_nested` a temporary list of children.
- Trees that are both a million deep and wide, or have a leaf at each level, with Text ids. No call took
  much over a second. Without `fill_gaps`, searches and steps are about as fast as before the ticket.
- Memory. On 4.2 million nodes, each result that's kept costs two bytes a node, as README.md says.
  Neither 300 searches nor 100,000 failed calls leaked.
- In a user's project, `stet prove deps` passes, and so does the user's own claim that the counts add up.
  `from_links`, `from_nested` and `to_nested` can be released under `must not panic`.

### For the owner to decide
These add to the seven above, and none breaks a rule. The worst is first.
1. **Every match can be on show while a kept branch is still hidden.** Search the roots `tea1, tea2, Teas`
   with a limit of 1, keeping the first two and the whole branch of Teas. Open position 1. All three are
   matched, but the children of Teas stay a placeholder with 0 matches. A page that offers "show more" only
   while matches are hidden then looks finished, without that branch. README.md and NOTES.md allow it.
2. **A reader can find just where a barred branch is, and its size.** With the sorted roots
   `Ann, Bob, Secret, Tom, Zoe`, where Secret is barred and has two children, opening all leaves "3 hidden"
   between Bob and Tom. That narrows down its name. README.md warns of the counts and positions. Opening
   that placeholder succeeds and changes nothing, so a loop that opens until none is left never ends.
3. **A result can't be saved or sent, and its rows forget the total.** Its `rows` do go through JSON, inside
   a record of the caller's. But read back by `from_rows`, a search with three matches has a
   `total_matches()` of 0, with no failure, and `open` refuses it. NOTES.md gives that rule. README.md doesn't
   say that a server has to keep the result in memory, or else repeat the search and its steps.
4. **Filtering a result loses its hidden matches without warning.** Filter the search in point 1 again,
   before opening, with the same test and skipping placeholders. It has 1 match and 2 nodes, where there
   were 3 and 5. README.md says to filter the original tree.
5. **A limit doesn't bound the rows.** If the first match keeps a branch of 200,000 more matches, a limit
   of 1 gives 200,001 rows. README.md allows that, but a caller may take the limit for a page size.
