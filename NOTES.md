# Notes

## Open questions
None.

## Rules that must always hold
1. Every match within the limit is shown, and every node that's shown has all of its ancestors. A node
   in a barred branch is never a match.
2. Nodes stay under the same parents, and siblings stay in their original order.
3. Nothing in a barred branch appears, even as context, inside a branch that's kept whole, by opening,
   or as a filler.
4. The nodes shown plus the counts in the placeholders equal the size of the original tree.
5. Each run of hidden siblings becomes exactly one placeholder, in the place where the run was.
6. Each node's mark says truly why it's there, and no node is shown without a reason.
7. Making a tree from the caller's nodes, and nesting it again, keeps every node under its own parent
   and in its order. So the rules above hold of the caller's own tree.
8. Links are refused exactly if a cycle can be reached from a root.
9. No match is lost. The nodes marked as matched plus the matches counted in placeholders equal the
   total, which neither the limit nor any later step changes.
10. Opening and showing more never hide a node that was shown, never call the test, and leave the
    earlier result as it was. All of these rules hold after any series of them.
11. Without `fill_gaps`, no gap is filled, by the search or by any later step.
12. A search has as many rows with `fill_gaps` as without, and differs only in rows that were
    placeholders for one node.
13. A program that says `must not panic` can be released when it searches, opens and shows more.

## Other rules
- A node that's shown as a sibling doesn't bring its children. They become a placeholder under it.
- A tree with no match becomes one placeholder, unless that's a gap to fill, and an empty tree stays empty.
- A node that the test keeps inside a kept branch is a match like any other, with its own context.
- Placeholders and positions count barred nodes, so a reader can learn that something is there, and
  how large it is.
- A kept node is the caller's own value, and still holds any barred children. No row is barred.
- Each place where an id is listed is a node of its own, so an id under a barred parent is still shown
  under its other parents.
- The walks in `from_nested` and `from_links` have no limit on rows.
- When a result is filtered, it's the original tree, so each of its placeholders counts as one node.
- A match's neighbors are its siblings before and after it, and its descendants down to some level. An
  ancestor gets no neighbors of its own.
- A match past the limit is treated as a skipped node, but is marked as matched if it's shown.
- An opened node brings nothing with it, even if it's a match. Barred siblings don't use up the N to open.
- Showing N more counts only the matches that are hidden now, and lifts the limit if there are fewer.
  The limit then also takes in any earlier match that was opened or filled a gap, which gains its context.
- With `fill_gaps`, a placeholder for one node that isn't barred gives way to that node, in the search and
  after each later step. The node brings nothing with it, and takes an earlier reason if it gains one.
- A lone barred node stays a placeholder, even with `fill_gaps`, so "1 hidden" can appear with nothing to open.
- A match past the limit that fills a gap is marked as matched, and not as a filler, so that it's still counted.
- The counts are fields of a placeholder.
- A step is given the original tree again. It refuses a tree of another shape, but can't tell two trees
  of one shape apart.
- A position at which no placeholder starts is refused, even if no sibling is asked for.
- A tree that no search returned has a total of 0 matches, and can't be opened, even if it was made from a
  result's rows.
- Two results are `==` only if they remember the same search, and `==` on their `rows` compares each kept
  node whole, with any hidden children. To compare what they show, first replace each node with the fields
  that are shown, as README.md does.
- A result can't be a `const`, since it shares memory with the results that follow it. Its `rows` can.
