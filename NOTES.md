# Notes

## Open questions
- **May the new counts be fields of `Placeholder`?** They are, since each placeholder has to give them.
  A program that reads `run.nodes` is unaffected, but a pattern that lists every field of a placeholder
  has to gain a `..`. The alternative is to ask the result for a placeholder's counts, as in
  `found.matches_in(run)`, which code that only has a row or a nested branch couldn't do.
- **May a step ask for the original tree again?** `open` and `show_more` do, and they refuse a tree of
  another shape, but can't tell two trees of one shape apart. If a result held the nodes itself, every
  search would have to copy them all, and if it borrowed them, it could no longer outlive the tree.

## Rules that must always hold
1. Every match within the limit is shown, and every node that's shown has all of its ancestors. A node
   in a barred branch is never a match.
2. Nodes stay under the same parents, and siblings stay in their original order.
3. Nothing in a barred branch appears, even as context, inside a branch that's kept whole, or by opening.
4. The nodes shown plus the counts in the placeholders equal the size of the original tree.
5. Each run of hidden siblings becomes exactly one placeholder, in the place where the run was.
6. Each node's mark says truly why it's there, and no node is shown without a reason.
7. Making a tree from the caller's nodes, and nesting it again, keeps every node under its own parent
   and in its order. So the rules above hold of the caller's own tree.
8. Links are refused exactly if a cycle can be reached from a root.
9. No match is lost. The nodes marked as matched plus the matches counted in placeholders equal the
   total, which neither the limit nor any later step changes.
10. Opening and showing more never hide a node that was shown, never call the test, and leave the
    earlier result as it was. All of these rules hold after any series of them.

## Other rules
- A node that's shown as a sibling doesn't bring its children. They become a placeholder under it.
- A tree with no match becomes one placeholder, and an empty tree stays empty.
- A node that the test keeps inside a kept branch is a match like any other, with its own context.
- Placeholders and positions count barred nodes, so a reader can learn that something is there, and
  how large it is.
- A kept node is the caller's own value, and still holds any barred children. No row is barred.
- Each place where an id is listed is a node of its own, so an id under a barred parent is still shown
  under its other parents.
- The walks in `from_nested` and `from_links` have no limit on rows.
- When a result is filtered, it's the original tree, so each of its placeholders counts as one node.
- A match's neighbors are its siblings before and after it, and its descendants down to some level. An
  ancestor gets no neighbors of its own.
- A match past the limit is treated as a skipped node, but is marked as matched if it's shown.
- An opened node brings nothing with it, even if it's a match. Barred siblings don't use up the N to open.
- Showing N more counts only the matches that are hidden now, and lifts the limit if there are fewer.
  The limit then also takes in any earlier match that was opened, which gains its context.
- A position at which no placeholder starts is refused, even if no sibling is asked for.
- A tree that no search returned has a total of 0 matches, and can't be opened.
- Two results are `==` only if they remember the same search. To compare what they show, compare `rows`.
- A result can't be a `const`, since it shares memory with the results that follow it. Its `rows` can.
