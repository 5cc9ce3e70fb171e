# Notes

## Rules that must always hold
1. Every match within the limit is shown, and every node that's shown has all of its ancestors.
2. Nodes stay under the same parents, and siblings stay in their original order. That goes for making
   a tree from the caller's nodes and for nesting it again too, so these rules hold of the caller's own tree.
3. Nothing in a barred branch is a match, and none of it appears, even as context, inside a branch
   that's kept whole, by opening, or as a filler.
4. Each run of hidden siblings becomes exactly one placeholder, in the place where the run was. The nodes
   shown plus the counts in the placeholders equal the size of the original tree.
5. No node is shown without a reason, and the reason that it's given is true.
6. No match is lost. The nodes whose reason is `:matched` plus the matches counted in placeholders equal
   the total, which neither the limit nor any later step changes.
7. Opening and showing more never hide a node that was shown, never call the test, and leave the
   earlier result as it was. All of these rules hold after any series of them.
8. Gaps are only filled if the search asked for that. A search then has as many rows as it would
   otherwise, and differs only in rows that were placeholders for one node.
9. Links are refused exactly if a cycle can be reached from a root.
10. A program that says `must not panic` can be released when it searches, opens and shows more.

## Other rules
- Only a match brings other nodes with it, so an ancestor gets no context, and the children of a sibling
  that's context become a placeholder under it.
- A node that the test keeps inside a kept branch is a match like any other, with its own context.
- A tree with no match becomes one placeholder, unless that's a gap to fill, and an empty tree stays empty.
- When showing more raises the limit past a match that was opened or filled a gap, that match gains its
  context. A node that was opened or filled a gap takes an earlier reason if it gains one.
- A position at which no placeholder starts is refused, even if no sibling is asked for.
- A result can't be a `const`, since it shares memory with the results that follow it. Its `rows` can.
