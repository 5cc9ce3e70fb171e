# Notes

## Open questions
- **May a placeholder count barred nodes?** SPEC.md says that nothing in a barred branch appears, and
  also that the counts add up to the size of the original tree. Both hold only if barred nodes are
  counted, so they are, together with the other hidden nodes. A reader can therefore learn that
  something is there, and how large it is. A caller for whom that's a secret has to leave those
  nodes out of the tree, which `from_rows` and `from_links` allow, but `from_nested` doesn't.
- **May a kept node still hold its barred children?** After `from_nested`, `kept.node` is the caller's
  own value, so printing a kept ancestor whole prints the barred branch inside it. No row of the
  result is barred. The alternative is for `from_nested` to take a function that picks the fields to
  keep, and then the test would see only those.
- **Is an id barred everywhere if one of its parents is?** Each place where it's listed is taken to be
  a node of its own, so it's still shown under its other parents. The alternatives are to hide it
  everywhere, or to refuse links that share an id.
- **Should the walks have a limit on rows?** They have none, so a cycle given to `from_nested`, or
  some 60 ids that share at every level in `from_links`, use up the memory. A cycle that comes after
  those ids is then never reported. The alternative is an optional limit, and a new failure for
  callers to handle.
- **Should filtering a result keep the first tree's counts?** "The original tree" is taken to be the
  one that's passed in, so an earlier placeholder counts as one node. The alternative is a separate
  call that narrows a result and adds up its placeholders.
- **What are a match's neighbors?** They're taken to be its siblings before and after it, and its
  descendants down to some level. An ancestor gets no neighbors of its own.

## Rules that must always hold
1. Every match outside a barred branch is shown, and every node that's shown has all of its ancestors.
2. Nodes stay under the same parents, and siblings stay in their original order.
3. Nothing in a barred branch appears, even as context or inside a branch that's kept whole.
4. The nodes shown plus the counts in the placeholders equal the size of the original tree.
5. Each run of hidden siblings becomes exactly one placeholder, in the place where the run was.
6. Each node's mark says truly why it's there, and no node is shown without a reason.
7. Making a tree from the caller's nodes, and nesting it again, keeps every node under its own parent
   and in its order. So the rules above hold of the caller's own tree.
8. Links are refused exactly if a cycle can be reached from a root.

## Other rules
- A node that's shown as a sibling doesn't bring its children. They become a placeholder under it.
- A tree with no match becomes one placeholder, and an empty tree stays empty.
- A node that the test keeps inside a kept branch is a match like any other, with its own context.
