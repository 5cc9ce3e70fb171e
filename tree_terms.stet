// The terms that the claims about a caller's own tree are written in. None of this is compiled.

part of tree_filter

// The nodes at this depth from `start` on, up to the first row that's shallower.
spec fn family<Node>(rows: [Row<Node>], start: Int, depth: Int) -> [Node] {
  decreases max(rows.size - start, 0)

  if not 0 <= start < rows.size or rows[start].depth < depth { return [] }
  rest = family(rows, start + 1, depth)
  if rows[start].depth == depth { [rows[start].node] + rest } else { rest }
}

// The roots, in order.
spec fn roots_in<Node>(rows: [Row<Node>]) -> [Node] { family(rows, 0, 0) }

// The children of the node at this position, in order.
spec fn children_in<Node>(rows: [Row<Node>], at: Int) -> [Node] {
  require 0 <= at < rows.size

  family(rows, at + 1, rows[at].depth + 1)
}
