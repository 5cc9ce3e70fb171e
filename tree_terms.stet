// The terms that the claims about a caller's own tree are written in. None of this is compiled.

part of tree_filter

// The nodes at this depth from `start` on, up to the first row that's shallower.
internal spec fn family<Node>(rows: [Row<Node>], start: Int, depth: Int) -> [Node] {
  decreases max(rows.size - start, 0)
  claim result.size <= max(rows.size - start, 0)

  if not 0 <= start < rows.size or rows[start].depth < depth { return [] }
  rest = family(rows, start + 1, depth)
  if rows[start].depth == depth { [rows[start].node] + rest } else { rest }
}

// The roots, in order.
internal spec fn roots_in<Node>(rows: [Row<Node>]) -> [Node] { family(rows, 0, 0) }

// The children of the node at this position, in order.
internal spec fn children_in<Node>(rows: [Row<Node>], at: Int) -> [Node] {
  require 0 <= at < rows.size

  family(rows, at + 1, rows[at].depth + 1)
}

// Whether the first id is a root, and each of the others is a child of the one before it.
spec fn is_route<Node: Key, E>(
  ids: [Node],
  roots: [Node],
  children: fn(Node) -> List<Node> fails E,
) -> Bool {
  every at, id in ids { follows(ids, at, id, roots, children) }
}

spec fn has_no_repeats<Node: Key>(ids: [Node]) -> Bool {
  every at in 0..ids.size {
    every earlier in 0..at { ids[earlier] != ids[at] }
  }
}

// Whether this id can come after the first `depth` ids of the route.
spec fn follows<Node: Key, E>(
  route: [Node],
  depth: Int,
  id: Node,
  roots: [Node],
  children: fn(Node) -> List<Node> fails E,
) -> Bool {
  if depth == 0 { return roots.has(id) }
  0 < depth <= route.size and children(route[depth - 1]) returns ids and ids.has(id)
}

// Whether `built` has the shape of `rows`, and holds what `build` makes of each node and of what
// was built for its children.
spec fn is_built_from<Node, Built>(
  built: [Row<Built>],
  rows: [Row<Node>],
  build: fn(Node, take List<Built>) -> Built,
) -> Bool {
  built.size == rows.size and every at, row in rows {
    built[at].depth == row.depth
      and identical(built[at].node, build(row.node, children_in(built, at)))
  }
}
