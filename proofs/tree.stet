// The terms and lemmas that only the proofs in tree.stet need.

part of tree_filter

// Whether `added` has these nodes, all at this depth.
spec fn is_level<Node>(added: [Row<Node>], nodes: [Node], depth: Int) -> Bool {
  added.size == nodes.size and every at in 0..nodes.size {
    added[at].depth == depth and identical(added[at].node, nodes[at])
  }
}

// A family depends only on the rows from its start on.
proof fn family_shifts<Node>(
  rows: [Row<Node>],
  start: Int,
  other: [Row<Node>],
  from: Int,
  depth: Int,
) {
  require 0 <= start <= rows.size, 0 <= from <= other.size, identical(rows[start..], other[from..])
  decreases rows.size - start
  claim identical(family(rows, start, depth), family(other, from, depth))

  if start < rows.size { family_shifts(rows, start + 1, other, from + 1, depth) }
}

// Rows that are deeper than a family are no part of it.
internal proof fn family_skips<Node>(rows: [Row<Node>], start: Int, end: Int, depth: Int) {
  require 0 <= start <= end <= rows.size, every at in start..end { rows[at].depth > depth }
  decreases end - start
  claim identical(family(rows, start, depth), family(rows, end, depth))

  if start < end { family_skips(rows, start + 1, end, depth) }
}

// Rows of one depth, with nothing as deep after them, are a whole family.
proof fn family_of_level<Node>(rows: [Row<Node>], start: Int, nodes: [Node], depth: Int) {
  spec end = start + nodes.size

  require 0 <= start, end <= rows.size, is_level(rows[start..end], nodes, depth)
  require end == rows.size or rows[end].depth < depth
  decreases nodes.size

  claim identical(family(rows, start, depth), nodes)

  if nodes.size > 0 { family_of_level(rows, start + 1, nodes[1..], depth) }
}

// Putting a node's children after it changes no family that starts at that node or earlier.
proof fn family_stays<Node>(
  was: [Row<Node>],
  now: [Row<Node>],
  parent: Int,
  count: Int,
  start: Int,
  depth: Int,
) {
  require 0 <= start <= parent < was.size, count >= 0, now.size == was.size + count
  require identical(was[..parent + 1], now[..parent + 1])
  require identical(was[parent + 1..], now[parent + 1 + count..])
  require every at in parent + 1..parent + 1 + count { now[at].depth > was[parent].depth }
  decreases parent - start
  claim identical(family(now, start, depth), family(was, start, depth))

  if start < parent {
    family_stays(was, now, parent, count, start + 1, depth)
  } else if was[parent].depth >= depth {
    family_skips(now, parent + 1, parent + 1 + count, depth)
    family_shifts(was, parent + 1, now, parent + 1 + count, depth)
  }
}

// One step of a walk: the top of the stack becomes a row, and its children take its place.
proof fn step_lists_children<Node>(
  rows: [Row<Node>],
  row: Row<Node>,
  waiting: [Row<Node>],
  pending: [Row<Node>],
  nodes: [Node],
) {
  spec was = rows + (waiting + [row]).reversed()
  spec now = rows + [row] + pending.reversed()

  require is_stacked(pending, waiting, nodes, row.depth + 1)
  require every other in waiting { other.depth <= row.depth }

  claim identical(roots_in(now), roots_in(was))
  claim every at in 0..rows.size { identical(children_in(now, at), children_in(was, at)) }
  claim identical(children_in(now, rows.size), nodes)

  family_stays(was, now, rows.size, nodes.size, 0, 0)
  prove every at in 0..rows.size { identical(children_in(now, at), children_in(was, at)) } by {
    family_stays(was, now, rows.size, nodes.size, at + 1, rows[at].depth + 1)
  }

  family_of_level(now, rows.size + 1, nodes, row.depth + 1)
}

// Whether the stack is `below` with these nodes on top, at this depth and with the first uppermost.
spec fn is_stacked<Node>(
  stack: [Row<Node>],
  below: [Row<Node>],
  nodes: [Node],
  depth: Int,
) -> Bool {
  stack.size == below.size + nodes.size
    and identical(stack[..below.size], below)
    and every at in below.size..stack.size {
      stack[at].depth == depth and identical(stack[at].node, nodes[stack.size - 1 - at])
    }
}

// Building one more row, in front of the others, leaves their children as they were.
proof fn parent_is_built<Node, Built>(
  done: [Row<Built>],
  parent: Row<Built>,
  rows: [Row<Node>],
  build: fn(Node, take List<Built>) -> Built,
) {
  require rows.size > 0, is_built_from(done, rows[1..], build), parent.depth == rows[0].depth
  require identical(parent.node, build(rows[0].node, family(done, 0, parent.depth + 1)))
  claim is_built_from([parent] + done, rows, build)

  prove every at in 0..rows.size {
    identical(children_in([parent] + done, at), family(done, at, rows[at].depth + 1))
  } by {
    family_shifts([parent] + done, at + 1, done, at, rows[at].depth + 1)
  }
}

// Once a parent is in front of them, no family that starts there needs its children.
proof fn parent_replaces_children<Built>(
  waiting: [Row<Built>],
  left: [Row<Built>],
  done: [Row<Built>],
  parent: Row<Built>,
  depth: Int,
) {
  require left.size <= waiting.size, identical(waiting[..left.size], left)
  require every at in left.size..waiting.size { waiting[at].depth > parent.depth }
  require identical(family(waiting.reversed(), 0, depth), family(done, 0, depth))
  claim identical(family((left + [parent]).reversed(), 0, depth), family([parent] + done, 0, depth))

  if depth <= parent.depth {
    family_skips(waiting.reversed(), 0, waiting.size - left.size, depth)
    family_shifts(
      waiting.reversed(),
      waiting.size - left.size,
      (left + [parent]).reversed(),
      1,
      depth,
    )
    family_shifts([parent] + done, 1, done, 0, depth)
  }
}
