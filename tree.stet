// The one form of tree that the package takes and returns, and the ways to make it from a caller's
// own. It's a flat list, so that no depth of nesting can overflow the stack.

part of tree_filter

// A node, and how many ancestors it has.
pub data Row<Node> { depth: Size, node: Node }

// A tree with any number of roots. Its rows are in reading order: each node is followed by its
// descendants, and then by its next sibling. A node's index in `rows` is called its position.
pub type Tree<Node> {
  pub readonly rows: List<Row<Node>>,
  internal readonly selection: Selection? = none,  // Only the result of a search has one.
}
  claim is_tree(@rows)

Tree is Equal

// The row at this position is too deep for any row above it to be its parent.
pub data NoParent { position: Size }

NoParent is Shown {
  fn text(self) -> Text { "row {@position} skips a level, so it has no parent" }
}

// Makes a tree from nodes that are already in reading order, such as the lines of an outline.
pub fn Tree.from_rows(take rows: List<Row<Node>>) -> Tree<Node> fails NoParent {
  claim succeeds == is_tree(old rows)
  claim if succeeds { identical(result.rows, old rows) }
  claim terminates

  // The row that's reported is the first that skips a level.
  claim if fails NoParent(bad) {
    bad.position < (old rows).size
      and is_tree((old rows)[..bad.position])
      and not is_tree((old rows)[..bad.position + 1])
  }

  for position, row in rows {
    deepest = if position == 0 { 0 } else { rows[position - 1].depth + 1 }
    if row.depth > deepest { fail NoParent { position } }
  }

  Tree { rows }
}

// Makes a tree from nodes that hold their children in a list. It borrows them, and copies none.
pub fn Tree.from_nested<Node>(roots: [Node], children: fn(Node) -> [Node]) -> Tree<read Node> {
  // The tree has the caller's roots, and under each node just its own children, all in order.
  claim identical(roots_in(result.rows), roots)
  claim every at, row in result.rows { identical(children_in(result.rows, at), children(row.node)) }

  var rows = List<Row<read Node>>(), pending = List<Row<read Node>>()
  for root in reverse roots { pending.push(Row { depth: 0, node: root }) }
  proof family_of_level(rows + pending.reversed(), 0, roots, 0)

  while pending.pop() is some(row) {
    invariant is_tree(rows) and can_follow(pending, deepest_after(rows))

    // For a user's build.
    invariant every next in pending { next.depth <= rows.size }

    // With the stack after them, the rows make a tree that's right as far as it has been walked.
    invariant identical(roots_in(rows + pending.reversed()), roots)
    invariant every at in 0..rows.size {
      identical(children_in(rows + pending.reversed(), at), children(rows[at].node))
    }

    spec waiting = pending
    nodes = children(row.node)
    for at, child in reverse nodes {
      invariant is_stacked(pending, waiting, nodes[at..], row.depth + 1)

      // For a user's build.
      invariant every next in pending { next.depth <= rows.size + 1 }

      pending.push(Row { depth: row.depth + 1, node: child })
    }

    proof step_lists_children(rows, row, waiting, pending, nodes)
    rows.push(row)
  }

  Tree { rows }
}

// Following the links from this id leads back to it.
pub data Cycle<Id: Owned> { id: Id }

Cycle<Id> is Shown {
  fn text(self) -> Text { "a node is its own ancestor, so the links don't form a tree" }
}

// Makes a tree of ids, for nodes that are kept in a table or an arena. An id that has several
// parents appears under each of them. If `children` fails, so does this.
pub fn Tree.from_links<Node: Key + Copy + Owned, E>(
  roots: [Node],
  children: fn(Node) -> List<Node> fails E,
) -> Tree<Node> fails Cycle<Node> | E {
  // The tree has the caller's roots, and under each id just the ids that it links to, all in order.
  claim if succeeds { identical(roots_in(result.rows), roots) }
  claim if succeeds {
    every at, row in result.rows {
      children(row.node) returns ids and identical(children_in(result.rows, at), ids)
    }
  }

  // A cycle is only reported if some route from a root really reaches that id twice.
  claim if fails Cycle(cycle) {
    any route: List<Node> {
      is_route(route + [cycle.id], roots, children) and route.has(cycle.id)
    }
  }

  var rows = List<Row<Node>>(), pending = List<Row<Node>>()

  // These both hold the ids from a root down to the latest row.
  var path = List<Node>(), on_path = Set<Node>()

  for root in reverse roots { pending.push(Row { depth: 0, node: root }) }
  proof family_of_level(rows + pending.reversed(), 0, roots, 0)

  while pending.pop() is some(row) {
    invariant is_tree(rows) and can_follow(pending, deepest_after(rows))

    // For a user's build.
    invariant every next in pending { next.depth <= rows.size }

    // So the path is long enough to hold all of this row's ancestors.
    invariant path.size == deepest_after(rows)

    // With the stack after them, the rows make a tree that's right as far as it has been walked.
    invariant identical(roots_in(rows + pending.reversed()), roots)
    invariant every at in 0..rows.size {
      children(rows[at].node) returns ids
        and identical(children_in(rows + pending.reversed(), at), ids)
    }

    // The path follows real links, and each id on the stack continues it from its own depth.
    invariant is_route(path, roots, children) and every id in on_path { path.has(id) }
    invariant every next in pending { follows(path, next.depth, next.node, roots, children) }

    // The walk never goes round a cycle: the path leads to the latest row, and has no id twice. No
    // claim can say so, since a walk that missed a cycle would never return. Don't prune these.
    invariant if rows.last() is some(last) { path.last() == last.node }
    invariant has_no_repeats(path) and every id in path { on_path.has(id) }

    spec longer = path
    while path.size > row.depth and path.pop() is some(finished) {
      invariant row.depth <= path.size <= longer.size and path == longer[..path.size]
      invariant every id in on_path { path.has(id) }
      invariant every id in path { on_path.has(id) }

      _ = on_path.swap_remove(finished)
    }

    prove is_route(path + [row.node], roots, children)
    if on_path.has(row.node) { fail Cycle { id: row.node } }
    on_path.add(row.node)
    path.push(row.node)

    spec waiting = pending
    linked = children(row.node)
    for at, child in reverse linked {
      invariant is_stacked(pending, waiting, linked[at..], row.depth + 1)

      // For a user's build.
      invariant every next in pending { next.depth <= rows.size + 1 }

      pending.push(Row { depth: row.depth + 1, node: child })
    }

    proof step_lists_children(rows, row, waiting, pending, linked)
    rows.push(row)
  }

  Tree { rows }
}

// Rebuilds the tree in a nested type of the caller's, and returns its roots. `build` is given each
// node with its finished children in order, starting with the last row.
pub fn Tree.to_nested<Node, Built>(
  self,
  build: fn(Node, take List<Built>) -> Built,
) -> List<Built> {
  claim terminates

  // Each node is built from its own children's results, in order, and the roots' are returned.
  claim any built: List<Row<Built>> {
    is_built_from(built, @rows, build) and identical(result, roots_in(built))
  }

  // These are waiting for their parents, with the earliest in reading order last.
  var finished = List<Row<Built>>()
  spec var done = List<Row<Built>>()  // The results for the rows from `at` on.
  for at, row in reverse @rows {
    invariant is_built_from(done, @rows[at..], build)
    invariant can_follow(finished, if at < @rows.size { @rows[at].depth } else { 0 })
    invariant every depth: Size {
      identical(family(finished.reversed(), 0, depth), family(done, 0, depth))
    }

    spec waiting = finished
    children = take_from_depth(edit finished, row.depth + 1)
    spec own = children
    parent = Row { depth: row.depth, node: build(row.node, children) }
    prove identical(own, family(done, 0, row.depth + 1))
    proof parent_is_built(done, parent, @rows[at..], build)
    prove every depth: Size {
      identical(
        family((finished + [parent]).reversed(), 0, depth),
        family([parent] + done, 0, depth),
      )
    } by {
      parent_replaces_children(waiting, finished, done, parent, depth)
    }

    spec done = [parent] + done
    finished.push(parent)
  }

  take_from_depth(edit finished, 0)
}

// Pops nodes until the top of the stack is shallower than `depth`.
fn take_from_depth<Node>(edit stack: List<Row<Node>>, depth: Int) -> List<Node> {
  proved require can_follow(stack, depth)
  claim is_stacked(old stack, stack, result, depth) and can_follow(stack, depth - 1)
  claim identical(result, family((old stack).reversed(), 0, depth))

  var nodes = List<Node>()
  while stack.last() is some(top) and top.depth >= depth and stack.pop() is some(row) {
    nodes.push(row.node)
  }

  nodes
}

// The number of nodes.
pub fn Tree.size(self) -> Size { @rows.size }

// Every row is a root, or has a parent above it.
pub spec fn is_tree<Node>(rows: [Row<Node>]) -> Bool {
  every at in 0..rows.size {
    rows[at].depth <= if at == 0 { 0 } else { rows[at - 1].depth + 1 }
  }
}

// The greatest depth that the next row may have.
spec fn deepest_after<Node>(rows: [Row<Node>]) -> Int {
  if rows.last() is some(last) { last.depth + 1 } else { 0 }
}

// Whether a stack of rows starts no deeper than this, and never descends as it's popped.
spec fn can_follow<Node>(pending: [Row<Node>], deepest: Int) -> Bool {
  every at in 0..pending.size {
    pending[at].depth <= deepest
      and every below in 0..at { pending[below].depth <= pending[at].depth }
  }
}
