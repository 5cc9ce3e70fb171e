// The terms that the claims about a filtered tree are written in. None of this is compiled.

part of tree_filter

// An entry stands for `span` of the original nodes, from the position `start` on.
internal spec fn start<Node>(entry: Entry<Node>) -> Int {
  match entry {
    :kept(kept) => kept.position
    :hidden(run) => run.position
  }
}

internal spec fn span<Node>(entry: Entry<Node>) -> Int {
  if entry is :hidden(run) { run.nodes } else { 1 }
}

// Whether the node that was at this position is shown.
internal spec fn shows<Node>(rows: [Row<Entry<Node>>], position: Int) -> Bool {
  any row in rows { row.node is :kept(kept) and kept.position == position }
}

// Every ancestor of a node that's shown is shown too.
spec fn shows_ancestors<Node>(rows: [Row<Entry<Node>>], depths: [Size]) -> Bool {
  every at in 0..depths.size {
    every top in 0..at {
      if shows(rows, at) and is_above(depths, top, at) { shows(rows, top) }
    }
  }
}

// Whether the test bars this node, or one of its ancestors.
spec fn Tree.is_barred<Node, E>(self, test: fn(Node) -> Verdict fails E, at: Int) -> Bool {
  require 0 <= at < @rows.size

  any top in 0..at + 1 {
    is_in_branch(@depths(), top, at) and test(@rows[top].node) returns :bar
  }
}

// The entries stand for the positions up to `end`, each once and in order.
internal spec fn covers<Node>(rows: [Row<Entry<Node>>], end: Int) -> Bool {
  end == (if rows.last() is some(last) { start(last.node) + span(last.node) } else { 0 })
    and every at in 0..rows.size {
      start(rows[at].node)
        == if at == 0 { 0 } else { start(rows[at - 1].node) + span(rows[at - 1].node) }
    }
}

// The row is at its original depth, and holds the original node or counts a run correctly.
internal spec fn is_faithful<Node>(
  row: Row<Entry<Node>>,
  original: [Row<Node>],
  depths: [Size],
) -> Bool {
  start(row.node) < original.size
    and row.depth == original[start(row.node)].depth
    and match row.node {
      :kept(kept) => identical(kept.node, original[kept.position].node)
      :hidden(run) => is_run(run, depths)
    }
}

// The placeholder counts one or more siblings in a row, with all of their descendants.
internal spec fn is_run(run: Placeholder, depths: [Size]) -> Bool {
  end = run.position + run.nodes
  if not run.position < end <= depths.size { return false }
  depth = depths[run.position]
  (every at in run.position..end { depths[at] >= depth })
    and (end == depths.size or depths[end] <= depth)
    and run.siblings == depths[run.position..end].count_of(depth)
}

// What follows a placeholder is a sibling that's shown, or is outside of its parent.
internal spec fn has_longest_runs<Node>(rows: [Row<Entry<Node>>]) -> Bool {
  every at in 1..rows.size {
    if rows[at - 1].node is :hidden(_) {
      rows[at].depth < rows[at - 1].depth
        or (rows[at].depth == rows[at - 1].depth and rows[at].node is :kept(_))
    }
  }
}

// A placeholder only stands for one node if that node is barred.
internal spec fn has_no_gaps<Node>(rows: [Row<Entry<Node>>]) -> Bool {
  every row in rows {
    if row.node is :hidden(run) and run.nodes == 1 { run.openable == 0 }
  }
}

// How many matches an entry stands for.
internal spec fn matches_in<Node>(entry: Entry<Node>) -> Int {
  match entry {
    :kept(kept) => if kept.reason == :matched { 1 } else { 0 }
    :hidden(run) => run.matches
  }
}

// The row has its node's reason, or stands for nodes that are all hidden and counts them correctly.
internal spec fn is_selected<Node>(row: Row<Entry<Node>>, selected: Selection) -> Bool {
  end = start(row.node) + span(row.node)
  end <= selected.reasons.size and match row.node {
    :kept(kept) => selected.reasons[kept.position] == kept.reason
    :hidden(run) => {
      (every at in run.position..end { selected.reasons[at] is none })
        and run.matches == count_matches(selected.verdicts.value, run.position, end)
        and run.openable == count_openable(
          selected.depths.value, selected.verdicts.value, row.depth, run.position, end,
        )
    }
  }
}

// What holds of every result, whether it's from a search of this tree or from a later step.
internal spec fn is_result<Node>(found: Tree<Entry<Node>>, tree: Tree<Node>) -> Bool {
  selected = found.selection else return false
  depths = selected.depths.value
  depths.size == tree.rows.size
    and (every at, row in tree.rows { depths[at] == row.depth })
    and keeps_order(found.rows, tree.rows, depths)
    and counts_add_up(found.rows, tree.rows.size, selected.total)
    and shows_selection(found.rows, selected)
}

// The entries are the original nodes and whole runs of them, in order and at the same depths.
spec fn keeps_order<Node>(rows: [Row<Entry<Node>>], original: [Row<Node>], depths: [Size]) -> Bool {
  covers(rows, original.size)
    and has_longest_runs(rows)
    and every row in rows { is_faithful(row, original, depths) }
}

// Each node and each match is either shown, or counted in a placeholder.
spec fn counts_add_up<Node>(rows: [Row<Entry<Node>>], nodes: Int, matches: Int) -> Bool {
  rows.sum(row => span(row.node)) == nodes and rows.sum(row => matches_in(row.node)) == matches
}

// A node is shown exactly if the selection has a reason for it. Selection's own claims say that
// those reasons are true, include all ancestors and respect the bars.
spec fn shows_selection<Node>(rows: [Row<Entry<Node>>], selected: Selection) -> Bool {
  selected.has_nothing_to_fill()
    and (every row in rows { is_selected(row, selected) })
    and every at, reason in selected.reasons { shows(rows, at) == (reason is not none) }
}

// They come from the same search, and the later one hides no node that the earlier one showed.
internal spec fn is_later<Node>(later: Tree<Node>, earlier: Tree<Node>) -> Bool {
  now = later.selection else return false
  was = earlier.selection else return false
  was.is_same_search(now) and every at, reason in was.reasons {
    if reason is not none { now.reasons[at] is not none }
  }
}
