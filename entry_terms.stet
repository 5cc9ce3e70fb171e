// The terms that the claims about a filtered tree are written in. None of this is compiled.

part of tree_filter

// An entry stands for `span` of the original nodes, from the position `start` on.
internal spec fn start<Node>(entry: Entry<Node>) -> Int {
  match entry {
    :kept(kept) => kept.position
    :hidden(run) => run.position
  }
}

internal spec fn span<Node>(entry: Entry<Node>) -> Int {
  if entry is :hidden(run) { run.nodes } else { 1 }
}

// Whether the node that was at this position is shown.
internal spec fn shows<Node>(rows: [Row<Entry<Node>>], position: Int) -> Bool {
  any row in rows { row.node is :kept(kept) and kept.position == position }
}

// The entries stand for the positions up to `end`, each once and in order.
internal spec fn covers<Node>(rows: [Row<Entry<Node>>], end: Int) -> Bool {
  end == (if rows.last() is some(last) { start(last.node) + span(last.node) } else { 0 })
    and every at in 0..rows.size {
      start(rows[at].node)
        == if at == 0 { 0 } else { start(rows[at - 1].node) + span(rows[at - 1].node) }
    }
}

// The row is at its original depth, and holds the original node or counts a run correctly.
internal spec fn is_faithful<Node>(
  row: Row<Entry<Node>>,
  original: [Row<Node>],
  depths: [Size],
) -> Bool {
  start(row.node) < original.size
    and row.depth == original[start(row.node)].depth
    and match row.node {
      :kept(kept) => identical(kept.node, original[kept.position].node)
      :hidden(run) => is_run(run, depths)
    }
}

// The placeholder counts one or more siblings in a row, with all of their descendants.
internal spec fn is_run(run: Placeholder, depths: [Size]) -> Bool {
  end = run.position + run.nodes
  if not run.position < end <= depths.size { return false }
  depth = depths[run.position]
  (every at in run.position..end { depths[at] >= depth })
    and (end == depths.size or depths[end] <= depth)
    and run.siblings == depths[run.position..end].count_of(depth)
}

// What follows a placeholder is a sibling that's shown, or is outside of its parent.
internal spec fn has_longest_runs<Node>(rows: [Row<Entry<Node>>]) -> Bool {
  every at in 1..rows.size {
    if rows[at - 1].node is :hidden(_) {
      rows[at].depth < rows[at - 1].depth
        or (rows[at].depth == rows[at - 1].depth and rows[at].node is :kept(_))
    }
  }
}

// A placeholder only stands for one node if that node is barred.
internal spec fn has_no_gaps<Node>(rows: [Row<Entry<Node>>]) -> Bool {
  every row in rows {
    if row.node is :hidden(run) and run.nodes == 1 { run.openable == 0 }
  }
}

// How many matches an entry stands for.
internal spec fn matches_in<Node>(entry: Entry<Node>) -> Int {
  match entry {
    :kept(kept) => if kept.reason == :matched { 1 } else { 0 }
    :hidden(run) => run.matches
  }
}

// The row has its node's reason, or stands for nodes that are all hidden and counts them correctly.
internal spec fn is_selected<Node>(row: Row<Entry<Node>>, selected: Selection) -> Bool {
  end = start(row.node) + span(row.node)
  end <= selected.reasons.size and match row.node {
    :kept(kept) => selected.reasons[kept.position] == kept.reason
    :hidden(run) => {
      (every at in run.position..end { selected.reasons[at] is none })
        and run.matches == count_matches(selected.verdicts.value, run.position, end)
        and run.openable == count_openable(
          selected.depths.value, selected.verdicts.value, row.depth, run.position, end,
        )
    }
  }
}

// The rows show just the nodes of this tree that have a reason in the result's selection, and count
// the others. Selection's own claims say that those reasons are true, include all ancestors and
// respect the bars.
internal spec fn is_result<Node>(found: Tree<Entry<Node>>, tree: Tree<Node>) -> Bool {
  selected = found.selection else return false
  depths = selected.depths.value
  depths.size == tree.rows.size
    and (every at, row in tree.rows { depths[at] == row.depth })
    and covers(found.rows, tree.rows.size)
    and has_longest_runs(found.rows)
    and selected.has_nothing_to_fill()
    and (every row in found.rows {
      is_faithful(row, tree.rows, depths) and is_selected(row, selected)
    })
    and (every at, reason in selected.reasons { shows(found.rows, at) == (reason is not none) })
    and found.rows.sum(row => span(row.node)) == tree.rows.size
    and found.rows.sum(row => matches_in(row.node)) == selected.total
}

// They come from the same search, and the later one hides no node that the earlier one showed.
internal spec fn is_later<Node>(later: Tree<Node>, earlier: Tree<Node>) -> Bool {
  now = later.selection else return false
  was = earlier.selection else return false
  was.is_same_search(now) and every at, reason in was.reasons {
    if reason is not none { now.reasons[at] is not none }
  }
}
