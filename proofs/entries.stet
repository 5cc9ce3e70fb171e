// The terms and lemmas that only the proofs in tree_filter.stet need.

part of tree_filter

proof fn count_splits(verdicts: [Verdict], middle: Int, end: Int) {
  require 0 <= middle <= end
  decreases end - middle
  claim count_matches(verdicts, 0, end)
    == count_matches(verdicts, 0, middle) + count_matches(verdicts, middle, end)

  if middle < end { count_splits(verdicts, middle, end - 1) }
}

// Whether the rows and the selection agree that a run starts at this position, and on where it
// ends.
spec fn has_runs_of<Node>(rows: [Row<Entry<Node>>], selected: Selection, position: Int) -> Bool {
  depths = selected.depths.value
  is_run_start(depths, selected.reasons, position)
      == (any row in rows { row.node is :hidden(run) and run.position == position })
    and every row in rows {
      if row.node is :hidden(run) and run.position == position {
        position < depths.size
          and position + run.nodes == run_end(depths, selected.reasons, depths[position], position)
      }
    }
}

// Which of the first `count` rows stands for this position.
spec fn row_of<Node>(rows: [Row<Entry<Node>>], position: Int, count: Int) -> Int {
  require 0 < count <= rows.size, start(rows[0].node) <= position
  decreases count
  claim 0 <= result < count and start(rows[result].node) <= position
  claim result + 1 == count or position < start(rows[result + 1].node)

  if start(rows[count - 1].node) <= position {
    count - 1
  } else {
    row_of(rows, position, count - 1)
  }
}

internal proof fn placeholder_is_run<Node>(
  found: Tree<Entry<Node>>,
  tree: Tree<Node>,
  selected: Selection,
  index: Int,
) {
  require is_result(found, tree),
    found.selection == selected,
    0 <= index < found.rows.size,
    found.rows[index].node is :hidden(_)

  spec reasons = selected.reasons
  spec depths = selected.depths.value
  spec first = start(found.rows[index].node)
  spec end = first + span(found.rows[index].node)
  claim is_run_start(depths, reasons, first)
    and end == run_end(depths, reasons, depths[first], first)

  if index + 1 < found.rows.size {
    prove depths[end] < depths[first] or reasons[end] is not none
  }

  if index > 0 {
    before = found.rows[index - 1]
    prove start(before.node) + span(before.node) == first
    previous = last_within(depths, depths[first], first)
    if previous >= 0 {
      if before.node is :hidden(_) {
        // That run is deeper, so it's below `previous`, by way of its parent, which is shown.
        placeholder_is_run(found, tree, selected, index - 1)
        parent = last_within(depths, before.depth, start(before.node))
        prove previous == parent or is_above(depths, previous, parent)
      } else {
        prove previous == first - 1 or is_above(depths, previous, first - 1)
      }
    }
  }
}

proof fn placeholders_are_runs<Node>(
  found: Tree<Entry<Node>>,
  tree: Tree<Node>,
  selected: Selection,
  position: Int,
) {
  require is_result(found, tree), found.selection == selected
  claim has_runs_of(found.rows, selected, position)

  reasons = selected.reasons
  depths = selected.depths.value
  prove every index, row in found.rows {
    if row.node is :hidden(run) and run.position == position {
      is_run_start(depths, reasons, position)
        and position + run.nodes == run_end(depths, reasons, depths[position], position)
    }
  } by {
    placeholder_is_run(found, tree, selected, index)
  }

  if is_run_start(depths, reasons, position) {
    row = found.rows[row_of(found.rows, position, found.rows.size)]

    // Any later node of the run would have a parent or a previous sibling in it.
    previous = last_within(depths, depths[position], position)
    if start(row.node) < position {
      prove start(row.node) <= previous and reasons[previous] is none
    }
  }
}

// A placeholder for one node that isn't barred would be a gap in the selection.
internal proof fn gaps_are_filled<Node>(found: Tree<Entry<Node>>, tree: Tree<Node>) {
  require is_result(found, tree)
  claim if found.selection is some(own) and own.fill_gaps { has_no_gaps(found.rows) }

  if found.selection is some(own) and own.fill_gaps {
    prove every index, row in found.rows {
      if row.node is :hidden(run) and run.nodes == 1 { run.openable == 0 }
    } by {
      placeholder_is_run(found, tree, own, index)
    }
  }
}
