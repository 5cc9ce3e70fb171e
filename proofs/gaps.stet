// The terms and lemmas that line a search's rows up with those that it has when gaps are filled.

part of proved

spec fn is_filled_twin(plain: Tree<Entry<Int>>, filled: Tree<Entry<Int>>, tree: Tree<Int>) -> Bool {
  was = plain.selection else return false
  now = filled.selection else return false
  is_result(plain, tree)
    and is_result(filled, tree)
    and now.depths.value == was.depths.value
    and now.verdicts.value == was.verdicts.value
    and now.reasons == terms.filled(was.depths.value, was.verdicts.value, was.reasons, true)
}

// Two rows that start at the same node also end together.
proof fn row_lines_up(
  plain: Tree<Entry<Int>>,
  filled: Tree<Entry<Int>>,
  tree: Tree<Int>,
  index: Int,
) {
  require is_filled_twin(plain, filled, tree),
    0 <= index < plain.rows.size,
    index < filled.rows.size
  require start(plain.rows[index].node) == start(filled.rows[index].node)
  claim becomes(plain.rows[index], filled.rows[index])

  if plain.selection is some(was)
      and filled.selection is some(now)
      and plain.rows[index].node is :hidden(run) {
    placeholder_is_run(plain, tree, was, index)
    if not is_gap(was.depths.value, was.verdicts.value, was.reasons, run.position) {
      prove every at in run.position..run.position + run.nodes { now.reasons[at] is none } by {
        runs.run_starts_once(was.depths.value, was.reasons, run.position, at)
      }

      placeholder_is_run(filled, tree, now, index)
    }
  }
}

proof fn rows_line_up(
  plain: Tree<Entry<Int>>,
  filled: Tree<Entry<Int>>,
  tree: Tree<Int>,
  count: Int,
) {
  require is_filled_twin(plain, filled, tree), 0 <= count <= plain.rows.size
  decreases count
  claim count <= filled.rows.size and (count == filled.rows.size) == (count == plain.rows.size)
  claim every at in 0..count { becomes(plain.rows[at], filled.rows[at]) }

  if count > 0 {
    rows_line_up(plain, filled, tree, count - 1)
    row_lines_up(plain, filled, tree, count - 1)
  }
}
