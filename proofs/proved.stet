// The terms and lemmas that only the proofs in proved.stet need.

part of proved

// Whether each row's children are its topic's subtopics.
spec fn lists_subtopics(rows: [Row<read Topic>]) -> Bool {
  every at, row in rows { identical(children_in(rows, at), row.node.subtopics) }
}

spec fn copies(built: [Row<Topic>], rows: [Row<read Topic>]) -> Bool {
  built.size == rows.size and every at, row in rows {
    built[at].depth == row.depth
      and built[at].node.id == row.node.id
      and identical(built[at].node.subtopics, children_in(built, at))
  }
}

proof fn copies_are_equal(built: [Row<Topic>], rows: [Row<read Topic>], from: Int, depth: Int) {
  require lists_subtopics(rows), copies(built, rows), 0 <= from <= rows.size
  decreases rows.size - from
  claim identical(family(built, from, depth), family(rows, from, depth))

  if from < rows.size {
    copies_are_equal(built, rows, from + 1, depth)
    copies_are_equal(built, rows, from + 1, depth + 1)
  }
}

// Whether the selection is for this tree, and each node that it doesn't bar has the test's verdict.
spec fn obeys_test(
  selected: Selection,
  rows: [Row<Int>],
  depths: [Size],
  test: fn(Int) -> Verdict,
) -> Bool {
  selected.depths.value == depths
    and selected.verdicts.size == rows.size
    and every at, row in rows {
      selected.verdicts[at] == :bar or selected.verdicts[at] == test(row.node)
    }
}
