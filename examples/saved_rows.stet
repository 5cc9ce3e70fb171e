// Gets a search's total from rows that were saved, and so have forgotten the search.

must not panic

import tree_filter { Entry, Row, Tree }

// The sum is an i128 so that no rows can overflow it, which `must not panic` asks for.
fn total_in(rows: [Row<Entry<Text>>]) -> i128 {
  rows.sum(row => match row.node {
    :kept(kept) => i128(if kept.reason == :matched { 1 } else { 0 })
    :hidden(run) => i128(run.matches)
  })
}

fn main() {
  names: List<Text> = ["a", "b", "c"]
  tree = Tree.from_rows(names.map(name => Row<Text> { depth: 0, node: name }))
  found = tree.filter(_ => :keep, limit: 1)
  saved = Tree.from_rows(found.rows)
  Console.print("The result reports {found.total_matches()}")
  Console.print("A tree of its rows reports {saved.total_matches()}")
  Console.print("Its rows add up to {total_in(saved.rows)}")
}
