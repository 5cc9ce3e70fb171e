#!/bin/sh
# Releases README.md's example of rows that were saved, with tests of its function `total_in`.
set -eu

. test/new_project.sh

readme_block stet 5 >src/main.stet
readme_block text 5 >expected.txt
cat >src/main.tests <<'END'
import local/tree_filter { Kept, OtherTree, Placeholder }

test "a tree that's made from a result's rows forgets the search, but the rows give its total" {
  names: List<Text> = ["a", "b", "c"]
  tree = Tree.from_rows(names.map(name => Row<Text> { depth: 0, node: name }))
  saved = Tree.from_rows(tree.filter(_ => :keep, limit: 1).rows)
  rest = Placeholder { siblings: 2, nodes: 2, matches: 2, openable: 2, position: 1 }
  expect saved.rows == [
    Row { depth: 0, node: :kept(Kept<Text> { node: "a", reason: :matched, position: 0 }) },
    Row { depth: 0, node: :hidden(rest) },
  ]

  expect saved.total_matches() == 0
  expect tree.open(saved, 1) fails OtherTree {}
  expect tree.show_more(saved, 1) fails OtherTree {}
  expect total_in(saved.rows) == 3
}
END
stet release
out/main | diff expected.txt -
