// What README.md says that a limit and a count don't promise.
import tree_filter { Context, Row, Tree }
import ./outlines { from_outline, written }

test "asking for one more match can show several more" {
  tree = from_outline("a; b; c; d; e; f")
  found = tree.filter(_ => :keep, Context { after: 1 }, limit: 1)
  expect written(found) == "a matched; b matched; [4 4 4 4 @2]"
  expect written(tree.show_more(found, 1))
    == "a matched; b matched; c matched; d matched; [2 2 2 2 @4]"
}

test "a limit doesn't bound the rows" {
  tree = Tree.from_rows(List.filled_by(200_001, id => Row { depth: min(id, 1), node: id }))
  expect tree.filter(_ => :keep_branch, limit: 1).size() == 200_001
}
