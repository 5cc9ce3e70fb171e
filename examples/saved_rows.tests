import tree_filter { Context, Kept, OtherTree, Placeholder, Siblings, Verdict }
import ../tests/topics { DrawnNode, Few }

test "a tree that's made from a result's rows forgets the search, but the rows give its total" {
  names: List<Text> = ["a", "b", "c"]
  tree = Tree.from_rows(names.map(name => Row<Text> { depth: 0, node: name }))
  saved = Tree.from_rows(tree.filter(_ => :keep, limit: 1).rows)
  rest = Placeholder { siblings: 2, nodes: 2, matches: 2, openable: 2, position: 1 }
  expect saved.rows == [
    Row { depth: 0, node: :kept(Kept<Text> { node: "a", reason: :matched, position: 0 }) },
    Row { depth: 0, node: :hidden(rest) },
  ]

  expect saved.total_matches() == 0
  expect tree.open(saved, 1) fails OtherTree {}
  expect tree.show_more(saved, 1) fails OtherTree {}
  expect total_in(saved.rows) == 3
}

data Search {
  drawn: List<DrawnNode>,
  before: Few,
  after: Few,
  below: Few,
  limit: Few?,
  fill_gaps: Bool,
}

// To open, a click picks one of the placeholders by number.
type Click = open(u8, Siblings) | more(Few)

// Each node is the name of its verdict.
fn Search.tree(self) -> Tree<Text> {
  rows = topics.reading_order(topics.from_drawn(@drawn), 0)
  Tree.from_rows(rows.map(row => Row<Text> { depth: row.depth, node: row.node.verdict.name }))
}

fn clicked(tree: Tree<Text>, found: Tree<Entry<Text>>, click: Click) -> Tree<Entry<Text>> {
  runs = found.rows.filter_map(row => if row.node is :hidden(run) { run.position } else { none })
  match click {
    :open(_, _) if runs.is_empty() => found
    :open(pick, siblings) => tree.open(found, runs[Int(pick) % runs.size], siblings)
    :more(count) => tree.show_more(found, count)
  }
}

test "the rows give the total, after any search and any steps" (
  search: Search,
  clicks: List<Click>,
) {
  tree = search.tree()
  context = Context { before: search.before, after: search.after, below: search.below }
  var found = tree.filter(
    name => {
      Verdict.from_name(name) else panic("it's the name of its verdict")
    },
    context,
    search.limit,
    search.fill_gaps,
  )

  total = found.total_matches()
  for click in clicks { found = clicked(tree, found, click) }
  expect total_in(Tree.from_rows(found.rows).rows) == total
}
