// Trees that would overflow the stack of a recursive walk, or stall a quadratic one.
import tree_filter { Context, Kept, Placeholder, Reason, Row, Tree }

const size = 200_000
const everything = Context { before: size, after: size, below: size }

data Link { id: Int, next: List<Link> }

test "a very deep tree goes through every call" {
  chain = Tree.from_links([1], id => if id < size { [id + 1] } else { [] })
  nested: List<Link> = chain.to_nested((id, take next) => Link { id, next })
  tree = Tree.from_nested(nested, link => link.next)
  found = tree.filter(link => if link.id == size - 5 { :keep } else { :skip })
  expect found.size() == size - 4 and found.rows[size - 5].node.count() == 5
  expect tree.filter(_ => :keep_branch, everything).size() == size
}

test "a very wide tree can have every node as context" {
  tree = Tree.from_rows(List.filled_by(size, id => Row { depth: 0, node: id }))
  found = tree.filter(id => if id % 2 == 0 { :keep } else { :skip }, everything)
  expect found.rows.count(row => row.node is :kept(_)) == size
}

test "a reader pages through 200,000 matches under one root" {
  tree = Tree.from_rows(List.filled_by(size + 1, id => Row { depth: min(id, 1), node: id }))
  found = tree.filter(id => if id == 0 { :skip } else { :keep }, limit: 20)
  expect found.size() == 22
  expect found.rows[21] == Row { depth: 1, node: :hidden(all_matches(199_980, 21)) }

  opened = tree.open(found, 21, :last(5))
  more = tree.show_more(opened, 20)
  expect more.size() == 47
  expect more.rows[41] == Row { depth: 1, node: :hidden(all_matches(199_955, 41)) }

  matched = more.rows.filter_map(row => {
    if row.node is :kept(kept) and kept.reason == :matched { kept.node } else { none }
  })

  expect matched == List.filled_by(40, at => at + 1) + List.filled_by(5, at => size - 4 + at)
  expect [found, opened, more].all(result => result.total_matches() == size)
}

fn all_matches(count: Size, position: Size) -> Placeholder {
  Placeholder { siblings: count, nodes: count, matches: count, openable: count, position }
}

test "a limit doesn't bound the rows" {
  tree = Tree.from_rows(List.filled_by(size + 1, id => Row { depth: min(id, 1), node: id }))
  expect tree.filter(_ => :keep_branch, limit: 1).size() == size + 1
}

test "a very deep tree is opened at its far end" {
  tree = Tree.from_rows(List.filled_by(size, id => Row { depth: id, node: id }))
  found = tree.filter(id => if id >= size - 5 { :keep } else { :skip }, limit: 0)
  opened = tree.open(tree.show_more(found, 1), size - 4)
  expect opened.size() == size - 2 and opened.rows[size - 3].node.count() == 3
}

test "100,000 gaps under one root are filled" {
  tree = Tree.from_rows(List.filled_by(size + 1, id => Row { depth: min(id, 1), node: id }))
  found = tree.filter(id => if id % 2 == 1 { :keep } else { :skip }, fill_gaps: true)
  expect found.size() == size + 1 and found.total_matches() == size / 2
  for id, row in found.rows {
    reason: Reason = if id == 0 { :ancestor } else if id % 2 == 1 { :matched } else { :filler }
    expect row == Row { depth: min(id, 1), node: :kept(Kept { node: id, reason, position: id }) }
  }
}

test "a very deep tree has a gap filled at every level" {
  // The rows go down a chain, and then back up through a later sibling of each link.
  down = List.filled_by(size, id => Row { depth: id, node: id })
  tree = Tree.from_rows(down + down.reversed().map(row => Row { ..row, node: size }))
  found = tree.filter(id => if id == size - 1 { :keep } else { :skip }, fill_gaps: true)
  expect found.rows.count(row => row.node is :kept(kept) and kept.reason == :filler) == size
}
