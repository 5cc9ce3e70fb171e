// Trees that would overflow the stack of a recursive walk, or stall a quadratic one.
import tree_filter { Context, Row, Tree }

const size = 200_000
const everything = Context { before: size, after: size, below: size }

data Link { id: Int, next: List<Link> }

test "a very deep tree goes through every call" {
  chain = Tree.from_links([1], id => if id < size { [id + 1] } else { [] })
  nested: List<Link> = chain.to_nested((id, take next) => Link { id, next })
  tree = Tree.from_nested(nested, link => link.next)
  found = tree.filter(link => if link.id == size - 5 { :keep } else { :skip })
  expect found.size() == size - 4 and found.rows[size - 5].node.count() == 5
  expect tree.filter(_ => :keep_branch, everything).size() == size
}

test "a very wide tree can have every node as context" {
  tree = Tree.from_rows(List.filled_by(size, id => Row { depth: 0, node: id }))
  found = tree.filter(id => if id % 2 == 0 { :keep } else { :skip }, everything)
  expect found.rows.count(row => row.node is :kept(_)) == size
}
