// The ids are Text, and the closures use a port.
import local/tree_filter { Row, Tree }

data Branch { count: Size, branches: List<Branch> }

fn main() {
  roots: List<Text> = ["a"]
  links = Tree.from_links(roots, id => {
    Console.print("list {id}")
    if id == "a" { ["b", "c"] } else { [] }
  })

  tree = Tree.from_rows(links.rows.map(row => Row { depth: row.depth, node: row.node }))
  found = tree.filter(id => {
    Console.print("test {id}")
    if id == "b" { :bar } else { :keep }
  })

  nested: List<Branch> =
    found.to_nested((entry, take branches) => Branch { count: entry.count(), branches })
  Console.print("{nested.sum(root => root.branches.size)} under the root")
}
