#!/bin/sh
# Adds the package to a new project, and releases some programs there.
set -eu

. test/new_project.sh

# This one has ids of Text, and closures that use a port.
cat >src/main.stet <<'END'
import local/tree_filter { Row, Tree }

data Branch { count: Size, branches: List<Branch> }

fn main() {
  roots: List<Text> = ["a"]
  links = Tree.from_links(roots, id => {
    Console.print("list {id}")
    if id == "a" { ["b", "c"] } else { [] }
  })

  tree = Tree.from_rows(links.rows.map(row => Row { depth: row.depth, node: row.node }))
  found = tree.filter(id => {
    Console.print("test {id}")
    if id == "b" { :bar } else { :keep }
  })

  nested: List<Branch> =
    found.to_nested((entry, take branches) => Branch { count: entry.count(), branches })
  Console.print("{nested.sum(root => root.branches.size)} under the root")
}
END
printf '%s\n' 'list a' 'list b' 'list c' 'test a' 'test b' 'test c' '2 under the root' >expected.txt
stet release
out/main | diff expected.txt -

# A result can outlive its tree and be compared, and a million matches can be paged through.
cat >src/main.stet <<'END'
import local/tree_filter { Entry, NoPlaceholder, Row, Tree }

fn numbered(size: Size) -> Tree<Text> {
  Tree.from_rows(List.filled_by(size, id => Row { depth: min(id, 1), node: "{id}" }))
}

fn search(tree: Tree<Text>) -> Tree<Entry<Text>> {
  tree.filter(id => if id == "0" { :skip } else { :keep }, limit: 20)
}

fn small_search() -> Tree<Entry<Text>> { search(numbered(3)) }

fn main() {
  Console.print("{small_search() == small_search()}")
  tree = numbered(1_000_001)
  found = tree.show_more(tree.open(search(tree), 21, :last(5)), 20)
  Console.print("{found.size()} rows for {found.total_matches()} matches")
  Console.print("{tree.open(found, 41, :first(1 << 56)).size()} rows")
  _ = tree.open(found, 21) catch NoPlaceholder(refused) { Console.print("{refused}") }
}
END
printf '%s\n' true '47 rows for 1000000 matches' '1000001 rows' \
  'no placeholder starts at position 21' >expected.txt
stet release
out/main | diff expected.txt -
