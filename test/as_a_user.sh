#!/bin/sh
# Adds the package to a new project, and releases two programs there. A user's build proves the
# package's guards again with less help from its claims, so it can fail where `stet prove` passes.
set -eu

package=$PWD
project=$(mktemp -d)
trap 'rm -rf "$project"' EXIT
cd "$project"

# Prints the first block in README.md that's marked with this language.
readme_block() {
  awk -v start='```'"$1" '$0 == start { on = 1; next } on && $0 == "```" { exit } on' \
    "$package/README.md"
}

stet new . tool empty
stet add "$package" local/tree_filter >added.txt 2>&1 || { cat added.txt; exit 1; }

# README.md accounts for these two.
grep -F 'has 2 loops that may not terminate' added.txt || { cat added.txt; exit 1; }

readme_block stet >src/main.stet
readme_block text >expected.txt
stet release
out/main | diff expected.txt -

# This one makes the other calls, with ids of Text and with closures that use a port.
cat >src/main.stet <<'END'
import local/tree_filter { Row, Tree }

data Branch { count: Size, branches: List<Branch> }

fn main() {
  roots: List<Text> = ["a"]
  links = Tree.from_links(roots, id => {
    Console.print("list {id}")
    if id == "a" { ["b", "c"] } else { [] }
  })

  tree = Tree.from_rows(links.rows.map(row => Row { depth: row.depth, node: row.node }))
  found = tree.filter(id => {
    Console.print("test {id}")
    if id == "b" { :bar } else { :keep }
  })

  nested: List<Branch> =
    found.to_nested((entry, take branches) => Branch { count: entry.count(), branches })
  Console.print("{nested.sum(root => root.branches.size)} under the root")
}
END
printf '%s\n' 'list a' 'list b' 'list c' 'test a' 'test b' 'test c' '2 under the root' >expected.txt
stet release
out/main | diff expected.txt -
