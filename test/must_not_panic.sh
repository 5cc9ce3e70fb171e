#!/bin/sh
# Releases programs that say `must not panic`, in a new project, and checks their answers.
set -eu

. test/new_project.sh

cat >src/written.stet <<'END'
import local/tree_filter { Entry, Tree }

// Writes a dot for each level, and a placeholder as [siblings nodes matches openable @position].
pub fn written<Node>(found: Tree<Entry<Node>>, name: fn(Node) -> Text) -> Text {
  var labels = List<Text>()
  for row in found.rows {
    var label = ""
    for _ in 0..row.depth { label.add(".") }
    label.add(match row.node {
      :kept(kept) => "{name(kept.node)} {kept.reason}"
      :hidden(run) => "[{run.siblings} {run.nodes} {run.matches} {run.openable} @{run.position}]"
    })

    labels.push(label)
  }

  labels.join("; ")
}
END

# Releases the program on standard input, which mustn't panic.
release() {
  {
    echo 'must not panic'
    echo 'import ./written { written }'
    cat
  } >src/main.stet
  stet release
}

# Checks that the program prints these lines, given the arguments in $1.
prints() {
  out/main $1 >printed.txt
  shift
  printf '%s\n' "$@" | diff - printed.txt
}

# The nodes are numbers.
release <<'END'
import local/tree_filter { Row, Tree }

fn main() {
  ids: List<Int> = [1, 2, 3]
  tree = Tree.from_rows(ids.map(id => Row<Int> { depth: 0, node: id }))
  found = tree.filter(id => if id == 1 { :keep } else { :skip })
  Console.print(written(tree.open(found, 1), id => "{id}"))
}
END
prints '' '1 matched; 2 opened; 3 opened'

# The position isn't known until the program runs.
release <<'END'
import local/tree_filter { NoPlaceholder, Row, Tree }

fn main() {
  ids: List<Int> = [1, 2, 3]
  tree = Tree.from_rows(ids.map(id => Row<Int> { depth: 0, node: id }))
  found = tree.filter(id => if id == 1 { :keep } else { :skip })
  for position in Env.args().filter_map(arg => arg.to_int()) {
    opened = tree.open(found, position) catch NoPlaceholder(refused) {
      Console.print("refused {refused.position}")
      continue
    }

    Console.print(written(opened, id => "{id}"))
  }
}
END
prints '-1 0 2 3 1' 'refused -1' 'refused 0' 'refused 2' 'refused 3' '1 matched; 2 opened; 3 opened'

# The nodes are text, and gaps are filled.
release <<'END'
import local/tree_filter { Row, Tree }

fn main() {
  names: List<Text> = ["tea", "Cup", "Pot"]
  tree = Tree.from_rows(names.map(name => Row<Text> { depth: 0, node: name }))
  found = tree.filter(name => if name == "tea" { :keep } else { :skip }, fill_gaps: true)
  Console.print(written(tree.open(found, 1, :last(1)), name => name))
}
END
prints '' 'tea matched; Cup filler; Pot opened'

# The nodes are borrowed from a nested tree.
release <<'END'
import local/tree_filter { Tree }

data Item { name: Text, items: List<Item> = [] }

fn main() {
  catalog: List<Item> = [Item { name: "Drinks", items: [Item { name: "tea" }] }]
  tree = Tree.from_nested(catalog, item => item.items)
  found = tree.filter(item => if item.name == "tea" { :keep } else { :skip }, limit: 0)
  opened = tree.open(found, 0, :first(1))
  Console.print(written(found, item => item.name))
  Console.print(written(opened, item => item.name))
  Console.print(written(tree.show_more(opened, 1), item => item.name))
}
END
prints '' '[1 2 1 1 @0]' 'Drinks opened; .[1 1 1 1 @1]' 'Drinks ancestor; .tea matched'
