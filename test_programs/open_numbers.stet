// Opens position 1, and then positions that aren't known until the program runs.

must not panic

import local/tree_filter { NoPlaceholder, Row, Tree }
import ./outlines { written }

fn main() {
  ids: List<Int> = [1, 2, 3]
  tree = Tree.from_rows(ids.map(id => Row<Int> { depth: 0, node: id }))
  found = tree.filter(id => if id == 1 { :keep } else { :skip })
  Console.print(written(tree.open(found, 1)))
  for position in Env.args().filter_map(arg => arg.to_int()) {
    opened = tree.open(found, position) catch NoPlaceholder(refused) {
      Console.print("refused {refused.position}")
      continue
    }

    Console.print(written(opened))
  }
}
