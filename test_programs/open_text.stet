// Opens a placeholder, with gaps filled.

must not panic

import local/tree_filter { Row, Tree }
import ./outlines { written }

fn main() {
  names: List<Text> = ["tea", "Cup", "Pot"]
  tree = Tree.from_rows(names.map(name => Row<Text> { depth: 0, node: name }))
  found = tree.filter(name => if name == "tea" { :keep } else { :skip }, fill_gaps: true)
  Console.print(written(tree.open(found, 1, :last(1))))
}
