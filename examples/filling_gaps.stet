// Shows a node in place of "1 hidden".
import tree_filter { Row, Tree }

fn main() {
  names: List<Text> = ["Cocoa", "Green tea", "Juice", "Water", "Black tea"]
  tree = Tree.from_rows(names.map(name => Row<Text> { depth: 0, node: name }))
  found = tree.filter(name => if name.contains("tea") { :keep } else { :skip }, fill_gaps: true)
  for row in found.rows {
    match row.node {
      :kept(kept) => Console.print("{kept.node} ({kept.reason})")
      :hidden(run) => Console.print("... {run.nodes} hidden")
    }
  }
}
