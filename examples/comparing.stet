// Compares what two results show, and not all that their nodes hold.
import tree_filter { Entry, Kept, Row, Tree }

data Item { name: Text, items: List<Item> = [] }

// The same rows, with a name in place of each item and all that it holds.
fn shown(found: Tree<Entry<read Item>>) -> List<Row<Entry<Text>>> {
  found.rows.map(row => {
    entry: Entry<Text> = match row.node {
      :kept(Kept { node, reason, position }) => :kept(Kept { node: node.name, reason, position })
      :hidden(run) => :hidden(run)
    }

    Row { depth: row.depth, node: entry }
  })
}

fn search(catalog: [Item]) -> Tree<Entry<read Item>> {
  tree = Tree.from_nested(catalog, item => item.items)
  tree.filter(item => if item.name.contains("tea") { :keep } else { :bar })
}

fn main() {
  secret: List<Item> = [Item { name: "tea", items: [Item { name: "Secret" }] }]
  private: List<Item> = [Item { name: "tea", items: [Item { name: "Private" }] }]
  Console.print("Equal rows: {search(secret).rows == search(private).rows}")
  Console.print("Show the same: {shown(search(secret)) == shown(search(private))}")
}
