// Shows the first match, opens a placeholder, and then shows one more match.
import tree_filter { Entry, Tree }

data Item { name: Text, items: List<Item> = [] }

fn shelf(name: Str, products: [Str]) -> Item {
  Item { name, items: products.map(product => Item { name: product }) }
}

fn print(title: Str, found: Tree<Entry<read Item>>) {
  Console.print("{title}, of {found.total_matches()} matches:")
  for row in found.rows {
    label = match row.node {
      :kept(kept) => "{kept.node.name} ({kept.reason})"
      :hidden(run) => "... {run.nodes} hidden at {run.position}, {run.matches} matching"
    }

    Console.print("  ".repeat(row.depth + 1) + label)
  }
}

fn main() {
  catalog: List<Item> = [
    shelf("Drinks", ["Green tea", "Water", "Black tea"]),
    shelf("Kitchen", ["Pans", "Glass teapot"]),
  ]

  tree = Tree.from_nested(catalog, item => item.items)
  first = tree.filter(item => if item.name.contains("tea") { :keep } else { :skip }, limit: 1)
  print("The first", first)

  // The reader clicks on the placeholder at position 4, and then asks for one more match.
  opened = tree.open(first, 4)
  print("Opened", opened)
  print("One more", tree.show_more(opened, 1))
}
