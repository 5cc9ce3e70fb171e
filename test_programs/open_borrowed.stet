// Takes both steps, on nodes that are borrowed from a nested tree.

must not panic

import local/tree_filter { Tree }
import ./outlines { written }

data Item { name: Text, items: List<Item> = [] }

Item is Shown {
  fn text(self) -> Text { @name }
}

fn main() {
  catalog: List<Item> = [Item { name: "Drinks", items: [Item { name: "tea" }] }]
  tree = Tree.from_nested(catalog, item => item.items)
  found = tree.filter(item => if item.name == "tea" { :keep } else { :skip }, limit: 0)
  opened = tree.open(found, 0, :first(1))
  Console.print(written(found))
  Console.print(written(opened))
  Console.print(written(tree.show_more(opened, 1)))
}
