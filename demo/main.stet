// Searches a shop's catalog for the word that it's given, and shows each match in its place.
import tree_filter { Context, Entry, Tree, Verdict }

data Item { name: Text, items: List<Item> = [], is_private: Bool = false }

fn shelf(name: Str, products: [Str]) -> Item {
  Item { name, items: products.map(product => Item { name: product }) }
}

fn catalog() -> List<Item> {
  kitchen: List<Item> = [
    shelf("Pans", ["Frying pan", "Saucepan", "Wok"]),
    shelf("Tableware", ["Bowl", "Fork", "Mug", "Plate", "Teapot", "Tray", "Tumbler"]),
  ]

  pantry: List<Item> = [
    shelf("Coffee", ["Decaf", "Espresso"]),
    shelf("Spices", ["Cumin", "Pepper"]),
    shelf("Tea", ["Assam", "Sencha"]),
  ]

  [
    Item { name: "Kitchen", items: kitchen },
    Item { name: "Pantry", items: pantry },
    Item { ..shelf("Unreleased", ["Tea cozy"]), is_private: true },
    shelf("Garden", ["Hose", "Spade"]),
  ]
}

// A shelf that matches is shown with all that's on it. What's private is never shown.
fn verdict(item: Item, word: Str) -> Verdict {
  if item.is_private { return :bar }
  if item.name.lower_ascii().contains(word.lower_ascii()) { :keep_branch } else { :skip }
}

fn label(entry: Entry<read Item>) -> Text {
  match entry {
    :kept(kept) => "{kept.node.name} ({kept.reason})"
    :hidden(run) => "... {run.nodes} hidden"
  }
}

fn search(word: Str) -> List<Text> {
  items = catalog()
  tree = Tree.from_nested(items, item => item.items)
  found = tree.filter(item => verdict(item, word), Context { before: 1, after: 1 })
  found.rows.map(row => "  ".repeat(row.depth) + label(row.node))
}

fn main() -> u8 {
  [word] = Env.args() else {
    Log.line("give one word to search for, such as tea")
    return 2
  }

  for line in search(word) { Console.print(line) }
  0
}
