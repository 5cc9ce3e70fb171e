// A result can outlive its tree and be compared, and a million matches can be paged through.
import local/tree_filter { Entry, NoPlaceholder, Row, Tree }

fn numbered(size: Size) -> Tree<Text> {
  Tree.from_rows(List.filled_by(size, id => Row { depth: min(id, 1), node: "{id}" }))
}

fn search(tree: Tree<Text>) -> Tree<Entry<Text>> {
  tree.filter(id => if id == "0" { :skip } else { :keep }, limit: 20)
}

fn small_search() -> Tree<Entry<Text>> { search(numbered(3)) }

fn main() {
  Console.print("{small_search() == small_search()}")
  tree = numbered(1_000_001)
  found = tree.show_more(tree.open(search(tree), 21, :last(5)), 20)
  Console.print("{found.size()} rows for {found.total_matches()} matches")
  Console.print("{tree.open(found, 41, :first(1 << 56)).size()} rows")
  _ = tree.open(found, 21) catch NoPlaceholder(refused) { Console.print("{refused}") }
}
