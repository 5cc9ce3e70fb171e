// Makes every call, with numbers, text and borrowed nodes. It reads its options and steps when it
// runs, so its release covers all of them.

must not panic

import local/tree_filter { Context, Row, Siblings, Tree, Verdict }

data Item { name: Text, items: List<Item> = [] }
data BadArgument { at: Size }

fn number(at: Size) -> Int { Env.args().get(at)?.to_int() else fail BadArgument { at } }

fn count(at: Size) -> Size { Size.of(number(at)) else fail BadArgument { at } }

fn verdict(name: Str) -> Verdict { Verdict.from_name(name) else :skip }

fn browse<Node: Copy>(tree: Tree<Node>, test: fn(Node) -> Verdict) {
  context = Context { before: count(0), after: count(1), below: count(2) }
  found = tree.filter(test, context, limit: Size.of(number(3)), fill_gaps: number(4) == 1)
  for siblings in [Siblings.all, :first(count(5)), :last(count(5))] {
    more = tree.show_more(tree.open(found, number(6), siblings), count(7))
    counts: List<Size> = more.to_nested((entry, take _children) => entry.count())
    Console.print("{counts} with {more.total_matches()} match")
  }
}

fn main() {
  names: List<Text> = ["skip", "bar", "skip", "keep"]
  browse(Tree.from_links([0, 1, 2, 3], _ => []), id => verdict(names.get(id) else "skip"))
  browse(Tree.from_rows(names.map(name => Row<Text> { depth: 0, node: name })), verdict)
  items = names.map(name => Item { name })
  browse(Tree.from_nested(items, item => item.items), item => verdict(item.name))
}
