import tree_filter { Context, Placeholder, Verdict }
import ../tests/topics { DrawnNode, Few, Topic }

fn one_root(name: Str, child: Str) -> List<Item> { [Item { name, items: [Item { name: child }] }] }

test "a barred child's name makes no difference, and the name of a node that's shown does" {
  secret = one_root("tea", "Secret")
  private = one_root("tea", "Private")
  green = one_root("green tea", "Secret")
  expect shown(search(secret)) == shown(search(private))
  expect shown(search(secret)) != shown(search(green))

  barred = Placeholder { siblings: 1, nodes: 1, matches: 0, openable: 0, position: 1 }
  [root, child] = search(secret).rows else panic("there should be two rows")
  expect root.depth == 0 and root.node is :kept(kept) and kept.reason == :matched
  expect child.depth == 1 and child.node is :hidden(run) and run == barred

  // Equality itself still looks at all that a node holds.
  expect search(secret).rows != search(private).rows
}

data DrawnItem { node: DrawnNode, is_starred: Bool }

fn catalog_of(drawn: [DrawnItem]) -> List<Item> {
  topics.from_drawn(drawn.map(item => item.node)).map(topic => item_of(topic, drawn))
}

// Each item is named after its verdict, and may have a star too.
fn item_of(topic: Topic, drawn: [DrawnItem]) -> Item {
  Item {
    name: topic.verdict.name + if drawn[topic.id].is_starred { "*" } else { "" },
    items: topic.subtopics.map(subtopic => item_of(subtopic, drawn)),
  }
}

fn named_search(catalog: [Item], limit: Size?) -> Tree<Entry<read Item>> {
  Tree
    .from_nested(catalog, item => item.items)
    .filter(item => {
      Verdict.from_name(item.name.trim_chars("*")) else panic("it's named after its verdict")
    }, Context { after: 1 }, limit)
}

// All that a reader could be shown.
fn page(found: Tree<Entry<read Item>>) -> List<Text> {
  found.rows.map(row => match row.node {
    :kept(kept) => "{row.depth} {kept.node.name} {kept.reason} {kept.position}"
    :hidden(run) => "{row.depth} {run}"
  })
}

test "a change to any node makes a difference exactly if a reader could see it" (
  drawn: List<DrawnItem>,
  at: u8,
  replacement: DrawnItem,
  limit: Few?,
  other_limit: Few?,
) {
  if drawn.is_empty() { return }
  var changed = copy drawn
  edit item = changed[Int(at) % drawn.size]
  item = each(replacement, DrawnItem { ..item, is_starred: not item.is_starred })
  before = catalog_of(drawn)
  after = catalog_of(changed)
  one = named_search(before, limit)
  other = named_search(after, each(limit, other_limit))
  expect (shown(one) == shown(other)) == (page(one) == page(other))
}

fn chain() -> List<Item> {
  ids = Tree.from_rows(List.filled_by(200_000, id => Row { depth: id, node: id }))
  ids.to_nested((id, take items) => Item { name: "{id}", items })
}

fn last_link(links: [Item]) -> Tree<Entry<read Item>> {
  tree = Tree.from_nested(links, item => item.items)
  tree.filter(item => if item.items.is_empty() { :keep } else { :skip })
}

test "two searches of a chain 200,000 deep are compared quickly" {
  set_time_limit(10s)
  one = chain()
  other = chain()
  found = last_link(one)
  expect found.size() == 200_000
  expect shown(found) == shown(last_link(other))
}
