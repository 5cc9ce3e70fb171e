#!/bin/sh
# Releases README.md's example of comparing results, with tests of its function `shown`.
set -eu

. test/new_project.sh

readme_block stet 4 >src/main.stet
readme_block text 4 >expected.txt
cat >src/main.tests <<'END'
import local/tree_filter { Context, Placeholder, Verdict }

fn tea_search(catalog: [Item]) -> Tree<Entry<read Item>> {
  tree = Tree.from_nested(catalog, item => item.items)
  tree.filter(item => if item.name.contains("tea") { :keep } else { :bar })
}

fn one_root(name: Str, child: Str) -> List<Item> { [Item { name, items: [Item { name: child }] }] }

test "a barred child's name makes no difference, and the name of a node that's shown does" {
  secret = one_root("tea", "Secret")
  private = one_root("tea", "Private")
  green = one_root("green tea", "Secret")
  expect shown(tea_search(secret)) == shown(tea_search(private))
  expect shown(tea_search(secret)) != shown(tea_search(green))

  barred = Placeholder { siblings: 1, nodes: 1, matches: 0, openable: 0, position: 1 }
  [root, child] = tea_search(secret).rows else panic("there should be two rows")
  expect root.depth == 0 and root.node is :kept(kept) and kept.reason == :matched
  expect child.depth == 1 and child.node is :hidden(run) and run == barred

  // Equality itself still looks at all that a node holds.
  expect tea_search(secret).rows != tea_search(private).rows
}

type Few = Int where 0 <= it <= 2
data Step { climb: Few, verdict: Verdict, is_starred: Bool }

// Each item is named after its verdict, and may have a star too.
fn catalog_of(steps: [Step]) -> List<Item> {
  var rows = List<Row<Text>>(), deepest: Size = 0
  for step in steps {
    depth: Size = max(deepest - step.climb, 0)
    rows.push(Row { depth, node: step.verdict.name + if step.is_starred { "*" } else { "" } })
    deepest = depth + 1
  }

  Tree.from_rows(rows).to_nested((name, take items) => Item { name, items })
}

fn named_search(catalog: [Item], limit: Size?) -> Tree<Entry<read Item>> {
  Tree.from_nested(catalog, item => item.items).filter(item => {
    Verdict.from_name(item.name.trim_chars("*")) else panic("it's named after its verdict")
  }, Context { after: 1 }, limit)
}

// All that a reader could be shown.
fn page(found: Tree<Entry<read Item>>) -> List<Text> {
  found.rows.map(row => match row.node {
    :kept(kept) => "{row.depth} {kept.node.name} {kept.reason} {kept.position}"
    :hidden(run) => "{row.depth} {run}"
  })
}

test "a change to any node makes a difference exactly if a reader could see it" (
  steps: List<Step>,
  at: u8,
  step: Step,
  limit: Few?,
  other_limit: Few?,
) {
  if steps.is_empty() { return }
  var changed = copy steps
  edit node = changed[Int(at) % steps.size]
  node = each(step, Step { ..node, is_starred: not node.is_starred })
  before = catalog_of(steps)
  after = catalog_of(changed)
  one = named_search(before, limit)
  other = named_search(after, each(limit, other_limit))
  expect (shown(one) == shown(other)) == (page(one) == page(other))
}
END
stet release
out/main | diff expected.txt -

# With another main, it compares two searches of a chain 200,000 deep, within 10 seconds.
rm src/main.tests
readme_block stet 4 | sed '/^fn main/,$d' >src/main.stet
cat >>src/main.stet <<'END'
fn chain() -> List<Item> {
  ids = Tree.from_rows(List.filled_by(200_000, id => Row { depth: id, node: id }))
  ids.to_nested((id, take items) => Item { name: "{id}", items })
}

fn last_link(links: [Item]) -> Tree<Entry<read Item>> {
  tree = Tree.from_nested(links, item => item.items)
  tree.filter(item => if item.items.is_empty() { :keep } else { :skip })
}

fn main() {
  one = chain()
  other = chain()
  found = last_link(one)
  Console.print("{found.size()} rows, the same: {shown(found) == shown(last_link(other))}")
}
END
echo '200000 rows, the same: true' >expected.txt
stet build src/main.stet -o tmp/deep
timeout 10 tmp/deep | diff expected.txt -
