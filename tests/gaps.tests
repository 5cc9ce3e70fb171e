// Showing a node in place of a placeholder that would stand for it alone.
import tree_filter { Context, Entry, NoPlaceholder, Tree, Verdict }
import ./outlines { from_outline, written }

fn shop() -> Tree<Text> {
  from_outline(
    "Drinks; .Cocoa; .Green tea; .Juice; .Water; .Black tea; "
      + "Kitchen; .Pans; ..Wok; .Tea sets; ..Cup; Gift cards"
  )
}

fn verdict(name: Text) -> Verdict {
  if name == "Secret" { return :bar }
  if name.lower_ascii().contains("tea") { :keep } else { :skip }
}

fn search(limit: Size? = none) -> Tree<Entry<Text>> {
  shop().filter(verdict, limit: limit, fill_gaps: true)
}

const green_tea = "Drinks ancestor; .Cocoa filler; .Green tea matched; "

const filled = green_tea
  + ".[2 2 0 2 @3]; .Black tea matched; "
  + "Kitchen ancestor; .[1 2 0 1 @7]; .Tea sets matched; ..Cup filler; Gift cards filler"

test "gaps aren't filled unless the caller asks" {
  expect written(shop().filter(verdict))
    == "Drinks ancestor; .[1 1 0 1 @1]; .Green tea matched; .[2 2 0 2 @3]; .Black tea matched; "
      + "Kitchen ancestor; .[1 2 0 1 @7]; .Tea sets matched; ..[1 1 0 1 @10]; [1 1 0 1 @11]"
}

test "a placeholder for one node gives way to it, and one for more stays" {
  expect written(search()) == filled
}

test "a filler can't be opened" {
  position = each(1, 10, 11)
  expect shop().open(search(), position) fails NoPlaceholder { position }
}

test "context comes first, and the gaps that it leaves are filled" {
  expect written(shop().filter(verdict, Context { before: 1, below: 1 }, fill_gaps: true))
    == "Drinks ancestor; .Cocoa sibling; .Green tea matched; .Juice filler; .Water sibling; "
      + ".Black tea matched; Kitchen ancestor; .Pans sibling; ..Wok filler; .Tea sets matched; "
      + "..Cup descendant; Gift cards filler"
}

test "a gap that's left by opening is filled" {
  expect written(shop().open(search(), 3, :first(1)))
    == filled.replace(".[2 2 0 2 @3]", ".Juice opened; .Water filler")
  expect written(shop().open(search(), 3))
    == filled.replace(".[2 2 0 2 @3]", ".Juice opened; .Water opened")
  expect written(shop().open(search(), 7))
    == filled.replace(".[1 2 0 1 @7]", ".Pans opened; ..Wok filler")
}

test "a gap that's left by showing more is filled" {
  expect written(search(1)) == green_tea + ".[3 3 1 3 @3]; [2 6 1 2 @6]"
  more = shop().show_more(search(1), 1)
  expect written(more) == green_tea + ".[2 2 0 2 @3]; .Black tea matched; [2 6 1 2 @6]"
  expect written(shop().show_more(more, 1)) == filled
}

test "a tree with no match is only shown if it has one node" {
  expect written(from_outline("Cup").filter(verdict, fill_gaps: true)) == "Cup filler"
  expect written(from_outline("Cup; Pot").filter(verdict, fill_gaps: true)) == "[2 2 0 2 @0]"
  expect from_outline("").filter(verdict, fill_gaps: true).size() == 0
}

test "a barred node never fills a gap, in a search or after a step" {
  tree = from_outline("Tea; .Secret; Cup; Secret")
  found = tree.filter(verdict, fill_gaps: true)
  expect written(found) == "Tea matched; .[1 1 0 0 @1]; [2 2 0 1 @2]"
  expect written(tree.open(found, 2)) == "Tea matched; .[1 1 0 0 @1]; Cup opened; [1 1 0 0 @3]"
  expect tree.show_more(tree.filter(verdict, limit: 0, fill_gaps: true), 1).rows == found.rows
}

test "a match past the limit that fills a gap is shown as one, and isn't one more to show" {
  tree = from_outline("Teas; .Green tea; Cup; Pot; Teapot")
  found = tree.filter(verdict, limit: 1, fill_gaps: true)
  expect written(found) == "Teas matched; .Green tea matched; [3 3 1 3 @2]"
  expect found.total_matches() == 3
  expect written(tree.show_more(found, 1))
    == "Teas matched; .Green tea matched; [2 2 0 2 @2]; Teapot matched"
}

test "a filler takes an earlier reason if it gains one" {
  tree = from_outline("Green tea; Cup; Black tea")
  first = tree.filter(verdict, Context { before: 1 }, limit: 1, fill_gaps: true)
  opened = tree.open(first, 1, :last(1))
  expect written(opened) == "Green tea matched; Cup filler; Black tea matched"
  expect tree.show_more(opened, 0) == opened
  expect written(tree.show_more(opened, 1)) == "Green tea matched; Cup sibling; Black tea matched"
}

test "a barred id fills no gap under either of its parents, even in a kept branch" {
  links: List<List<Int>> = [[1, 2], [3], [3], []]
  tree = Tree.from_links([0], id => links[id])
  found = tree.filter(
    id => match id {
      0 => :keep_branch
      3 => :bar
      else => :skip
    },
    fill_gaps: true,
  )

  expect written(found) == "0 matched; .1 in_branch; ..[1 1 0 0 @2]; .2 in_branch; ..[1 1 0 0 @4]"
  expect tree.open(found, 2).rows == found.rows
}

// Writes the roots, each with its children in brackets.
fn bracketed(found: Tree<Entry<Text>>) -> Text {
  roots: List<Text> = found.to_nested((entry, take children) => {
    :kept(kept) = entry else return "hidden"
    "{kept.node} {kept.reason}" + if children.is_empty() { "" } else { " ({children.join(", ")})" }
  })

  roots.join(", ")
}

test "a result is nested with all that was opened and filled" {
  tree = from_outline("Drinks; .Cocoa; .green tea; Kitchen; .Pans; ..Wok; .teapot")
  once = tree.open(tree.filter(verdict, limit: 1, fill_gaps: true), 3)
  expect written(once)
    == "Drinks ancestor; .Cocoa filler; .green tea matched; Kitchen opened; .[2 3 1 2 @4]"
  expect bracketed(tree.open(once, 4, :first(1)))
    == "Drinks ancestor (Cocoa filler, green tea matched), "
      + "Kitchen opened (Pans opened (Wok filler), teapot matched)"
}
