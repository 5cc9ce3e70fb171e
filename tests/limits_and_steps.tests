// Limits, and the two steps: opening and showing more.
import tree_filter {
  Context, Entry, Kept, NoPlaceholder, OtherTree, Placeholder, Reason, Row, Siblings, Tree, Verdict,
}
import ./outlines { from_outline, written }

fn shop() -> Tree<Text> {
  from_outline(
    "Drinks; .Cocoa; .Green tea; .Staff only; ..Staff tea; .Water; .Black tea; "
      + "Kitchen; .Pans; .Tea sets; ..Cup; ..Pot; Drafts; .Tea cozy"
  )
}

fn verdict(name: Text) -> Verdict {
  if name is "Staff only" | "Drafts" { return :bar }
  if name == "Tea sets" { return :keep_branch }
  if name.lower_ascii().contains("tea") { :keep } else { :skip }
}

fn search(limit: Size? = none, context: Context = Context {}) -> Tree<Entry<Text>> {
  var calls = 0
  found = shop().filter(name => {
    calls += 1
    verdict(name)
  }, context, limit)

  expect calls == 12
  found
}

// Writes a result from the shop, whose total never changes.
fn page(found: Tree<Entry<Text>>) -> Text {
  expect found.total_matches() == 3
  written(found)
}

const first_match = "Drinks ancestor; .[1 1 0 1 @1]; .Green tea matched; "
const two_matches = first_match + ".[2 3 0 1 @3]; .Black tea matched; "
const tea_sets = ".Tea sets matched; ..Cup in_branch; ..Pot in_branch; [1 2 0 0 @12]"
const kitchen = "Kitchen ancestor; .[1 1 0 1 @8]; " + tea_sets

test "a placeholder counts the siblings that aren't barred, and no barred node is a match" {
  expect page(search()) == two_matches + kitchen
}

test "a tree that isn't a result has no matches" { expect shop().total_matches() == 0 }

const most: Size = 1 << 56

test "a limit that takes in every match changes nothing" {
  expect page(search(each(3, 4, most))) == two_matches + kitchen
}

test "only the first matches are shown, and the rest are counted" {
  expect page(search(0)) == "[3 14 3 2 @0]"
  expect page(search(1)) == first_match + ".[3 4 1 2 @3]; [2 7 1 1 @7]"
}

const beside_first = first_match + ".[1 2 0 0 @3]; .Water sibling; .Black tea matched; "

test "a match past the limit is shown as one where it's context" {
  expect page(search(1, Context { after: 2 })) == beside_first + "[2 7 1 1 @7]"
}

test "a position at which no placeholder starts is refused" {
  position = each(2, 5, 14, 0, 4, 8, 12, -1, Int.min_value(), Int.max_value())
  expect shop().open(search(1), position, each(Siblings.all, :first(0))) fails NoPlaceholder {
    position,
  }
}

test "the first or the last siblings are opened, and a barred one doesn't count" {
  found = search(1)
  expect page(shop().open(found, 3, :first(1)))
    == first_match + ".[1 2 0 0 @3]; .Water opened; .[1 1 1 1 @6]; [2 7 1 1 @7]"
  expect page(shop().open(found, 3, :last(1))) == two_matches + "[2 7 1 1 @7]"
  expect found == search(1)
}

test "asking for too many siblings opens them all, and asking for none changes nothing" {
  found = search(1)
  expect page(shop().open(found, 3, each(Siblings.all, :first(3), :first(most), :last(most))))
    == first_match + ".[1 2 0 0 @3]; .Water opened; .Black tea matched; [2 7 1 1 @7]"
  expect shop().open(found, 3, each(Siblings.first(0), :last(0))) == found
}

const open_kitchen =
  "Kitchen opened; .Pans opened; .Tea sets matched; ..[2 2 0 2 @10]; [1 2 0 0 @12]"

test "an opened node brings nothing with it, and its children can be opened in turn" {
  once = shop().open(search(1), 7)
  expect page(once) == first_match + ".[3 4 1 2 @3]; Kitchen opened; .[2 4 1 2 @8]; [1 2 0 0 @12]"
  twice = shop().open(once, 8)
  expect page(twice) == first_match + ".[3 4 1 2 @3]; " + open_kitchen
  expect shop().open(twice, 12) == twice
}

test "asking for every hidden match, or for more, gives the answer with no limit" {
  expect page(shop().show_more(search(0), each(3, 4, most))) == two_matches + kitchen
}

test "asking for no more changes nothing" {
  found = shop().open(search(1), 7)
  expect shop().show_more(found, 0) == found
}

test "a match that's shown already doesn't count as one more" {
  expect page(shop().show_more(search(1, Context { after: 2 }), 1)) == beside_first + kitchen
}

test "asking for one more match can show several more" {
  tree = from_outline("a; b; c; d; e; f")
  found = tree.filter(_ => :keep, Context { after: 1 }, limit: 1)
  expect written(found) == "a matched; b matched; [4 4 4 4 @2]"
  expect written(tree.show_more(found, 1))
    == "a matched; b matched; c matched; d matched; [2 2 2 2 @4]"
}

test "what was opened stays open, and takes an earlier reason if it gains one" {
  found = shop().open(shop().open(search(1), 7), 8)
  expect page(shop().show_more(found, 1)) == two_matches + open_kitchen
  expect page(shop().show_more(found, 2))
    == two_matches + "Kitchen ancestor; .Pans opened; " + tea_sets
}

test "with no match hidden, asking for one more still lifts the limit" {
  found = shop().show_more(shop().open(shop().open(search(1), 7), 8), 1)
  expect shop().show_more(found, 0) == found
  expect page(shop().show_more(found, 1))
    == two_matches + "Kitchen ancestor; .Pans opened; " + tea_sets
}

test "a result is refused by a tree of another shape, and so are rows that no search returned" {
  found = search(1)
  flat = Tree.from_rows(shop().rows.map(row => Row { ..row, depth: 0 }))
  shorter = Tree.from_rows(copy shop().rows[..13])
  expect flat.open(found, 3) fails OtherTree {}
  expect flat.show_more(found, 0) fails OtherTree {}
  expect shorter.open(found, 3) fails OtherTree {}
  expect shop().open(Tree.from_rows(found.rows), 3) fails OtherTree {}
}

test "an id that's listed twice is a match in each place" {
  links: List<List<Int>> = [[1, 1], [2], []]
  tree = Tree.from_links([0], id => links[id])
  found = tree.filter(id => if id == 2 { :keep } else { :skip }, limit: 1)
  expect found.total_matches() == 2
  expect written(found) == "0 ancestor; .1 ancestor; ..2 matched; .[1 2 1 1 @3]"
  expect written(tree.show_more(found, 1))
    == "0 ancestor; .1 ancestor; ..2 matched; .1 ancestor; ..2 matched"
}

test "results with equal rows are only equal if they have the same limit" {
  tree = from_outline("tea; Cup; Pot")
  unlimited = tree.filter(verdict)
  limited = tree.filter(verdict, limit: 1)
  expect written(unlimited) == "tea matched; [2 2 0 2 @1]"
  expect limited.rows == unlimited.rows and limited != unlimited
  expect tree.show_more(limited, 1) == unlimited
}

test "other nodes in the same shape aren't refused, and get the old nodes' reasons" {
  found = from_outline("tea; Cup; Pot").filter(verdict)
  opened = from_outline("Assam; Mug; teapot").open(found, 1)
  expect written(opened) == "Assam matched; Mug opened; teapot opened"
  expect opened.total_matches() == 1
}

test "a result can itself be searched, and then opened" {
  first = from_outline("green tea; Cup; Pot; black tea").filter(verdict)
  expect written(first) == "green tea matched; [2 2 0 2 @1]; black tea matched"

  second = first.filter(entry => {
    if entry is :kept(kept) and kept.node == "black tea" { :keep } else { :skip }
  })

  before = Placeholder { siblings: 2, nodes: 2, matches: 0, openable: 2, position: 0 }
  expect second.total_matches() == 1
  expect second.rows == [Row { depth: 0, node: :hidden(before) }, kept_row(first, 2, :matched)]
  expect first.open(second, 0).rows
    == [kept_row(first, 0, :opened), kept_row(first, 1, :opened), kept_row(first, 2, :matched)]
}

// The row that shows this entry of a result, when that result is searched.
fn kept_row(found: Tree<Entry<Text>>, position: Size, reason: Reason) -> Row<Entry<Entry<Text>>> {
  Row { depth: 0, node: :kept(Kept { node: found.rows[position].node, reason, position }) }
}

test "an empty tree has nothing more to show, and nothing to open" {
  tree = from_outline("")
  found = tree.filter(verdict, limit: 0)
  expect found.size() == 0 and found.total_matches() == 0
  expect tree.show_more(found, 5).size() == 0
  expect tree.open(found, 0) fails NoPlaceholder { position: 0 }
}

test "the failures say what's wrong" {
  expect "{NoPlaceholder { position: 5 }}" == "no placeholder starts at position 5"
  expect "{OtherTree {}}" == "the result didn't come from a search of this tree"
}
