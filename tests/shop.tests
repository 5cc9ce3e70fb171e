// Limits, counts, opening and showing more, on one small catalog.
import tree_filter { Context, Entry, Row, Tree, Verdict }

// A dot is one level.
const outline: List<Text> = [
  "Drinks", ".Cocoa", ".Green tea", ".Staff only", "..Staff tea", ".Water", ".Black tea",
  "Kitchen", ".Pans", ".Tea sets", "..Cup", "..Pot",
  "Drafts", ".Tea cozy",
]

fn shop() -> Tree<Text> {
  Tree.from_rows(outline.map(line => Row<Text> {
    depth: line.count("."),
    node: line.trim_chars("."),
  }))
}

fn verdict(name: Str) -> Verdict {
  if name is "Staff only" | "Drafts" { return :bar }
  if name == "Tea sets" { return :keep_branch }
  if name.lower_ascii().contains("tea") { :keep } else { :skip }
}

fn search(limit: Size? = none, context: Context = Context {}) -> Tree<Entry<Text>> {
  var calls = 0
  found = shop().filter(name => {
    calls += 1
    verdict(name)
  }, context, limit)

  expect calls == 12
  found
}

// Writes a placeholder as [siblings nodes matches openable @position].
fn written(found: Tree<Entry<Text>>) -> Text {
  expect found.total_matches() == 3
  labels = found.rows.map(
    row => ".".repeat(row.depth) + match row.node {
      :kept(kept) => "{kept.node} {kept.reason}"
      :hidden(run) => "[{run.siblings} {run.nodes} {run.matches} {run.openable} @{run.position}]"
    }
  )

  labels.join("; ")
}

const first_match = "Drinks ancestor; .[1 1 0 1 @1]; .Green tea matched; "
const two_matches = first_match + ".[2 3 0 1 @3]; .Black tea matched; "
const tea_sets = ".Tea sets matched; ..Cup in_branch; ..Pot in_branch; [1 2 0 0 @12]"
const kitchen = "Kitchen ancestor; .[1 1 0 1 @8]; " + tea_sets

test "a placeholder counts the siblings that aren't barred, and no barred node is a match" {
  expect written(search()) == two_matches + kitchen
}

test "a tree that isn't a result has no matches" { expect shop().total_matches() == 0 }

const most: Size = 1 << 56

test "a limit that takes in every match changes nothing" {
  expect written(search(each(3, 4, most))) == two_matches + kitchen
}

test "only the first matches are shown, and the rest are counted" {
  expect written(search(0)) == "[3 14 3 2 @0]"
  expect written(search(1)) == first_match + ".[3 4 1 2 @3]; [2 7 1 1 @7]"
}

const beside_first = first_match + ".[1 2 0 0 @3]; .Water sibling; .Black tea matched; "

test "a match past the limit is marked as one where it's context" {
  expect written(search(1, Context { after: 2 })) == beside_first + "[2 7 1 1 @7]"
}
