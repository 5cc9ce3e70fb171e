// Searches with no limit. A name that ends in + is kept, * keeps its branch and ! bars it.
import tree_filter { Context, Row, Tree, Verdict }
import ./outlines { from_outline, written }

fn by_suffix(name: Text) -> Verdict {
  if name.ends_with("+") { return :keep }
  if name.ends_with("*") { return :keep_branch }
  if name.ends_with("!") { :bar } else { :skip }
}

fn filtered(outline: Str, context: Context = Context {}) -> Text {
  written(from_outline(outline).filter(by_suffix, context))
}

test "a match comes with the path to it" {
  expect filtered("a; .b; ..c+") == "a ancestor; .b ancestor; ..c+ matched"
  expect filtered("a+; .b; ..c+") == "a+ matched; .b ancestor; ..c+ matched"
}

test "each run of hidden siblings is one placeholder, which counts their descendants too" {
  expect filtered("a; .b; ..c; .d; .e+; ..f; .g; h; i")
    == "a ancestor; .[2 3 0 2 @1]; .e+ matched; ..[1 1 0 1 @5]; .[1 1 0 1 @6]; [2 2 0 2 @7]"
}

test "a tree with no match is one placeholder, and an empty tree stays empty" {
  expect filtered("a; .b; c") == "[2 3 0 2 @0]"
  expect filtered("") == ""
}

test "a match in a barred branch is hidden, and brings no ancestors" {
  expect filtered("a; .b!; ..c+") == "[1 3 0 1 @0]"
  expect filtered("a!; .b+; c; d+") == "[2 3 0 1 @0]; d+ matched"
}

test "a branch that's kept is shown whole, apart from what's barred" {
  expect filtered("a*; .b; ..c; .d!; ..e; .f; g")
    == "a* matched; .b in_branch; ..c in_branch; .[1 2 0 0 @3]; .f in_branch; [1 1 0 1 @6]"
}

test "a match in a kept branch is still shown as one, with its path" {
  expect filtered("a*; .b; ..c+; ...d") == "a* matched; .b ancestor; ..c+ matched; ...d in_branch"
}

test "context below a match is counted from the nearest one, and leaves out what's barred" {
  expect filtered("a+; .b; ..c; .d!; .e; ..f+; ...g; ....h", Context { below: 1 })
    == "a+ matched; .b descendant; ..[1 1 0 1 @2]; .[1 1 0 0 @3]; .e ancestor; "
      + "..f+ matched; ...g descendant; ....[1 1 0 1 @7]"
}

test "siblings are shown on each side of a match, without their children" {
  expect filtered("a; b; .c; d+; e; .f; g; h", Context { before: 1, after: 2 })
    == "[1 1 0 1 @0]; b sibling; .[1 1 0 1 @2]; d+ matched; e sibling; .[1 1 0 1 @5]; "
      + "g sibling; [1 1 0 1 @7]"
}

test "cousins and an ancestor's siblings aren't context" {
  expect filtered("a; .b; c; .d+; e; .f", Context { before: 9, after: 9 })
    == "[1 2 0 1 @0]; c ancestor; .d+ matched; [1 2 0 1 @4]"
}

test "a barred sibling is never context, and the next one takes its place" {
  expect filtered("a; b; c!; d+; e!; .f; g; h", Context { before: 1, after: 1 })
    == "[1 1 0 1 @0]; b sibling; [1 1 0 0 @2]; d+ matched; [1 2 0 0 @4]; g sibling; [1 1 0 1 @7]"
}

test "a node that's context for two matches is shown once, with its first reason" {
  expect filtered("a+; b; c+; d; .e+; .f", Context { before: 2, after: 2 })
    == "a+ matched; b sibling; c+ matched; d ancestor; .e+ matched; .f sibling"

  expect filtered("a+; .b+; .c", Context { after: 1, below: 1 })
    == "a+ matched; .b+ matched; .c descendant"
}

test "the largest context shows every neighbor" {
  most: Size = 1 << 56
  expect filtered("a; b+; .c; ..d; e", Context { before: most, after: most, below: most })
    == "a sibling; b+ matched; .c descendant; ..d descendant; e sibling"
}

test "the nodes can be borrowed text" {
  tree = Tree.from_rows("a b+".words().map(word => Row { depth: 0, node: word }))
  expect written(tree.filter(word => by_suffix(word))) == "[1 1 0 1 @0]; b+ matched"
}

test "filtering a result again counts a placeholder as one node" {
  found = from_outline("a; .b; .c; d+").filter(by_suffix)
  expect found.rows.map(row => row.node.count()) == [3, 1]
  expect found.filter(_ => :skip).rows.map(row => row.node.count()) == [2]
}

test "the test sees each node once, in order, and nothing below a barred one" {
  var seen = List<Text>()
  _ = from_outline("a; .b!; ..c; ...d!; ..e; .f+; g").filter(name => {
    seen.push(name)
    by_suffix(name)
  })

  expect seen == ["a", "b!", "f+", "g"]
}

data Canceled { at: Text }

test "the test's failure reaches the caller" {
  tree = from_outline("a; .b; .c")
  expect tree.filter(name => if name == "a" {
    :keep
  } else {
    fail Canceled { at: name }
  }) fails Canceled { at: "b" }
}
