import tree_filter { Context, Row, Tree, Verdict }

// Reads a tree such as "a .b+ ..c!". A dot is one level, + keeps a node, * keeps its branch and !
// bars it.
fn parsed(outline: Str) -> Tree<Str> {
  Tree.from_rows(outline.words()
    .map(word => Row { depth: word.count("."), node: word.trim_chars(".") }))
}

fn by_suffix(name: Str) -> Verdict {
  if name.ends_with("+") { return :keep }
  if name.ends_with("*") { return :keep_branch }
  if name.ends_with("!") { :bar } else { :skip }
}

// Writes each node with its reason, and each placeholder as [siblings/nodes].
fn filtered(outline: Str, context: Context = Context {}) -> Text {
  words = parsed(outline).filter(by_suffix, context).rows.map(row => {
    label = match row.node {
      :kept(kept) => "{kept.node.trim_chars(ascii_set("+*!"))}:{kept.reason}"
      :hidden(run) => "[{run.siblings}/{run.nodes}]"
    }

    ".".repeat(row.depth) + label
  })

  words.join(" ")
}

test "a match comes with the path to it" {
  expect filtered("a .b ..c+") == "a:ancestor .b:ancestor ..c:matched"
  expect filtered("a+ .b ..c+") == "a:matched .b:ancestor ..c:matched"
}

test "each run of hidden siblings is one placeholder, which counts their descendants too" {
  expect filtered("a .b ..c .d .e+ ..f .g h i")
    == "a:ancestor .[2/3] .e:matched ..[1/1] .[1/1] [2/2]"
}

test "a tree with no match is one placeholder, and an empty tree stays empty" {
  expect filtered("a .b c") == "[2/3]"
  expect filtered("") == ""
}

test "a match in a barred branch is hidden, and brings no ancestors" {
  expect filtered("a .b! ..c+") == "[1/3]"
  expect filtered("a! .b+ c d+") == "[2/3] d:matched"
}

test "a branch that's kept is shown whole, apart from what's barred" {
  expect filtered("a* .b ..c .d! ..e .f g")
    == "a:matched .b:in_branch ..c:in_branch .[1/2] .f:in_branch [1/1]"
}

test "a match in a kept branch is still marked as one, with its path" {
  expect filtered("a* .b ..c+ ...d") == "a:matched .b:ancestor ..c:matched ...d:in_branch"
}

test "context below a match is counted from the nearest one, and leaves out what's barred" {
  expect filtered("a+ .b ..c .d! .e ..f+ ...g ....h", Context { below: 1 })
    == "a:matched .b:descendant ..[1/1] .[1/1] .e:ancestor ..f:matched ...g:descendant ....[1/1]"
}

test "siblings are shown on each side of a match, without their children" {
  expect filtered("a b .c d+ e .f g h", Context { before: 1, after: 2 })
    == "[1/1] b:sibling .[1/1] d:matched e:sibling .[1/1] g:sibling [1/1]"
}

test "cousins and an ancestor's siblings aren't context" {
  expect filtered("a .b c .d+ e .f", Context { before: 9, after: 9 })
    == "[1/2] c:ancestor .d:matched [1/2]"
}

test "a barred sibling is never context, and the next one takes its place" {
  expect filtered("a b c! d+ e! .f g h", Context { before: 1, after: 1 })
    == "[1/1] b:sibling [1/1] d:matched [1/2] g:sibling [1/1]"
}

test "a node that's context for two matches is shown once, with its first reason" {
  expect filtered("a+ b c+ d .e+ .f", Context { before: 2, after: 2 })
    == "a:matched b:sibling c:matched d:ancestor .e:matched .f:sibling"

  expect filtered("a+ .b+ .c", Context { after: 1, below: 1 })
    == "a:matched .b:matched .c:descendant"
}

test "the largest context shows every neighbor" {
  most: Size = 1 << 56
  expect filtered("a b+ .c ..d e", Context { before: most, after: most, below: most })
    == "a:sibling b:matched .c:descendant ..d:descendant e:sibling"
}

test "filtering a result again counts a placeholder as one node" {
  found = parsed("a .b .c d+").filter(by_suffix)
  expect found.rows.map(row => row.node.count()) == [3, 1]
  expect found.filter(_ => :skip).rows.map(row => row.node.count()) == [2]
}

test "the test sees each node once, in order, and nothing below a barred one" {
  var seen = List<Text>()
  _ = parsed("a .b! ..c ...d! ..e .f+ g").filter(name => {
    seen.push(name)
    by_suffix(name)
  })

  expect seen == ["a", "b!", "f+", "g"]
}

data Canceled { at: Text }

test "the test's failure reaches the caller" {
  tree = parsed("a .b .c")
  expect tree.filter(name => if name == "a" {
    :keep
  } else {
    fail Canceled { at: name }
  }) fails Canceled { at: "b" }
}
