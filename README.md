# tree_filter

This Stet package cuts any tree down to its matches and the paths that lead to them, so that someone
who searches a catalog or an outline sees each match in its place. It gives the reason why each node
is there, and replaces each run of hidden siblings with a counted placeholder. It can also add a
match's neighbors, or show just the first matches and let the reader open the rest.

## Searching a tree
Add the package to your project with `stet add PATH_TO_THIS_FOLDER local/tree_filter`. Then put this
in src/main.stet, and run it with `stet run`.

```stet
import local/tree_filter { Context, Tree }

data Item { name: Text, items: List<Item> = [] }

fn main() {
  drinks: List<Item> = ["Cocoa", "Coffee", "Tea", "Water"].map(name => Item { name })
  catalog: List<Item> = [
    Item { name: "Drinks", items: drinks },
    Item { name: "Drafts", items: [Item { name: "Tea cozy" }] },
  ]

  tree = Tree.from_nested(catalog, item => item.items)
  found = tree.filter(item => {
    if item.name == "Drafts" { return :bar }
    if item.name.contains("Tea") { :keep } else { :skip }
  }, Context { before: 1 })

  for row in found.rows {
    label = match row.node {
      :kept(kept) => "{kept.node.name} ({kept.reason})"
      :hidden(run) => "... {run.nodes} hidden"
    }

    Console.print("  ".repeat(row.depth) + label)
  }
}
```
```text
Drinks (ancestor)
  ... 1 hidden
  Coffee (sibling)
  Tea (matched)
  ... 1 hidden
... 2 hidden
```

Read the [warnings](#warnings) before you bar secrets, or keep, compare or save results.

For a larger catalog, run `stet run demo/main.stet -- tea` in this folder. The demo and the programs in
[examples/](examples) import `tree_filter`, where yours import `local/tree_filter`. To work on the
package itself, start with [AGENTS.md](AGENTS.md).

## What's proved
These hold for any tree, test and options, after a search and after any series of steps. A step is
opening a placeholder or showing more.
- Every match within the limit is shown, and every node that's shown has all of its ancestors.
- Nodes keep their values, their depths and their order.
- No node of a barred branch has a row in the result.
- Each placeholder stands for one whole run of hidden siblings, in its place, and its four counts are
  right. The nodes shown plus the nodes counted in placeholders equal the size of the original tree.
- Outside barred branches, a node is shown exactly if a [reason](#results) applies, and is given the first
  that does. But a [match past the limit](#limits-and-steps) is only shown where a skipped node would be.
- The total is the number of matches outside barred branches. It equals the nodes whose reason is
  `:matched` plus the matches counted in placeholders.
- With `fill_gaps`, a placeholder only stands for one node if that node is barred. Without it, no node
  is a filler.

These are proved of the calls themselves.
- `open` fails exactly if no placeholder starts at the position, and `show_more` never fails. Each
  changes just what's [described below](#limits-and-steps), and hides no node that was shown.
- In a search, `fill_gaps` only changes the rows that would be placeholders for one node.
- `from_nested` and `from_links` give just your roots, and under each node just its own children, in
  your order. `to_nested` builds each node from what was built for its own children, in order.
- `from_links` never goes round a cycle, and only reports one that can really be reached from a root.
- `from_rows` accepts just the rows that skip no level, and leaves them as they are. Otherwise it
  reports the first that does.
- No call panics unless your function does, or memory runs out. Apart from `from_nested` and
  `from_links`, every call ends if your function does.

[proved.stet](proved.stet) also takes one nested type in, through a search with no limit or filling,
and out again. It proves the first four rules above in terms of the nested nodes, leaving out a
placeholder's `matches` and `openable`, and that nodes which aren't filtered come back as they were.

The proofs have limits. They assume that a step is given the tree that was searched. They're checked
with Int nodes and that nested type, though the code is the same for other types. They cover functions
of yours that change nothing and use no port, and say nothing about a call that never returns.

## What's only tested
- The walks in `from_nested` and `from_links` end.
- Your functions are called when this page says, and may have effects. A failure of the test, or of
  `from_links`'s `children`, reaches you. Your other functions aren't allowed to fail.
- Nothing below a barred node, apart from the number of nodes, affects a result's reasons, counts or
  positions.
- A step refuses a tree of another shape, and rows that have forgotten their search.
- Trees that are 200,000 nodes deep or wide work.
- The examples print what they should, and their ways to compare results and to total saved rows are right.
- A new project can add the package and be released. That includes one that says `must not panic` and
  makes every call, when its nodes are numbers, text or borrowed from a nested tree.

Searches and steps are also compared with a plain recursive model, on every tree of up to five nodes
(four for steps) and on larger generated ones.

## Warnings
**What you bar may still leak.** Placeholders and positions count barred nodes, and `openable` tells how
many siblings are barred, so a reader can learn that something is there, and how large it is.
`kept.node` is your own value, which still holds any barred children, so show or save its fields and
not the whole node. An id with several parents is only hidden under those that are barred, so to hide
it everywhere, bar the id itself.

**Take steps on the tree that you searched, and search again when your data changes.** A result
remembers the test's answers by position, and doesn't hold the hidden nodes. A tree of another shape is
refused with `OtherTree`. But other nodes in the same shape get the old nodes' reasons and bars, so a
step can show a node that your test would bar.

**To narrow a search, filter the original tree again.** If you filter a result, each of its placeholders
counts as one node, and the new counts and positions are of that result's rows.

**A limit doesn't bound the rows,** or the matches that are shown, so don't take it for the size of a page.
If the first match keeps a branch with 200,000 nodes below it, a limit of 1 gives 200,001 rows. More
matches than you asked for can appear as context, in a kept branch or to fill a gap. With six matching
roots, `after: 1` and a limit of 1, you see two, and after asking for 1 more you see four.

**Don't compare results with `==`,** or the rows of a nested tree. Two results are equal only if they
remember the same search. Comparing rows compares all that each kept node holds, even hidden and barred
children, in time that grows with the square of the depth. Instead, replace each node with just the
fields that you show, and compare those rows, as `shown` does in
[examples/comparing.stet](examples/comparing.stet). If your nodes hold nothing but what you show, as
numbers and text do, you can compare `rows` as they are.

**Saved rows forget their search.** A tree that's made from a result's `rows` has a `total_matches()` of 0,
with no failure, and a step refuses it with `OtherTree`. To get the total from rows, count the nodes
whose reason is `:matched` and add each placeholder's `matches`, as `total_in` does in
[examples/saved_rows.stet](examples/saved_rows.stet). To go on taking steps, keep the result itself in
memory, or repeat the search with the same tree, test and options, and then repeat its steps in order.

**Two walks may not end,** which `stet add` reports as two loops that may not terminate. They go on for
as long as your `children` gives them more nodes.
- `from_nested` ends if `children` returns a list that the node itself holds. It doesn't look for
  cycles, so if `children` looks nodes up in a table, use `from_links`.
- `from_links` ends if there's a limit to the ids that can be reached. But a few dozen ids that are
  shared at every level can make billions of rows. If the links come from outside, count the calls in
  `children`, and fail when there are too many.

## Reference
### Trees
A `Tree` has any number of roots. Its `rows` list the nodes in reading order, each with its `depth`, and a
node's index there is its position. Make a tree once, and filter it as often as you like.

| Call | What it does |
|-|-|
| `Tree.from_nested(roots, children)` | Borrows nodes that hold their children in a list. |
| `Tree.from_links(roots, children)` | Follows ids into a table or an arena. An id appears, with its whole branch, in each place where it's listed. It fails with `Cycle` if an id is its own ancestor. |
| `Tree.from_rows(rows)` | Takes a `Row { depth, node }` for each node of an outline, or of a tree that you walk yourself. It fails with `NoParent` if a row skips a level. |
| `tree.to_nested(build)` | Rebuilds a tree in a nested type of yours, from each node and its finished children. Give the result a type, such as `List<Branch>`. |
| `tree.size()` | Returns the number of rows. |

### Filtering
`tree.filter(test, context, limit, fill_gaps)` returns a result, and needs only the test. That's called
once for each node, in reading order and whatever the limit, but never below a barred one.

| The test returns | Meaning |
|-|-|
| `:keep` | The node is a match. |
| `:keep_branch` | It's a match, and all that's below it is shown too, unless it's barred. |
| `:skip` | It's no match, but may be shown for the sake of one. |
| `:bar` | Neither it nor anything below it is a match, or is shown for any reason. |

A `Context { before, after, below }` adds that many siblings before and after each match, and that
many levels below it. Each is 0 by default, and `tree.size()` is enough for all of them. A barred
sibling is passed over, and the next one takes its place.

With `fill_gaps: true`, a placeholder for just one node gives way to that node, in the search and after
each step ([example](examples/filling_gaps.stet)). The node brings nothing with it. A barred node never
fills a gap, so you can still get "1 hidden", with an `openable` of 0.

### Results
A result is a tree of entries, and `found.total_matches()` counts its matches, shown or not. An entry is
`:kept(Kept { node, reason, position })` or `:hidden(run)`, where `run` is a `Placeholder`.
`entry.count()` is how many original nodes it stands for, and positions are those of the original tree.

| Reason, in order | Meaning |
|-|-|
| `:matched` | The test kept the node. |
| `:ancestor` | There's a match below it, within the limit. |
| `:in_branch` | It's in a branch that was kept whole. |
| `:descendant` | It's context below a match. |
| `:sibling` | It's context beside a match. |
| `:opened` | A placeholder that hid it was opened. |
| `:filler` | It fills a gap. |

| A placeholder's field | Meaning |
|-|-|
| `siblings` | The length of the hidden run. |
| `nodes` | Those siblings and all of their descendants. |
| `matches` | How many of those nodes are matches. |
| `openable` | How many of the siblings aren't barred. |
| `position` | Where the first of them is. |

### Limits and steps
With a `limit`, the first that many matches in reading order are shown with their ancestors, context and
kept branches. A later match brings nothing with it. It's shown only where a skipped node would be, but
its reason is still `:matched`, even if it was opened or fills a gap.

`tree.open(found, position, siblings)` opens the placeholder at that position, or fails with
`NoPlaceholder` if none starts there. It shows `:all` of the siblings by default, or `:first(n)` or
`:last(n)`. Barred ones stay hidden, and don't use up `n`. An opened node brings nothing with it, so its
children become a placeholder, which can be opened in turn.

`tree.show_more(found, count)` raises the limit just far enough to take in the first `count` matches that
are hidden now, or lifts it if fewer are hidden. The answer is that of a search with the new limit, with
all that was opened still shown. A `count` of 0 changes nothing.

Steps can come in any order, and never call the test ([example](examples/steps.stet)). Each returns a new
result, so to let a reader go back, keep the earlier one.

### Time and memory
Both grow in step with the number of rows, and no call recurses, so any depth is fine. In
[bench/main.stet](bench/main.stet), a search or a step on ten million nodes takes about a second or
less. Besides its rows, a result holds a byte or two for each node of the original tree, and the results
of one search share nine more.
