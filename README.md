# tree_filter

Cuts any tree down to its matches and the paths that lead to them, so that each hit in a catalog or
an outline is seen in its place. It can add a match's neighbors, marks why each node is there, and
replaces each run of hidden siblings with a counted placeholder. It can also show just the first
matches, and let the reader [open the rest](#limits-opening-and-showing-more), or
[show the node](#filling-gaps) in place of "1 hidden".

Add it to a Stet project with `stet add PATH_TO_THIS_FOLDER local/tree_filter`.

```stet
import local/tree_filter { Context, Tree }

data Item { name: Text, items: List<Item> = [] }

fn main() {
  drinks: List<Item> = ["Cocoa", "Coffee", "Tea", "Water"].map(name => Item { name })
  catalog: List<Item> = [
    Item { name: "Drinks", items: drinks },
    Item { name: "Drafts", items: [Item { name: "Tea cozy" }] },
  ]

  tree = Tree.from_nested(catalog, item => item.items)
  found = tree.filter(item => {
    if item.name == "Drafts" { return :bar }
    if item.name.contains("Tea") { :keep } else { :skip }
  }, Context { before: 1 })

  for row in found.rows {
    label = match row.node {
      :kept(kept) => "{kept.node.name} ({kept.reason})"
      :hidden(run) => "... {run.nodes} hidden"
    }

    Console.print("  ".repeat(row.depth) + label)
  }
}
```
```text
Drinks (ancestor)
  ... 1 hidden
  Coffee (sibling)
  Tea (matched)
  ... 1 hidden
... 2 hidden
```

[demo/main.stet](demo/main.stet) searches a larger catalog. Build it with
`stet build demo/main.stet -o tmp/demo`, and run `tmp/demo tea`.

## Trees
A `Tree` has any number of roots. Its `rows` list the nodes in reading order, each with its `depth`.
Make one once, and filter it as often as you like.

| Call | What it's for |
|-|-|
| `Tree.from_nested(roots, children)` | Nodes that hold their children in a list. It borrows them. |
| `Tree.from_links(roots, children)` | Ids into a table or an arena. It fails with `Cycle` if an id is its own ancestor. An id with several parents appears under each. |
| `Tree.from_rows(rows)` | An outline, or any other tree that you walk yourself, pushing a `Row { depth, node }` for each node. It fails with `NoParent` if a row skips a level. |
| `tree.filter(test, context, limit, fill_gaps)` | Returns a smaller tree, whose nodes are entries. All but the test are optional. |
| `tree.open(found, position, siblings)` | Returns a result in which a placeholder of `found` is opened. |
| `tree.show_more(found, count)` | Returns a result whose limit takes in the first `count` matches that `found` hides, or all if there are fewer. [Other matches may appear with them](#limits-opening-and-showing-more). |
| `found.total_matches()` | How many matches the search found, shown or not. It's 0 for a tree that's [made from a result's rows](#saving-a-results-rows). |
| `tree.to_nested(build)` | Rebuilds a tree in a nested type of yours, from each node and its finished children. Give the result a type, such as `List<Branch>`. |
| `tree.size()` | The number of rows. |

## Filtering
The test is called once for each node, in reading order, but never below a barred one. If it fails,
`filter` fails in the same way.

| The test returns | Meaning |
|-|-|
| `:keep` | The node is a match. |
| `:keep_branch` | It's a match, and all that's below it is shown too, unless it's barred. |
| `:skip` | It's no match, but may be shown for the sake of one. Its children are still tested. |
| `:bar` | Neither it nor anything below it is shown, for any reason. |

A `Context { before, after, below }` adds that many siblings before and after each match, and that
many levels below it. Each is 0 by default, and `tree.size()` is enough for all of them. A barred
sibling is passed over, and the next one takes its place.

Each entry is `:kept(Kept { node, reason, position })` or `:hidden(run)`, where `run` is a
`Placeholder`. `entry.count()` is how many original nodes an entry stands for, and a `position` is an
index into the original tree's rows.

| A placeholder's field | Meaning |
|-|-|
| `siblings` | The length of the hidden run. |
| `nodes` | Those siblings and all of their descendants. |
| `matches` | How many of those nodes are matches. Nothing in a barred branch is one. |
| `openable` | How many of the siblings can be opened, which is those that aren't barred. |
| `position` | Where the first of them is. |

A node has the first reason that applies:

| Reason | Meaning |
|-|-|
| `:matched` | The test kept it. |
| `:ancestor` | There's a match below it, within the limit. |
| `:in_branch` | It's in a branch that was kept whole. |
| `:descendant` | It's context below a match. |
| `:sibling` | It's context beside a match. |
| `:opened` | A placeholder that hid it was opened. |
| `:filler` | With `fill_gaps`, it takes the place of a placeholder that would stand for it alone. |

**To narrow a search, filter the original tree again.** If you filter a result, each of its
placeholders counts as one node, and the new counts and positions are of that result's rows.

**If what you bar is secret,** mind three things. Placeholders and positions count barred nodes,
and `openable` tells how many siblings are barred.
`kept.node` is your own node, which still holds all of its children, so show its fields and not the
whole value. And an id with several parents is only hidden under those that are barred, so to hide it
everywhere, bar the id itself.

## Limits, opening and showing more
[examples/steps.stet](examples/steps.stet) shows how.

**With a `limit`,** the first that many matches in reading order are shown with their ancestors, context
and kept branches. A later match brings nothing with it. It's shown only where a skipped node would
be, and is then marked as matched. The test is called just as it is with no limit.

**A limit doesn't bound the rows,** or the matches that are shown, so don't take it for the size of a page.
If the first match keeps a branch with 200,000 nodes below it, a limit of 1 gives 200,001 rows.

**`open`** takes a placeholder's `position`, and which of its siblings to show: `:all`, which is the
default, `:first(n)` or `:last(n)`. Barred siblings stay hidden, and don't use up `n`. An opened node
is marked as opened, or as matched if it's a match. Its children become a placeholder, which can be
opened in turn. If no placeholder of that result starts at the position, it fails with `NoPlaceholder`.

**`show_more`** raises the limit just far enough to take in the first `count` matches that are hidden
now, or lifts it if fewer are hidden. The answer is that of a search with the new limit and the same
context, with all that was opened still shown. A `count` of 0 changes nothing.

So more than `count` matches can appear, as context, in a kept branch or to fill a gap. With six matching
roots, `after: 1` and a limit of 1, you see two matches, and after asking for 1 more you see four.

`open` and `show_more` can follow any search and each other, and neither calls the test. Each returns a
new result, so to let a reader go back, keep the earlier one.

**Call them on the tree that you searched.** A result remembers the test's answers by position, and
doesn't hold the hidden nodes. A tree of another shape fails with `OtherTree`, as does a `found` that
no search returned. But other nodes in the same shape can't be told apart, and would get the old nodes'
marks and bars. So when your data changes, search again.

## Filling gaps
A row that says "... 1 hidden" takes as much room as the node would. With `fill_gaps: true`, a
placeholder for just one node gives way to that node, at the same depth and position. It's off by default.

[examples/filling_gaps.stet](examples/filling_gaps.stet) shows how.

- A placeholder for two or more nodes stays, even if they're one sibling and its child.
- A filler brings nothing with it. It's no placeholder, so opening it fails with `NoPlaceholder`.
- The option carries over to `open` and `show_more`. Above, opening just Juice makes Water a filler.
- **A barred node is never shown,** so its placeholder stays. You can still get "1 hidden", with an
  `openable` of 0.
- **A match past the limit that fills a gap is marked as matched,** so you may see more matches than
  the limit. It brings no context, and since it's no longer hidden, `show_more` doesn't count it.

## Comparing what two results show
**Don't use `==` on the results, or on the rows of a nested tree.** Two results are equal only if they
remember the same search. And a kept node is your own value, so comparing rows compares all of its
children too, even hidden and barred ones. On a deep tree, that takes time that grows with the square of
the depth.

Instead, replace each node with just the fields that you show, and compare those rows. That ignores
what's in the hidden nodes, and its time grows in step with the rows.

[examples/comparing.stet](examples/comparing.stet) shows how.

Placeholders are still compared, with their counts. If your nodes hold nothing but what you show, as
numbers and text do, you can compare `rows` as they are.

## Saving a result's rows
**Rows forget their search.** If you make a tree from a result's `rows`, as a server might after saving
them, its `total_matches()` is 0, with no failure. `open` and `show_more` refuse it with `OtherTree`.

- **To get the total from the rows,** count the nodes that are marked as matched, and add each
  placeholder's `matches`.
- **To go on opening or showing more,** keep the result itself in memory. Or else repeat the search on the
  same tree, with the same test and options, and then repeat its steps in order.

[examples/saved_rows.stet](examples/saved_rows.stet) shows how.

With a nested tree, save just the fields that you show, as `shown` gives them
[above](#comparing-what-two-results-show). A kept node still holds any barred children.

## Time and memory
They grow in step with the number of rows, and no call recurses, so any depth is fine. In
[bench/main.stet](bench/main.stet), filtering ten million nodes takes about a second or less, and
so does each `open` or `show_more`. Besides its rows, a result holds a byte or two for each node of the
original tree, and the results of one search share nine more.

`stet add` reports two loops that may not terminate. They're the walks in `from_nested` and
`from_links`, which go on for as long as your `children` gives them more nodes.
- `from_nested` ends if `children` returns a list that the node itself holds. It doesn't look for
  cycles, so if `children` looks nodes up in a table, use `from_links`.
- `from_links` ends if there's a limit to the ids that can be reached. But it lists a shared id's
  whole branch under each parent, so a few dozen ids that share at every level can make billions of rows.
  If the links come from outside, count the calls in `children`, and fail when there are too many.

## What's proved
**Filtering.** For any `Tree`, context, test and limit, with or without `fill_gaps`:
- Every match within the limit is shown, and every node that's shown has all of its ancestors.
- Nodes keep their values, their depths and their order.
- No node of a barred branch has a row in the result.
- The nodes shown plus the counts in the placeholders equal the size of the original tree.
- Each placeholder stands for one whole run of hidden siblings, in its place, and all four of its counts are right.
- Outside barred branches, a node is shown exactly if a [reason](#filtering) applies, and is marked with the
  first that does. But a match past the limit is shown just where a skipped node would be. It's still
  marked as matched.
- The total is the number of matches outside barred branches, whatever the limit. It equals the nodes
  marked as matched plus the matches counted in placeholders.

**Opening and showing more.** For any result, with the tree that was searched:
- `open` fails exactly if no placeholder starts at the position. Otherwise it shows just the siblings
  that were asked for, and changes no other node's mark.
- `show_more` never fails. It raises the limit just far enough to take in `count` hidden matches, or lifts
  it if fewer are hidden. The matches within the new limit, their ancestors, their context and their kept
  branches are marked as in a new search. Every other node stays as it was.
- With `fill_gaps`, each step also fills just the gaps that it leaves.
- Neither hides a node that was shown, or changes the total.
- After any series of steps, all the rules of filtering still hold, with being opened as one more reason.

**Filling gaps.**
- A search has as many rows with `fill_gaps` as without. Each placeholder for one node that isn't
  barred becomes that node, marked as matched if it's a match and otherwise as a filler. Every other
  row is the same.
- With it, after any series of steps, a placeholder only stands for one node if that node is barred.
  Without it, no node is ever a filler.

**The ways in and out.**
- `from_nested` and `from_links` give a tree with just your roots, and under each node just its own
  children, all in your order.
- `from_links` only reports a `Cycle` for an id that can be reached from a root and leads back to itself.
- `from_links` never goes round a cycle. Each id that it lists was reached by a route with no id twice.
- `from_rows` accepts just the rows that skip no level, and leaves them as they are. Otherwise it
  reports the first that does.
- `to_nested` builds each node from what was built for its own children, in order, and returns what
  was built for the roots.

**From end to end.** [proved.stet](proved.stet) takes one nested type through `from_nested`, `filter`
and `to_nested`, with any test and context, and no limit or filling. It proves the first five rules of
filtering in terms of the nested nodes themselves, leaving out a placeholder's `matches` and `openable`.
It also proves that nodes which aren't filtered come back as they were.

No call panics unless your function does, or memory runs out. `filter`, `from_rows` and `to_nested`
always end if your function does, and `open` and `show_more` always end.

**Where the proofs stop.**
- Barring is only proved of a result's rows. A kept node is your own value, and still holds any barred children.
- Giving `open` and `show_more` the tree that you searched is up to you. Given other nodes in the same
  shape, they can show a node that your test would bar.
- The proofs are checked with Int nodes, and for `from_nested`, `filter` and `to_nested`, with that nested
  type too. The code is the same for other types.
- They cover a `test`, `children` or `build` that changes nothing and uses no port, and say nothing
  about a call that never returns.

## What's only tested
- That the two walks end.
- When your functions are called, and that ones with effects work too.
- That a failure of `test`, or of `from_links`'s `children`, reaches you. The others aren't allowed to fail.
- That nothing below a barred node, apart from the number of nodes, affects the result's marks,
  counts or positions.
- That a tree of another shape is refused with `OtherTree`.
- That trees 200,000 nodes deep or wide work.
- That a new project can add the package, and release the examples above.
- That the way to compare results sees just what's shown, and is quick on a chain 200,000 deep.
- That the example's `total_in` gives the total, and that a tree made from a result's rows forgets its search.
- That a program which says `must not panic` can be released with every call, when its nodes are
  numbers, text or borrowed from a nested tree.

On every tree of up to five nodes and on larger generated ones, `filter` is also compared with a
plain recursive model, and the rules are checked from end to end by way of both `from_nested` and
`from_links`.
`open` and `show_more` are compared with the model too, for pairs of steps on every tree of up to four
nodes, and for generated series of steps on larger ones. Each comparison with the model is made with
and without `fill_gaps`.
