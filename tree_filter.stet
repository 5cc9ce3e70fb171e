// Cuts any tree down to its matches and the paths that lead to them, with optional context and
// counted placeholders for whatever was hidden.

pub module

// A user's `stet add` and `stet release` prove the package's guards again, and only learn from
// short claims. So a size or a range that a longer claim implies is sometimes stated by itself too,
// under the comment "For a user's build". Without those, `stet prove` would still pass here, but a
// program that says `must not panic` might not be released.
must only panic explicitly

part tree, tree_terms, entry_terms, proofs/tree, proofs/entries

import ./reasons
import ./runs { last_within, measure_run }
import ./selection { Selection }
import ./terms {
  after_opening, after_raising, count_matches, count_openable, filled, is_above, is_in_branch,
  is_past, is_raised, is_run_start, is_under_bar, run_end,
}

pub type Verdict = reasons.Verdict
pub type Reason = reasons.Reason
pub type Context = reasons.Context
pub type Siblings = selection.Siblings
pub type NoPlaceholder = selection.NoPlaceholder

// A node of a filtered tree.
pub type Entry<Node> = kept(Kept<Node>) | hidden(Placeholder)

// A node that's shown, with its position in the original tree. The node is the caller's own value,
// so any children that it holds are still in it, even barred ones.
pub data Kept<Node> { node: Node, reason: Reason, position: Size }

// Stands for a run of hidden siblings. `nodes` counts them and all of their descendants, and
// `position` is where the first of them is in the original tree.
pub data Placeholder {
  siblings: Size,
  nodes: Size,
  matches: Size,   // How many of the nodes are matches.
  openable: Size,  // How many of the siblings aren't barred.
  position: Size,
}

// How many of the original tree's nodes this stands for.
pub fn Entry.count(self) -> Size {
  claim result == span(self)

  match self {
    :kept(_) => 1
    :hidden(run) => run.nodes
  }
}

// Returns the matches, their ancestors and their context, with a placeholder for each run of hidden
// siblings. If there's a limit, only that many matches bring anything with them. A later one is
// shown only where a skipped node would be.
//
// With `fill_gaps`, a placeholder for just one node gives way to that node, unless it's barred. The
// same goes for every result that follows from this one.
//
// The test is called once for each node, in reading order, but never below a node that it barred.
// If it fails, so does this.
pub fn Tree.filter<Node: Copy, E>(
  self,
  test: fn(Node) -> Verdict fails E,
  context: Context = Context {},
  limit: Size? = none,
  fill_gaps: Bool = false,
) -> Tree<Entry<Node>> fails E {
  claim terminates

  // Siblings stay in their order, and the nodes shown plus the counts in the placeholders equal the
  // size of the tree. `open` and `show_more` keep this true.
  claim if succeeds { is_result(result, self) }

  // A node that's shown has all of its ancestors.
  claim if succeeds { shows_ancestors(result.rows, @depths()) }

  // Nothing in a barred branch is shown.
  claim if succeeds {
    every at in 0..@rows.size {
      if @is_barred(test, at) { not shows(result.rows, at) }
    }
  }

  // Every match within the limit is shown.
  claim if succeeds {
    every at in 0..@rows.size {
      if test(@rows[at].node) returns verdict and verdict is :keep | :keep_branch {
        shows(result.rows, at) or @is_barred(test, at) or is_past(@verdicts(test), limit, at)
      }
    }
  }

  // The total counts every match, whatever the limit.
  claim if succeeds {
    result.total_matches() == count_matches(@verdicts(test), 0, @rows.size)
  }

  // Each node has the reason that this search gives it, and the result remembers the search.
  claim if succeeds {
    result.selection is some(own) and own.is_search(@verdicts(test), context, limit, fill_gaps)
  }

  selection = Selection.new(@depths(), @verdicts(test), context, limit, fill_gaps)
  @result_for(selection.with_gaps_filled())
}

// How many matches the search found, whether or not they're shown. It's 0 if this isn't a result.
pub fn Tree.total_matches(self) -> Size { @selection?.total else 0 }

// Returns a new result, in which siblings of the placeholder at this position are shown too. Their
// children stay hidden. `found` has to come from a search of this tree.
pub fn Tree.open<Node: Copy>(
  self,
  found: Tree<Entry<Node>>,
  position: Int,
  siblings: Siblings = :all,
) -> Tree<Entry<Node>> fails NoPlaceholder | OtherTree {
  claim terminates

  // It's refused exactly if no placeholder starts there.
  claim if is_result(found, self) {
    succeeds == any row in found.rows { row.node is :hidden(run) and run.position == position }
  }

  claim if is_result(found, self) and fails {
    fails NoPlaceholder(refused) and refused.position == position
  }

  claim if succeeds { is_result(result, self) and is_later(result, found) }
  claim if succeeds { result.selection?.limit == found.selection?.limit }

  // The siblings that were asked for are shown, any gaps are filled, and all else is as it was.
  claim if succeeds and is_result(found, self) {
    found.selection is some(was) and result.selection is some(now) and every row in found.rows {
      if row.node is :hidden(run) and run.position == position {
        end = position + run.nodes
        reasons =
          after_opening(was.depths.value, was.verdicts.value, was.reasons, position, end, siblings)
        now.reasons == filled(was.depths.value, was.verdicts.value, reasons, was.fill_gaps)
      }
    }
  }

  earlier = @selection_of(found)
  prove if is_result(found, self) { has_runs_of(found.rows, earlier, position) } by {
    placeholders_are_runs(found, self, earlier, position)
  }

  @result_for(earlier.open(position, siblings).with_gaps_filled())
}

// Returns a new result, whose limit is just high enough to take in the first `count` matches that
// are hidden now. If fewer are hidden, it has no limit. What was opened is still shown. `found` has
// to come from a search of this tree.
pub fn Tree.show_more<Node: Copy>(self, found: Tree<Entry<Node>>, count: Size) -> Tree<Entry<Node>>
    fails OtherTree {
  claim terminates
  claim if is_result(found, self) { succeeds }
  claim if succeeds { is_result(result, self) and is_later(result, found) }

  // The limit rises just far enough. A node has the reason that a search with that limit gives it,
  // or else is as it was, and then any gaps are filled.
  claim if succeeds {
    found.selection is some(was)
      and result.selection is some(now)
      and is_raised(now.limit, was.limit, was.verdicts.value, was.reasons, count)
  }

  claim if succeeds and found.selection is some(was) and result.selection is some(now) {
    reasons =
      after_raising(was.depths.value, was.verdicts.value, was.reasons, was.context, now.limit)
    now.reasons == filled(was.depths.value, was.verdicts.value, reasons, was.fill_gaps)
  }

  @result_for(@selection_of(found).show_more(count).with_gaps_filled())
}

// The result didn't come from a search of this tree. Only the trees' shapes can be compared.
pub data OtherTree {}

OtherTree is Shown {
  fn text(self) -> Text { "the result didn't come from a search of this tree" }
}

fn Tree.selection_of(self, found: Tree<Entry<Node>>) -> read Selection fails OtherTree {
  from found

  // For a user's build.
  claim if succeeds { result.reasons.size == @rows.size }

  some(earlier) = found.selection else fail OtherTree {}
  if earlier.depths.value != @depths() { fail OtherTree {} }
  earlier
}

fn Tree.depths(self) -> List<Size> {
  claim result.size == @rows.size and every at in 0..@rows.size { result[at] == @rows[at].depth }

  @rows.map(row => row.depth)
}

// Tests each node. Those below a barred node are barred too, without being tested.
fn Tree.verdicts<Node, E>(self, test: fn(Node) -> Verdict fails E) -> List<Verdict> fails E {
  claim if succeeds { result.size == @rows.size }
  claim if succeeds {
    every at in 0..@rows.size {
      result[at] == if is_under_bar(@depths(), result, at) { :bar } else { test(@rows[at].node) }
    }
  }

  claim if succeeds {
    every at in 0..@rows.size {
      if result[at] == :bar { @is_barred(test, at) }
    }
  }

  spec depths = @depths()
  var verdicts = List<Verdict>(), barred: Size? = none
  for at, row in @rows {
    invariant verdicts.size == at
    invariant every done in 0..at {
      verdicts[done]
        == if is_under_bar(depths, verdicts, done) { :bar } else { test(@rows[done].node) }
    }

    invariant if barred is some(top) {
      top < at and verdicts[top] == :bar and every k in top + 1..at { depths[k] > depths[top] }
    }

    invariant if barred is some(top) { test(@rows[top].node) returns :bar }
    invariant every done in 0..at {
      if verdicts[done] == :bar {
        any top in 0..done + 1 {
          is_in_branch(depths, top, done) and test(@rows[top].node) returns :bar
        }
      }
    }

    invariant every other in 0..at {
      if verdicts[other] == :bar and every k in other + 1..at { depths[k] > depths[other] } {
        barred is some(top) and top <= other
      }
    }

    prove is_under_bar(depths, verdicts, at) == (barred is some(top) and row.depth > depths[top])
    if barred is some(top) and row.depth > @rows[top].depth {
      verdicts.push(:bar)
    } else {
      verdict = test(row.node)
      barred = if verdict is :bar { at } else { none }
      verdicts.push(verdict)
    }
  }

  verdicts
}

// Makes a row for each node that has a reason, and a placeholder for each run of the others.
fn Tree.result_for<Node: Copy>(self, take selection: Selection) -> Tree<Entry<Node>> {
  require selection.reasons.size == @rows.size
  proved require selection.depths.value == @depths() and selection.has_nothing_to_fill()
  claim is_result(result, self)
  claim identical(result.selection, some(old selection))

  var rows = List<Row<Entry<Node>>>(), position: Size = 0
  while position < @rows.size {
    // The rows so far stand for exactly the nodes that have been passed.
    invariant covers(rows, position) and rows.sum(row => span(row.node)) == position
    invariant rows.sum(row => matches_in(row.node))
      == count_matches(selection.verdicts.value, 0, position)
    invariant every row in rows {
      is_faithful(row, @rows, selection.depths.value) and is_selected(row, selection)
    }

    invariant every at in 0..position { shows(rows, at) == (selection.reasons[at] is not none) }

    // A run that has just ended couldn't have gone on.
    invariant if position < @rows.size and rows.last() is some(last) and last.node is :hidden(_) {
      @rows[position].depth < last.depth
        or (@rows[position].depth == last.depth and selection.reasons[position] is not none)
    }

    row = @rows[position]
    entry: Entry<Node> = if selection.reasons[position] is some(reason) {
      :kept(Kept { node: row.node, reason, position })
    } else {
      proof runs.run_has_whole_branches(selection.depths.value, selection.reasons, position)
      :hidden(
        measure_run(selection.depths.value, selection.verdicts.value, selection.reasons, position)
      )
    }

    proof count_splits(selection.verdicts.value, position, position + span(entry))
    position += entry.count()
    rows.push(Row { depth: row.depth, node: entry })
  }

  Tree { rows, selection }
}
