// Cuts any tree down to its matches and the paths that lead to them, with optional context and
// counted placeholders for whatever was hidden.

pub module

part tree

import ./reasons

pub type Verdict = reasons.Verdict
pub type Reason = reasons.Reason
pub type Context = reasons.Context

// A node of a filtered tree.
pub type Entry<Node> = kept(Kept<Node>) | hidden(Placeholder)

// A node that's shown, with its position in the original tree.
pub data Kept<Node> { node: Node, reason: Reason, position: Size }

// Stands for a run of hidden siblings. `nodes` counts them and all of their descendants, and
// `position` is where the first of them is in the original tree.
pub data Placeholder { siblings: Size, nodes: Size, position: Size }

// How many of the original tree's nodes this stands for.
pub fn Entry.count(self) -> Size {
  match self {
    :kept(_) => 1
    :hidden(run) => run.nodes
  }
}

// Returns the matches, their ancestors and their context, with a placeholder for each run of hidden
// siblings.
//
// The test is called once for each node, in reading order, but never below a node that it barred.
// If it fails, so does this.
pub fn Tree.filter<Node: Copy, E>(
  self,
  test: fn(Node) -> Verdict fails E,
  context: Context = Context {},
) -> Tree<Entry<Node>> fails E {
  @cut(reasons.reasons(@depths(), @verdicts(test), context))
}

fn Tree.depths(self) -> List<Size> { @rows.map(row => row.depth) }

// Tests each node. Those below a barred node are barred too, without being tested.
fn Tree.verdicts<Node, E>(self, test: fn(Node) -> Verdict fails E) -> List<Verdict> fails E {
  var verdicts = List<Verdict>(), barred: Size? = none
  for at, row in @rows {
    if barred is some(top) and row.depth > @rows[top].depth {
      verdicts.push(:bar)
    } else {
      verdict = test(row.node)
      barred = if verdict is :bar { at } else { none }
      verdicts.push(verdict)
    }
  }

  verdicts
}

// Keeps the nodes that have a reason, and counts the others into placeholders.
fn Tree.cut<Node: Copy>(self, why: [Reason?]) -> Tree<Entry<Node>> {
  require why.size == @rows.size

  var rows = List<Row<Entry<Node>>>(), position: Size = 0
  while position < @rows.size {
    row = @rows[position]
    entry: Entry<Node> = if why[position] is some(reason) {
      :kept(Kept { node: row.node, reason, position })
    } else {
      :hidden(@hidden_run(why, position))
    }

    position += entry.count()
    rows.push(Row { depth: row.depth, node: entry })
  }

  Tree { rows }
}

// Measures the run that starts with a hidden node. It ends at a node that's shown, or with the last
// descendant of its parent.
fn Tree.hidden_run(self, why: [Reason?], position: Size) -> Placeholder {
  require position < why.size, why.size == @rows.size

  depth = @rows[position].depth
  var siblings: Size = 1, end = position + 1
  while end < @rows.size and why[end] is none and @rows[end].depth >= depth {
    if @rows[end].depth == depth { siblings += 1 }
    end += 1
  }

  Placeholder { siblings, nodes: end - position, position }
}
