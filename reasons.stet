// Decides which nodes are shown, and why. It sees a tree as two lists in reading order: each node's
// depth, and its verdict, which is :bar for every node of a barred branch.

// What the caller's test says about a node.
pub type Verdict =
  | keep  // It's a match.
  | skip  // It's no match, but it may be shown for the sake of one.
  | bar   // Neither it nor anything below it may be shown.

// Why a node is shown. If several reasons apply, it has the first of them.
pub type Reason =
  | matched   // The test kept it.
  | ancestor  // There's a match below it.

// Returns each node's reason, or none for a node that's hidden.
pub fn reasons(depths: [Size], verdicts: [Verdict]) -> List<Reason?> {
  require depths.size == verdicts.size

  matches = verdicts.map(is_match)
  ancestors = ancestors_of(matches, depths)
  List.filled_by(depths.size, at => {
    if matches[at] { return :matched }
    if ancestors[at] { return :ancestor }
    none
  })
}

fn is_match(verdict: Verdict) -> Bool { verdict is :keep }

// Marks the nodes that have a chosen node somewhere below them.
fn ancestors_of(chosen: [Bool], depths: [Size]) -> List<Bool> {
  require chosen.size == depths.size

  var marks = List.filled(depths.size, false)

  // Going backward, the next node that's shallower than this is an ancestor of a chosen one.
  var level: Size = 0
  for at, depth in reverse depths {
    marks[at] = depth < level
    if marks[at] or chosen[at] { level = depth }
  }

  marks
}
