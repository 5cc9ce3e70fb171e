// Decides which nodes are shown, and why. It sees a tree as two lists in reading order: each node's
// depth, and its verdict, which is :bar for every node of a barred branch.

part proofs/reasons

import ./terms {
  are_near, bars_whole_branches, count_openable, includes_ancestors, is_above, is_match_at,
  true_reason,
}

// What the caller's test says about a node.
pub type Verdict =
  | keep         // It's a match.
  | keep_branch  // It's a match, and all that's below it is shown too, unless it's barred.
  | skip         // It's no match, but it may be shown for the sake of one.
  | bar          // Neither it nor anything below it may be shown.

// Why a node is shown. If several reasons apply, it has the first of them.
pub type Reason =
  | matched     // The test kept it.
  | ancestor    // There's a match below it, within the limit.
  | in_branch   // The test kept the whole branch of one of its ancestors.
  | descendant  // It's context, at most `below` levels under a match.
  | sibling     // It's context, one of the nearest siblings before or after a match.
  | opened      // A placeholder that hid it was opened.
  | filler      // It takes the place of a placeholder that would stand for it alone.

// The neighbors to show with each match. A barred sibling doesn't use up one of their places.
pub data Context {
  before: Size = 0,  // This many of the siblings before it.
  after: Size = 0,   // This many of the siblings after it.
  below: Size = 0,   // This many levels of its descendants.
}

// Returns each node's reason, or none for a node that's hidden.
pub fn find_reasons(depths: [Size], verdicts: [Verdict], context: Context) -> List<Reason?> {
  require depths.size == verdicts.size
  claim result.size == depths.size
  claim every at in 0..depths.size { result[at] == true_reason(depths, verdicts, context, at) }

  matches = verdicts.map(is_match)
  ancestors = ancestors_of(matches, depths)
  in_branches = descendants_of(verdicts.map(verdict => verdict is :keep_branch), depths, none)
  descendants = descendants_of(matches, depths, context.below)
  later = siblings_after(depths, verdicts, context.after)
  earlier = siblings_before(depths, verdicts, context.before)
  List.filled_by(depths.size, at => {
    if verdicts[at] is :bar { return none }
    if matches[at] { return :matched }
    if ancestors[at] { return :ancestor }
    if in_branches[at] { return :in_branch }
    if descendants[at] { return :descendant }
    if earlier[at] or later[at] { return :sibling }
    none
  })
}

pub fn is_match(verdict: Verdict) -> Bool { verdict is :keep | :keep_branch }

// Whether each node has a chosen node somewhere below them.
fn ancestors_of(chosen: [Bool], depths: [Size]) -> List<Bool> {
  require chosen.size == depths.size
  claim result.size == depths.size
  claim every at in 0..depths.size {
    result[at] == any low in at + 1..depths.size { chosen[low] and is_above(depths, at, low) }
  }

  var answers = List.filled(depths.size, false)

  // Going backward, the next node that's shallower than this is an ancestor of a chosen one.
  var level: Size = 0
  spec var witness = 0  // That chosen node.
  for at, depth in reverse depths {
    invariant level == 0
      or (at <= witness < depths.size
        and chosen[witness]
        and every k in at..witness + 1 { depths[k] >= level })
    invariant every low in at..depths.size {
      if chosen[low] {
        any k in at..low + 1 { depths[k] <= level }
      }
    }

    spec witness = if chosen[at] { at } else { witness }
    answers[at] = depth < level
    if answers[at] or chosen[at] { level = depth }
  }

  answers
}

// Whether each node is below a chosen node, and no more than `levels` below it if that's given.
fn descendants_of(chosen: [Bool], depths: [Size], levels: Size?) -> List<Bool> {
  require chosen.size == depths.size
  claim result.size == depths.size
  claim every at in 0..depths.size {
    result[at] == any top in 0..at {
      chosen[top] and is_above(depths, top, at) and is_at_most(depths[at] - depths[top], levels)
    }
  }

  // `chain` has the positions of the current node's chosen ancestors, with the nearest last.
  var answers = List<Bool>(), chain = List<Size>()
  for at, depth in depths {
    // The answers so far are right.
    invariant every done in 0..at {
      answers[done] == any top in 0..done {
        chosen[top]
          and is_above(depths, top, done)
          and is_at_most(depths[done] - depths[top], levels)
      }
    }

    // Each branch in `chain` reaches this far, and is inside the one before it.
    invariant is_chain(chain, chosen, depths, at)

    while chain.last() is some(top) and depths[top] >= depth {
      invariant is_chain(chain, chosen, depths, at)
      invariant every high in 0..at {
        if chosen[high] and is_above(depths, high, at) { chain.has(high) }
      }

      chain.pop()
    }

    answers.push(chain.last() is some(nearest) and is_within(depth - depths[nearest], levels))
    if chosen[at] { chain.push(at) }
  }

  answers
}

fn is_within(distance: Int, limit: Size?) -> Bool {
  if limit is some(most) { distance <= most } else { true }
}

// Whether each node follows a match among its siblings, with fewer than `count` openable
// siblings in between.
fn siblings_after(depths: [Size], verdicts: [Verdict], count: Size) -> List<Bool> {
  require depths.size == verdicts.size
  claim result.size == depths.size
  claim every at in 0..depths.size {
    result[at] == any source in 0..at {
      is_match_at(verdicts, source) and are_near(depths, verdicts, source, at, count)
    }
  }

  // `places` says how many more siblings to take at each depth, down to the current one.
  var answers = List<Bool>(), places = List<Size>()
  for at, depth in depths {
    // Each count is what's left of some match's places, and no match has more left.
    invariant every level in 0..places.size {
      places[level] <= count
        and (places[level] == 0 or any source in 0..at {
          may_have_sibling(depths, verdicts, source, at)
            and depths[source] == level
            and places[level] == count - count_openable(depths, verdicts, level, source + 1, at)
        })
    }

    invariant every source in 0..at {
      if may_have_sibling(depths, verdicts, source, at) {
        depths[source] < places.size
          and places[depths[source]]
            >= count - count_openable(depths, verdicts, depths[source], source + 1, at)
      }
    }

    places.truncate(depth + 1)
    places.grow_to(depth + 1, 0)
    answers.push(places[depth] > 0)
    if is_match(verdicts[at]) {
      places[depth] = count
    } else if verdicts[at] is not :bar and places[depth] > 0 {
      places[depth] -= 1
    }
  }

  answers
}

// Two nodes are siblings if they have the same depth and nothing between them is shallower. That
// holds in either direction, so the same pass can read the tree backward.
fn siblings_before(depths: [Size], verdicts: [Verdict], count: Size) -> List<Bool> {
  require depths.size == verdicts.size
  claim result.size == depths.size
  claim every at in 0..depths.size {
    result[at] == any source in at + 1..depths.size {
      is_match_at(verdicts, source) and are_near(depths, verdicts, at, source, count)
    }
  }

  answers = siblings_after(depths.reversed(), verdicts.reversed(), count)
  prove every at in 0..depths.size {
    answers[depths.size - 1 - at] == any source in at + 1..depths.size {
      is_match_at(verdicts, source) and are_near(depths, verdicts, at, source, count)
    }
  } by {
    matches_mirror(depths, verdicts, depths.reversed(), verdicts.reversed(), at, count)
  }

  answers.reversed()
}
