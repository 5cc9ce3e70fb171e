// The terms that the claims are written in. None of this is compiled.
//
// A node is named by its position in reading order, and a tree's shape is the list of its nodes'
// depths. A node's descendants are the nodes that follow it for as long as they're deeper.

import ./reasons { Context, Reason, Verdict }

// Whether `top` is an ancestor of `at`.
pub spec fn is_above(depths: [Size], top: Int, at: Int) -> Bool {
  0 <= top < at < depths.size and every k in top + 1..at + 1 { depths[k] > depths[top] }
}

pub spec fn is_in_branch(depths: [Size], top: Int, at: Int) -> Bool {
  top == at or is_above(depths, top, at)
}

// Whether `first` is an earlier sibling of `second`.
pub spec fn are_siblings(depths: [Size], first: Int, second: Int) -> Bool {
  0 <= first < second < depths.size
    and depths[first] == depths[second]
    and every k in first + 1..second { depths[k] >= depths[first] }
}

// How many nodes in start..end are at this depth, and aren't barred.
pub spec fn allowed_at(
  depths: [Size],
  verdicts: [Verdict],
  depth: Int,
  start: Int,
  end: Int,
) -> Int {
  decreases max(end - start, 0)
  claim result >= 0

  if end <= start { return 0 }
  is_allowed = depths.get(end - 1) is some(own) and own == depth and verdicts.get(end - 1) != :bar
  allowed_at(depths, verdicts, depth, start, end - 1) + if is_allowed { 1 } else { 0 }
}

// Whether they're siblings, with fewer than `count` others between them that aren't barred.
pub spec fn are_near(
  depths: [Size],
  verdicts: [Verdict],
  first: Int,
  second: Int,
  count: Int,
) -> Bool {
  are_siblings(depths, first, second)
    and allowed_at(depths, verdicts, depths[first], first + 1, second) < count
}

pub spec fn is_hit(verdicts: [Verdict], at: Int) -> Bool {
  0 <= at < verdicts.size and (verdicts[at] == :keep or verdicts[at] == :keep_branch)
}

// What each Reason means, and which one wins.
pub spec fn true_reason(depths: [Size], verdicts: [Verdict], context: Context, at: Int) -> Reason? {
  require 0 <= at < depths.size, depths.size == verdicts.size

  if verdicts[at] == :bar { return none }
  if is_hit(verdicts, at) { return :matched }
  if any hit in at + 1..depths.size { is_hit(verdicts, hit) and is_above(depths, at, hit) } {
    return :ancestor
  }

  if any hit in 0..at { verdicts[hit] == :keep_branch and is_above(depths, hit, at) } {
    return :in_branch
  }

  is_below = any hit in 0..at {
    is_hit(verdicts, hit)
      and is_above(depths, hit, at)
      and depths[at] - depths[hit] <= context.below
  }

  if is_below { return :descendant }
  is_before = any hit in at + 1..depths.size {
    is_hit(verdicts, hit) and are_near(depths, verdicts, at, hit, context.before)
  }

  is_after = any hit in 0..at {
    is_hit(verdicts, hit) and are_near(depths, verdicts, hit, at, context.after)
  }

  if is_before or is_after { :sibling } else { none }
}

// How many matches there are in start..end.
pub spec fn hits_in(verdicts: [Verdict], start: Int, end: Int) -> Int {
  decreases max(end - start, 0)
  claim 0 <= result <= max(end - start, 0)

  if end <= start { return 0 }
  hits_in(verdicts, start, end - 1) + if is_hit(verdicts, end - 1) { 1 } else { 0 }
}

// Whether the matches before this position have used up the limit.
pub spec fn is_past(verdicts: [Verdict], limit: Size?, at: Int) -> Bool {
  limit is some(most) and hits_in(verdicts, 0, at) >= most
}

// The same verdicts, but with :skip for each match that's past the limit.
pub spec fn up_to(verdicts: [Verdict], limit: Size?) -> [Verdict] {
  claim result.size == verdicts.size

  range_list(0, verdicts.size).map(at => {
    if is_hit(verdicts, at) and is_past(verdicts, limit, at) { Verdict.skip } else { verdicts[at] }
  })
}

// A match that's past the limit is shown where a skipped node would be, but is marked as a match.
pub spec fn limited_reason(
  depths: [Size],
  verdicts: [Verdict],
  context: Context,
  limit: Size?,
  at: Int,
) -> Reason? {
  require 0 <= at < depths.size, depths.size == verdicts.size

  reason = true_reason(depths, up_to(verdicts, limit), context, at)
  if reason is not none and is_hit(verdicts, at) { :matched } else { reason }
}

// Everything below a barred node is barred.
pub spec fn bars_whole_branches(depths: [Size], verdicts: [Verdict]) -> Bool {
  depths.size == verdicts.size and every at in 0..depths.size {
    every top in 0..at {
      if is_above(depths, top, at) and verdicts[top] == :bar { verdicts[at] == :bar }
    }
  }
}

// Every ancestor of a node that has a reason has one too.
pub spec fn includes_ancestors(depths: [Size], why: [Reason?]) -> Bool {
  depths.size == why.size and every at in 0..depths.size {
    every top in 0..at {
      if is_above(depths, top, at) and why[at] is not none { why[top] is not none }
    }
  }
}

// Whether one of the node's ancestors is barred.
pub spec fn is_under_bar(depths: [Size], verdicts: [Verdict], at: Int) -> Bool {
  any top, verdict in verdicts { verdict == :bar and is_above(depths, top, at) }
}
