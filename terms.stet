// The terms that the claims are written in. None of this is compiled.
//
// A node is named by its position in reading order, and a tree's shape is the list of its nodes'
// depths. A node's descendants are the nodes that follow it for as long as they're deeper.

import ./reasons { Context, Reason, Verdict }
import ./selection { Siblings }

// Whether `top` is an ancestor of `at`.
pub spec fn is_above(depths: [Size], top: Int, at: Int) -> Bool {
  0 <= top < at < depths.size and every k in top + 1..at + 1 { depths[k] > depths[top] }
}

pub spec fn is_in_branch(depths: [Size], top: Int, at: Int) -> Bool {
  top == at or is_above(depths, top, at)
}

// Whether `first` is an earlier sibling of `second`.
pub spec fn are_siblings(depths: [Size], first: Int, second: Int) -> Bool {
  0 <= first < second < depths.size
    and depths[first] == depths[second]
    and every k in first + 1..second { depths[k] >= depths[first] }
}

// How many nodes in start..end are at this depth, and are openable, which is to say not barred.
pub spec fn count_openable(
  depths: [Size],
  verdicts: [Verdict],
  depth: Int,
  start: Int,
  end: Int,
) -> Int {
  decreases max(end - start, 0)
  claim result >= 0

  if end <= start { return 0 }
  is_openable = depths.get(end - 1) is some(own) and own == depth and verdicts.get(end - 1) != :bar
  count_openable(depths, verdicts, depth, start, end - 1) + if is_openable { 1 } else { 0 }
}

// Whether they're siblings, with fewer than `count` openable ones between them.
pub spec fn are_near(
  depths: [Size],
  verdicts: [Verdict],
  first: Int,
  second: Int,
  count: Int,
) -> Bool {
  are_siblings(depths, first, second)
    and count_openable(depths, verdicts, depths[first], first + 1, second) < count
}

pub spec fn is_match_at(verdicts: [Verdict], at: Int) -> Bool {
  0 <= at < verdicts.size and (verdicts[at] == :keep or verdicts[at] == :keep_branch)
}

// What each Reason means, and which one wins. A `source` is the match that gives a node its reason.
pub spec fn true_reason(depths: [Size], verdicts: [Verdict], context: Context, at: Int) -> Reason? {
  require 0 <= at < depths.size, depths.size == verdicts.size

  if verdicts[at] == :bar { return none }
  if is_match_at(verdicts, at) { return :matched }
  if any source in at + 1..depths.size {
    is_match_at(verdicts, source) and is_above(depths, at, source)
  } {
    return :ancestor
  }

  if any source in 0..at {
    verdicts[source] == :keep_branch and is_above(depths, source, at)
  } {
    return :in_branch
  }

  is_below = any source in 0..at {
    is_match_at(verdicts, source)
      and is_above(depths, source, at)
      and depths[at] - depths[source] <= context.below
  }

  if is_below { return :descendant }
  is_before = any source in at + 1..depths.size {
    is_match_at(verdicts, source) and are_near(depths, verdicts, at, source, context.before)
  }

  is_after = any source in 0..at {
    is_match_at(verdicts, source) and are_near(depths, verdicts, source, at, context.after)
  }

  if is_before or is_after { :sibling } else { none }
}

// How many matches there are in start..end.
pub spec fn count_matches(verdicts: [Verdict], start: Int, end: Int) -> Int {
  decreases max(end - start, 0)
  claim 0 <= result <= max(end - start, 0)

  if end <= start { return 0 }
  count_matches(verdicts, start, end - 1) + if is_match_at(verdicts, end - 1) { 1 } else { 0 }
}

// Whether the matches before this position have used up the limit.
pub spec fn is_past(verdicts: [Verdict], limit: Size?, at: Int) -> Bool {
  limit is some(most) and count_matches(verdicts, 0, at) >= most
}

// The same verdicts, but with :skip for each match that's past the limit.
pub spec fn up_to(verdicts: [Verdict], limit: Size?) -> [Verdict] {
  claim result.size == verdicts.size

  range_list(0, verdicts.size).map(at => {
    if is_match_at(verdicts, at) and is_past(verdicts, limit, at) {
      Verdict.skip
    } else {
      verdicts[at]
    }
  })
}

// A match that's past the limit is shown where a skipped node would be, but as :matched.
pub spec fn limited_reason(
  depths: [Size],
  verdicts: [Verdict],
  context: Context,
  limit: Size?,
  at: Int,
) -> Reason? {
  require 0 <= at < depths.size, depths.size == verdicts.size

  reason = true_reason(depths, up_to(verdicts, limit), context, at)
  if reason is not none and is_match_at(verdicts, at) { :matched } else { reason }
}

// Everything below a barred node is barred.
pub spec fn bars_whole_branches(depths: [Size], verdicts: [Verdict]) -> Bool {
  depths.size == verdicts.size and every at in 0..depths.size {
    every top in 0..at {
      if is_above(depths, top, at) and verdicts[top] == :bar { verdicts[at] == :bar }
    }
  }
}

// Every ancestor of a node that has a reason has one too.
pub spec fn includes_ancestors(depths: [Size], reasons: [Reason?]) -> Bool {
  depths.size == reasons.size and every at in 0..depths.size {
    every top in 0..at {
      if is_above(depths, top, at) and reasons[at] is not none { reasons[top] is not none }
    }
  }
}

// Whether one of the node's ancestors is barred.
pub spec fn is_under_bar(depths: [Size], verdicts: [Verdict], at: Int) -> Bool {
  any top, verdict in verdicts { verdict == :bar and is_above(depths, top, at) }
}

pub spec fn opened_reason(verdicts: [Verdict], at: Int) -> Reason {
  if is_match_at(verdicts, at) { :matched } else { :opened }
}

pub spec fn gap_reason(verdicts: [Verdict], at: Int) -> Reason {
  if is_match_at(verdicts, at) { :matched } else { :filler }
}

// A node has the reason that a search with this limit gives it. If that gives it none, it's hidden,
// or else it isn't barred and has the reason of a node that was opened, or that fills a gap.
pub spec fn is_justified(
  reason: Reason?,
  depths: [Size],
  verdicts: [Verdict],
  context: Context,
  limit: Size?,
  fill_gaps: Bool,
  at: Int,
) -> Bool {
  require 0 <= at < depths.size, depths.size == verdicts.size

  if limited_reason(depths, verdicts, context, limit, at) is some(due) { return reason == due }
  if reason is none { return true }
  verdicts[at] != :bar
    and (reason == opened_reason(verdicts, at)
      or (fill_gaps and reason == gap_reason(verdicts, at)))
}

// Whether this node is hidden, and its previous sibling is shown, or else its parent if it has one.
pub spec fn is_run_start(depths: [Size], reasons: [Reason?], at: Int) -> Bool {
  require depths.size == reasons.size

  0 <= at < reasons.size and reasons[at] is none and every previous in 0..at {
    if depths[previous] <= depths[at] and every k in previous + 1..at { depths[k] > depths[at] } {
      reasons[previous] is not none
    }
  }
}

// The first position from `start` on whose node is shown, or is shallower than `depth`.
pub spec fn run_end(depths: [Size], reasons: [Reason?], depth: Int, start: Int) -> Int {
  require depths.size == reasons.size, 0 <= start <= reasons.size
  decreases reasons.size - start
  claim start <= result <= reasons.size
  claim every at in start..result { reasons[at] is none and depths[at] >= depth }
  claim result == reasons.size or reasons[result] is not none or depths[result] < depth

  if start < reasons.size and reasons[start] is none and depths[start] >= depth {
    run_end(depths, reasons, depth, start + 1)
  } else {
    start
  }
}

// Whether this node is a whole run by itself, and isn't barred.
pub spec fn is_gap(depths: [Size], verdicts: [Verdict], reasons: [Reason?], at: Int) -> Bool {
  require depths.size == reasons.size, verdicts.size == reasons.size

  is_run_start(depths, reasons, at)
    and (at + 1 == reasons.size or reasons[at + 1] is not none or depths[at + 1] < depths[at])
    and verdicts[at] != :bar
}

// The same reasons, and with `fill_gaps`, one for each gap that they leave.
pub spec fn filled(
  depths: [Size],
  verdicts: [Verdict],
  reasons: [Reason?],
  fill_gaps: Bool,
) -> [Reason?] {
  require depths.size == reasons.size, verdicts.size == reasons.size
  claim result.size == reasons.size

  range_list(0, reasons.size).map(at => {
    if fill_gaps and is_gap(depths, verdicts, reasons, at) {
      some(gap_reason(verdicts, at))
    } else {
      reasons[at]
    }
  })
}

// Each node's reason in a new search, before any gaps are filled.
pub spec fn search_reasons(
  depths: [Size],
  verdicts: [Verdict],
  context: Context,
  limit: Size?,
) -> [Reason?] {
  require depths.size == verdicts.size
  claim result.size == depths.size

  range_list(0, depths.size).map(at => limited_reason(depths, verdicts, context, limit, at))
}

// Whether this node is one of the siblings to open, in the run start..end.
pub spec fn is_picked(
  depths: [Size],
  verdicts: [Verdict],
  start: Int,
  end: Int,
  siblings: Siblings,
  at: Int,
) -> Bool {
  0 <= start <= at < end <= depths.size
    and depths[at] == depths[start]
    and verdicts.get(at) != :bar
    and match siblings {
      :all => true
      :first(count) => count_openable(depths, verdicts, depths[start], start, at) < count
      :last(count) => count_openable(depths, verdicts, depths[start], at + 1, end) < count
    }
}

// The same reasons, and one for each sibling that's picked from the run start..end.
pub spec fn after_opening(
  depths: [Size],
  verdicts: [Verdict],
  reasons: [Reason?],
  start: Int,
  end: Int,
  siblings: Siblings,
) -> [Reason?] {
  claim result.size == reasons.size

  range_list(0, reasons.size).map(at => {
    is_opened = is_picked(depths, verdicts, start, end, siblings, at)
    if is_opened { some(opened_reason(verdicts, at)) } else { reasons[at] }
  })
}

// Each node has the reason that a search with this limit gives it, or else is as it was.
pub spec fn after_raising(
  depths: [Size],
  verdicts: [Verdict],
  reasons: [Reason?],
  context: Context,
  limit: Size?,
) -> [Reason?] {
  require depths.size == reasons.size, verdicts.size == reasons.size
  claim result.size == reasons.size

  range_list(0, reasons.size).map(at => {
    limited_reason(depths, verdicts, context, limit, at) else reasons[at]
  })
}

// How many of the matches before `end` are hidden.
pub spec fn count_hidden_matches(verdicts: [Verdict], reasons: [Reason?], end: Int) -> Int {
  require end <= reasons.size
  decreases max(end, 0)
  claim result >= 0

  if end <= 0 { return 0 }
  is_hidden = is_match_at(verdicts, end - 1) and reasons[end - 1] is none
  count_hidden_matches(verdicts, reasons, end - 1) + if is_hidden { 1 } else { 0 }
}

// Whether `limit` is what asking for `count` more matches should make of the `earlier` one.
pub spec fn is_raised(
  limit: Size?,
  earlier: Size?,
  verdicts: [Verdict],
  reasons: [Reason?],
  count: Size,
) -> Bool {
  if count == 0 { return limit == earlier }
  most = limit else return count_hidden_matches(verdicts, reasons, reasons.size) < count
  any last in 0..reasons.size {
    is_match_at(verdicts, last)
      and reasons[last] is none
      and count_hidden_matches(verdicts, reasons, last + 1) == count
      and count_matches(verdicts, 0, last + 1) == most
  }
}
