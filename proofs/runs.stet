// The terms and lemmas about runs and gaps that only proofs need. A user's release proves their
// callers again, and without these that search is long enough to fail.

part of runs

// The last position before `end` whose node is no deeper than this, or -1.
pub spec fn last_within(depths: [Size], depth: Int, end: Int) -> Int {
  require 0 <= end <= depths.size
  decreases end
  claim -1 <= result < end and (result == -1 or depths[result] <= depth)
  claim every at in result + 1..end { depths[at] > depth }

  if end == 0 or depths[end - 1] <= depth { end - 1 } else { last_within(depths, depth, end - 1) }
}

// A deeper node that's shown would have a hidden ancestor, so a run can't end inside a branch.
pub proof fn run_has_whole_branches(depths: [Size], reasons: [Reason?], start: Int) {
  require includes_ancestors(depths, reasons), 0 <= start < reasons.size, reasons[start] is none

  spec end = run_end(depths, reasons, depths[start], start)
  claim end == depths.size or depths[end] <= depths[start]

  if end < depths.size and depths[end] > depths[start] {
    prove is_above(depths, last_within(depths, depths[start], end), end)
  }
}

// A hidden node that follows a whole run starts another.
pub proof fn run_follows_run(depths: [Size], reasons: [Reason?], start: Int) {
  require includes_ancestors(depths, reasons), is_run_start(depths, reasons, start)

  spec end = run_end(depths, reasons, depths[start], start)
  claim if end < reasons.size and reasons[end] is none { is_run_start(depths, reasons, end) }

  if end < reasons.size and reasons[end] is none {
    previous = last_within(depths, depths[end], end)
    if previous >= 0 {
      prove previous < start
      nearest = last_within(depths, depths[start], start)
      prove reasons[nearest] is not none
      prove previous == nearest or is_above(depths, previous, nearest)
    }
  }
}

// Any later node of a run has a parent or a previous sibling in it.
pub proof fn run_starts_once(depths: [Size], reasons: [Reason?], start: Int, at: Int) {
  require 0 <= start <= at < reasons.size, depths.size == reasons.size
  require every k in start..at + 1 { reasons[k] is none and depths[k] >= depths[start] }
  claim at == start or not is_run_start(depths, reasons, at)
}

// Every ancestor of a run is shown.
proof fn run_has_ancestors(depths: [Size], reasons: [Reason?], top: Int, at: Int) {
  require includes_ancestors(depths, reasons), 0 <= top < at < depths.size
  claim if is_run_start(depths, reasons, at) and is_above(depths, top, at) {
    reasons[top] is not none
  }
}

pub proof fn filling_keeps_ancestors(depths: [Size], verdicts: [Verdict], reasons: [Reason?]) {
  require includes_ancestors(depths, reasons), verdicts.size == reasons.size
  claim includes_ancestors(depths, filled(depths, verdicts, reasons, true))

  prove every at in 0..depths.size {
    every top in 0..at {
      if is_run_start(depths, reasons, at) and is_above(depths, top, at) {
        reasons[top] is not none
      }
    }
  } by {
    run_has_ancestors(depths, reasons, top, at)
  }
}

// Filling one gap makes no other.
pub proof fn filling_leaves_no_gap(
  depths: [Size],
  verdicts: [Verdict],
  reasons: [Reason?],
  at: Int,
) {
  require includes_ancestors(depths, reasons), verdicts.size == reasons.size, 0 <= at < reasons.size

  spec after = filled(depths, verdicts, reasons, true)
  claim not is_gap(depths, verdicts, after, at)
}
