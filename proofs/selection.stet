// The terms and lemmas that only the proofs in selection.stet and its parts need.

part of selection

proof fn openable_splits(
  depths: [Size],
  verdicts: [Verdict],
  depth: Int,
  start: Int,
  middle: Int,
  end: Int,
) {
  require start <= middle <= end
  decreases end - middle
  claim count_openable(depths, verdicts, depth, start, end)
    == count_openable(depths, verdicts, depth, start, middle)
      + count_openable(depths, verdicts, depth, middle, end)

  if middle < end {
    openable_splits(depths, verdicts, depth, start, middle, end - 1)
  }
}

spec fn is_no_lower(limit: Size?, other: Size?) -> Bool {
  if limit is some(most) { other is some(least) and least <= most } else { true }
}

// Whichever match gave a node its reason is within any higher limit too.
proof fn reason_stays(
  depths: [Size],
  verdicts: [Verdict],
  context: Context,
  low: Size?,
  high: Size?,
  at: Int,
) {
  require 0 <= at < depths.size, depths.size == verdicts.size, is_no_lower(high, low)
  claim if limited_reason(depths, verdicts, context, low, at) is not none {
    limited_reason(depths, verdicts, context, high, at) is not none
  }

  fewer = up_to(verdicts, low)
  more = up_to(verdicts, high)

  // A match within the low limit keeps its verdict under the high one.
  prove every source in 0..depths.size {
    if is_match_at(fewer, source) { more[source] == fewer[source] }
  }

  // A limit bars nothing, so the same siblings are near each other under both.
  prove every other in 0..depths.size {
    are_near(depths, fewer, other, at, context.after)
      == are_near(depths, more, other, at, context.after)
  }
}
