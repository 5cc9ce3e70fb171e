// The terms and lemmas that only the proofs in selection.stet need.

part of selection

proof fn hits_are_counted(verdicts: [Verdict], end: Int) {
  require 0 <= end <= verdicts.size
  decreases end
  claim hits_in(verdicts, 0, end) == verdicts[..end].count(is_match)

  if end > 0 { hits_are_counted(verdicts, end - 1) }
}

// Whether these are the positions of the siblings in start..end that aren't barred, in order.
spec fn lists_allowed(
  listed: [Size],
  depths: [Size],
  verdicts: [Verdict],
  start: Int,
  end: Int,
) -> Bool {
  require 0 <= start < depths.size, end <= depths.size, depths.size == verdicts.size

  depth = depths[start]
  listed.size == allowed_at(depths, verdicts, depth, start, end)
    and (every rank, at in listed {
      start <= at < end
        and depths[at] == depth
        and verdicts[at] != :bar
        and allowed_at(depths, verdicts, depth, start, at) == rank
    })
    and every at in start..end {
      if depths[at] == depth and verdicts[at] != :bar {
        rank = allowed_at(depths, verdicts, depth, start, at)
        rank < listed.size and listed[rank] == at
      }
    }
}

proof fn allowed_splits(
  depths: [Size],
  verdicts: [Verdict],
  depth: Int,
  start: Int,
  middle: Int,
  end: Int,
) {
  require start <= middle <= end
  decreases end - middle
  claim allowed_at(depths, verdicts, depth, start, end)
    == allowed_at(depths, verdicts, depth, start, middle)
      + allowed_at(depths, verdicts, depth, middle, end)

  if middle < end {
    allowed_splits(depths, verdicts, depth, start, middle, end - 1)
  }
}

spec fn is_no_lower(limit: Size?, other: Size?) -> Bool {
  if limit is some(most) { other is some(least) and least <= most } else { true }
}

// A limit bars nothing.
proof fn allowed_stays(
  depths: [Size],
  verdicts: [Verdict],
  limit: Size?,
  depth: Int,
  start: Int,
  end: Int,
) {
  decreases max(end - start, 0)
  claim allowed_at(depths, up_to(verdicts, limit), depth, start, end)
    == allowed_at(depths, verdicts, depth, start, end)

  if start < end {
    allowed_stays(depths, verdicts, limit, depth, start, end - 1)
  }
}

// Whichever match gave a node its reason is within any higher limit too.
proof fn reason_stays(
  depths: [Size],
  verdicts: [Verdict],
  context: Context,
  low: Size?,
  high: Size?,
  at: Int,
) {
  require 0 <= at < depths.size, depths.size == verdicts.size, is_no_lower(high, low)
  claim if limited_reason(depths, verdicts, context, low, at) is not none {
    limited_reason(depths, verdicts, context, high, at) is not none
  }

  fewer = up_to(verdicts, low)
  more = up_to(verdicts, high)
  prove every hit in 0..depths.size {
    if is_hit(fewer, hit) { more[hit] == fewer[hit] }
  }

  prove every other in 0..depths.size {
    are_near(depths, fewer, at, other, context.before)
      == are_near(depths, more, at, other, context.before)
  } by {
    allowed_stays(depths, verdicts, low, depths[at], at + 1, other)
    allowed_stays(depths, verdicts, high, depths[at], at + 1, other)
  }

  prove every other in 0..depths.size {
    are_near(depths, fewer, other, at, context.after)
      == are_near(depths, more, other, at, context.after)
  } by {
    allowed_stays(depths, verdicts, low, depths[other], other + 1, at)
    allowed_stays(depths, verdicts, high, depths[other], other + 1, at)
  }
}
