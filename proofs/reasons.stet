// The terms and lemmas that only the proofs in reasons.stet need.

part of reasons

// Whether these are chosen nodes whose branches reach as far as `end`, each deeper than the last.
spec fn is_chain(chain: [Size], chosen: [Bool], depths: [Size], end: Int) -> Bool {
  require end <= depths.size, chosen.size == depths.size

  (every top in chain {
    top < end and chosen[top] and every k in top + 1..end { depths[k] > depths[top] }
  })
    and every j in 0..chain.size {
      every i in 0..j { chain[i] < chain[j] }
    }
}

// Whether this is a match that could still have a sibling at `end` or later.
spec fn may_have_sibling(depths: [Size], verdicts: [Verdict], source: Int, end: Int) -> Bool {
  0 <= source < end <= depths.size
    and is_match_at(verdicts, source)
    and every k in source + 1..end { depths[k] >= depths[source] }
}

spec fn is_at_most(distance: Int, limit: Size?) -> Bool { distance <= (limit else distance) }

// The lemmas below show that reading a tree backward swaps "before" and "after".
spec fn mirrors(
  depths: [Size],
  verdicts: [Verdict],
  back_depths: [Size],
  back_verdicts: [Verdict],
) -> Bool {
  depths.size == verdicts.size
    and back_depths == depths.reversed()
    and back_verdicts == verdicts.reversed()
}

proof fn count_from_front(depths: [Size], verdicts: [Verdict], depth: Int, start: Int, end: Int) {
  require start < end
  decreases end - start
  claim count_openable(depths, verdicts, depth, start, end)
    == count_openable(depths, verdicts, depth, start, start + 1)
      + count_openable(depths, verdicts, depth, start + 1, end)

  if start + 1 < end { count_from_front(depths, verdicts, depth, start, end - 1) }
}

proof fn count_mirrors(
  depths: [Size],
  verdicts: [Verdict],
  back_depths: [Size],
  back_verdicts: [Verdict],
  depth: Int,
  start: Int,
  end: Int,
) {
  require mirrors(depths, verdicts, back_depths, back_verdicts), 0 <= start <= end <= depths.size
  decreases end - start
  claim count_openable(depths, verdicts, depth, start, end)
    == count_openable(back_depths, back_verdicts, depth, depths.size - end, depths.size - start)

  if start < end {
    count_mirrors(depths, verdicts, back_depths, back_verdicts, depth, start + 1, end)
    count_from_front(depths, verdicts, depth, start, end)
  }
}

proof fn near_mirrors(
  depths: [Size],
  verdicts: [Verdict],
  back_depths: [Size],
  back_verdicts: [Verdict],
  first: Int,
  second: Int,
  count: Int,
) {
  require mirrors(depths, verdicts, back_depths, back_verdicts), 0 <= first < second < depths.size
  claim are_near(depths, verdicts, first, second, count) == are_near(
    back_depths,
    back_verdicts,
    depths.size - 1 - second,
    depths.size - 1 - first,
    count,
  )

  count_mirrors(depths, verdicts, back_depths, back_verdicts, depths[first], first + 1, second)
}

proof fn matches_mirror(
  depths: [Size],
  verdicts: [Verdict],
  back_depths: [Size],
  back_verdicts: [Verdict],
  at: Int,
  count: Int,
) {
  require mirrors(depths, verdicts, back_depths, back_verdicts), 0 <= at < depths.size

  spec last = depths.size - 1
  claim (any source in at + 1..depths.size {
    is_match_at(verdicts, source) and are_near(depths, verdicts, at, source, count)
  })
    == any source in 0..last - at {
      is_match_at(back_verdicts, source)
        and are_near(back_depths, back_verdicts, source, last - at, count)
    }

  prove every source in at + 1..depths.size {
    if is_match_at(verdicts, source) and are_near(depths, verdicts, at, source, count) {
      is_match_at(back_verdicts, last - source)
        and are_near(back_depths, back_verdicts, last - source, last - at, count)
    }
  } by {
    near_mirrors(depths, verdicts, back_depths, back_verdicts, at, source, count)
  }

  prove every source in 0..last - at {
    if is_match_at(back_verdicts, source)
        and are_near(back_depths, back_verdicts, source, last - at, count) {
      is_match_at(verdicts, last - source) and are_near(depths, verdicts, at, last - source, count)
    }
  } by {
    near_mirrors(depths, verdicts, back_depths, back_verdicts, at, last - source, count)
  }
}

// Whatever gives a node its reason is a match below its ancestor, at it, or above them both.
pub proof fn ancestors_have_reasons(
  depths: [Size],
  verdicts: [Verdict],
  context: Context,
  reasons: [Reason?],
) {
  require bars_whole_branches(depths, verdicts), reasons.size == depths.size
  require every at in 0..depths.size { reasons[at] == true_reason(depths, verdicts, context, at) }
  claim includes_ancestors(depths, reasons)
}
