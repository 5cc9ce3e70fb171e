// The terms and lemmas that only the proofs in reasons.stet need.

part of reasons

// Whether these are chosen nodes whose branches reach as far as `end`, each deeper than the last.
spec fn is_chain(open: [Size], chosen: [Bool], depths: [Size], end: Int) -> Bool {
  require end <= depths.size, chosen.size == depths.size

  (every top in open {
    top < end and chosen[top] and every k in top + 1..end { depths[k] > depths[top] }
  })
    and every j in 0..open.size {
      every i in 0..j { open[i] < open[j] }
    }
}

// Whether this is a match that could still have a sibling at `end` or later.
spec fn is_open(depths: [Size], verdicts: [Verdict], hit: Int, end: Int) -> Bool {
  0 <= hit < end <= depths.size
    and is_hit(verdicts, hit)
    and every k in hit + 1..end { depths[k] >= depths[hit] }
}

spec fn is_at_most(distance: Int, limit: Size?) -> Bool { distance <= (limit else distance) }

// The lemmas below show that reading a tree backward swaps "before" and "after".
spec fn mirrors(
  depths: [Size],
  verdicts: [Verdict],
  back_depths: [Size],
  back_verdicts: [Verdict],
) -> Bool {
  depths.size == verdicts.size
    and back_depths == depths.reversed()
    and back_verdicts == verdicts.reversed()
}

proof fn count_from_front(depths: [Size], verdicts: [Verdict], depth: Int, start: Int, end: Int) {
  require start < end
  decreases end - start
  claim allowed_at(depths, verdicts, depth, start, end)
    == allowed_at(depths, verdicts, depth, start, start + 1)
      + allowed_at(depths, verdicts, depth, start + 1, end)

  if start + 1 < end { count_from_front(depths, verdicts, depth, start, end - 1) }
}

proof fn count_mirrors(
  depths: [Size],
  verdicts: [Verdict],
  back_depths: [Size],
  back_verdicts: [Verdict],
  depth: Int,
  start: Int,
  end: Int,
) {
  require mirrors(depths, verdicts, back_depths, back_verdicts), 0 <= start <= end <= depths.size
  decreases end - start
  claim allowed_at(depths, verdicts, depth, start, end)
    == allowed_at(back_depths, back_verdicts, depth, depths.size - end, depths.size - start)

  if start < end {
    count_mirrors(depths, verdicts, back_depths, back_verdicts, depth, start + 1, end)
    count_from_front(depths, verdicts, depth, start, end)
  }
}

proof fn near_mirrors(
  depths: [Size],
  verdicts: [Verdict],
  back_depths: [Size],
  back_verdicts: [Verdict],
  first: Int,
  second: Int,
  count: Int,
) {
  require mirrors(depths, verdicts, back_depths, back_verdicts), 0 <= first < second < depths.size
  claim are_near(depths, verdicts, first, second, count) == are_near(
    back_depths,
    back_verdicts,
    depths.size - 1 - second,
    depths.size - 1 - first,
    count,
  )

  count_mirrors(depths, verdicts, back_depths, back_verdicts, depths[first], first + 1, second)
}

proof fn hits_mirror(
  depths: [Size],
  verdicts: [Verdict],
  back_depths: [Size],
  back_verdicts: [Verdict],
  at: Int,
  count: Int,
) {
  require mirrors(depths, verdicts, back_depths, back_verdicts), 0 <= at < depths.size

  spec last = depths.size - 1
  claim (any hit in at + 1..depths.size {
    is_hit(verdicts, hit) and are_near(depths, verdicts, at, hit, count)
  })
    == any hit in 0..last - at {
      is_hit(back_verdicts, hit) and are_near(back_depths, back_verdicts, hit, last - at, count)
    }

  prove every hit in at + 1..depths.size {
    if is_hit(verdicts, hit) and are_near(depths, verdicts, at, hit, count) {
      is_hit(back_verdicts, last - hit)
        and are_near(back_depths, back_verdicts, last - hit, last - at, count)
    }
  } by {
    near_mirrors(depths, verdicts, back_depths, back_verdicts, at, hit, count)
  }

  prove every hit in 0..last - at {
    if is_hit(back_verdicts, hit) and are_near(back_depths, back_verdicts, hit, last - at, count) {
      is_hit(verdicts, last - hit) and are_near(depths, verdicts, at, last - hit, count)
    }
  } by {
    near_mirrors(depths, verdicts, back_depths, back_verdicts, at, last - hit, count)
  }
}

// Whatever gives a node its reason is a match below its ancestor, at it, or above them both.
pub proof fn ancestors_have_reasons(
  depths: [Size],
  verdicts: [Verdict],
  context: Context,
  why: [Reason?],
) {
  require bars_whole_branches(depths, verdicts), why.size == depths.size
  require every at in 0..depths.size { why[at] == true_reason(depths, verdicts, context, at) }
  claim includes_ancestors(depths, why)
}
