// Where a run of hidden siblings starts and ends, and what's in it.

part proofs/runs

import ./reasons { Reason, Verdict, is_match }
import ./terms {
  count_matches, count_openable, filled, includes_ancestors, is_above, is_gap, is_run_start,
  run_end,
}
import ./tree_filter { Placeholder }

// A run starts at a hidden node if its previous sibling is shown, or for a first child, its parent.
pub fn starts_run(depths: [Size], reasons: [Reason?], position: Int) -> Bool {
  require depths.size == reasons.size

  // For a user's build.
  claim if result { 0 <= position < reasons.size and reasons[position] is none }

  claim result == is_run_start(depths, reasons, position)

  if not 0 <= position < reasons.size or reasons[position] is not none { return false }
  previous = depths[..position].find_last_where(depth => depth <= depths[position]) else return true
  reasons[previous] is not none
}

// Returns the placeholder for the run that starts with this hidden node. A run ends at a node
// that's shown, or with the last descendant of its parent.
pub fn measure_run(
  depths: [Size],
  verdicts: [Verdict],
  reasons: [Reason?],
  position: Size,
) -> Placeholder {
  require depths.size == reasons.size, verdicts.size == reasons.size
  require position < reasons.size, reasons[position] is none

  // For a user's build.
  claim 0 < result.nodes <= reasons.size - position

  spec stop = run_end(depths, reasons, depths[position], position)
  claim result.position == position and position + result.nodes == stop
  claim result.siblings == depths[position..stop].count_of(depths[position])
  claim result.matches == count_matches(verdicts, position, stop)
  claim result.openable == count_openable(depths, verdicts, depths[position], position, stop)

  depth = depths[position]
  var siblings: Size = 0, matches: Size = 0, openable: Size = 0, end = position
  while end < reasons.size and reasons[end] is none and depths[end] >= depth {
    invariant siblings == depths[position..end].count_of(depth)

    if is_match(verdicts[end]) { matches += 1 }
    if depths[end] == depth {
      siblings += 1
      if verdicts[end] is not :bar { openable += 1 }
    }

    end += 1
  }

  Placeholder { siblings, nodes: end - position, matches, openable, position }
}
