// What a result remembers of its search. It holds none of the caller's nodes, so a search doesn't
// have to copy the tree, and its result doesn't borrow it.
//
// Only this module can make a Selection, so the code that works one out is in its parts.

part selection/limit, selection/steps, selection/filling, proofs/selection

import ./reasons { Context, Reason, Verdict, ancestors_have_reasons, find_reasons, is_match }
import ./runs { measure_run, starts_run }
import ./terms {
  after_opening, after_raising, are_near, bars_whole_branches, count_hidden_matches, count_matches,
  count_openable, filled, gap_reason, includes_ancestors, is_gap, is_justified, is_match_at,
  is_raised, is_run_start, limited_reason, run_end, search_reasons, up_to,
}

// Each list has an item for every node of the original tree. The results that come from one search
// share the Frozen ones.
pub type Selection {
  pub readonly depths: Frozen<List<Size>>,
  pub readonly verdicts: Frozen<List<Verdict>>,
  pub readonly total: Size,  // The number of matches.
  pub readonly context: Context,
  pub readonly limit: Size?,
  pub readonly fill_gaps: Bool,
  pub readonly reasons: List<Reason?>,  // It's none for a node that's hidden.
} where depths.size == reasons.size and verdicts.size == reasons.size
  claim @total == count_matches(@verdicts.value, 0, @reasons.size)
  claim bars_whole_branches(@depths.value, @verdicts.value)
  claim includes_ancestors(@depths.value, @reasons)
  claim every at, reason in @reasons {
    is_justified(reason, @depths.value, @verdicts.value, @context, @limit, @fill_gaps, at)
  }

Selection is Equal

pub fn Selection.new(
  take depths: List<Size>,
  take verdicts: List<Verdict>,
  context: Context,
  limit: Size?,
  fill_gaps: Bool,
) -> Selection {
  require depths.size == verdicts.size
  proved require bars_whole_branches(depths, verdicts)

  // For a user's build.
  claim result.reasons.size == (old depths).size

  claim result.depths.value == old depths and result.verdicts.value == old verdicts
  claim result.context == context and result.limit == limit and result.fill_gaps == fill_gaps
  claim result.reasons == search_reasons(result.depths.value, result.verdicts.value, context, limit)

  reasons = select(depths, verdicts, context, limit)
  total = verdicts.count(is_match)
  Selection {
    depths: Frozen.of(depths),
    verdicts: Frozen.of(verdicts),
    total,
    context,
    limit,
    fill_gaps,
    reasons,
  }
}

// Whether this is what a search with these verdicts and options selects, before any step.
pub spec fn Selection.is_search(
  self,
  verdicts: [Verdict],
  context: Context,
  limit: Size?,
  fill_gaps: Bool,
) -> Bool {
  unfilled = search_reasons(@depths.value, @verdicts.value, context, limit)
  @verdicts.value == verdicts
    and @context == context
    and @limit == limit
    and @fill_gaps == fill_gaps
    and @reasons == filled(@depths.value, @verdicts.value, unfilled, fill_gaps)
}

// Whether they have the same tree, verdicts and options, apart from the limit.
pub spec fn Selection.is_same_search(self, other: Selection) -> Bool {
  @depths.value == other.depths.value
    and @verdicts.value == other.verdicts.value
    and @context == other.context
    and @fill_gaps == other.fill_gaps
    and @total == other.total
}
