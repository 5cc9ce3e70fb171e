// What a result remembers of its search. It holds none of the caller's nodes, so a search doesn't
// have to copy the tree, and its result doesn't borrow it.

import ./reasons { Context, Reason, Verdict, is_match }

// Each list has an item for every node of the original tree. The results that come from one search
// share the Frozen ones.
pub type Selection {
  pub readonly depths: Frozen<List<Size>>,
  pub readonly verdicts: Frozen<List<Verdict>>,
  pub readonly total: Size,  // The number of matches.
  pub readonly context: Context,
  pub readonly why: List<Reason?>,  // It's none for a node that's hidden.
}

Selection is Equal

pub fn Selection.new(
  take depths: List<Size>,
  take verdicts: List<Verdict>,
  context: Context,
) -> Selection {
  require depths.size == verdicts.size

  why = reasons.reasons(depths, verdicts, context)
  total = verdicts.count(is_match)
  Selection { depths: Frozen.of(depths), verdicts: Frozen.of(verdicts), total, context, why }
}
