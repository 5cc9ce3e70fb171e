// What a result remembers of its search. It holds none of the caller's nodes, so a search doesn't
// have to copy the tree, and its result doesn't borrow it.

import ./reasons { Context, Reason, Verdict, is_match }

// Each list has an item for every node of the original tree. The results that come from one search
// share the Frozen ones.
pub type Selection {
  pub readonly depths: Frozen<List<Size>>,
  pub readonly verdicts: Frozen<List<Verdict>>,
  pub readonly total: Size,  // The number of matches.
  pub readonly context: Context,
  pub readonly limit: Size?,
  pub readonly why: List<Reason?>,  // It's none for a node that's hidden.
}

Selection is Equal

pub fn Selection.new(
  take depths: List<Size>,
  take verdicts: List<Verdict>,
  context: Context,
  limit: Size?,
) -> Selection {
  require depths.size == verdicts.size

  why = select(depths, verdicts, context, limit)
  total = verdicts.count(is_match)
  Selection { depths: Frozen.of(depths), verdicts: Frozen.of(verdicts), total, context, limit, why }
}

// Returns each node's reason in a search with this limit.
fn select(depths: [Size], verdicts: [Verdict], context: Context, limit: Size?) -> List<Reason?> {
  require depths.size == verdicts.size

  var why = reasons.reasons(depths, within_limit(verdicts, limit), context)
  for at, verdict in verdicts {
    if is_match(verdict) and why[at] is not none { why[at] = :matched }
  }

  why
}

// Turns the matches that are past the limit into skipped nodes.
fn within_limit(verdicts: [Verdict], limit: Size?) -> List<Verdict> {
  var limited = copy verdicts, earlier: Size = 0
  most = limit else return limited
  for at, verdict in verdicts {
    if is_match(verdict) {
      if earlier >= most { limited[at] = :skip }
      earlier += 1
    }
  }

  limited
}
