// Applies a search's limit, so that only the first matches bring anything with them.

part of selection

// Returns each node's reason in a search with this limit.
fn select(depths: [Size], verdicts: [Verdict], context: Context, limit: Size?) -> List<Reason?> {
  require depths.size == verdicts.size
  proved require bars_whole_branches(depths, verdicts)

  // For a user's build.
  claim result.size == depths.size

  claim includes_ancestors(depths, result)
  claim every at, reason in result {
    reason == limited_reason(depths, verdicts, context, limit, at)
  }

  var reasons = find_reasons(depths, within_limit(verdicts, limit), context)
  proof ancestors_have_reasons(depths, up_to(verdicts, limit), context, reasons)
  for at, verdict in verdicts {
    if is_match(verdict) and reasons[at] is not none { reasons[at] = :matched }
  }

  reasons
}

// Turns the matches that are past the limit into skipped nodes.
fn within_limit(verdicts: [Verdict], limit: Size?) -> List<Verdict> {
  // For a user's build.
  claim result.size == verdicts.size

  claim result == up_to(verdicts, limit)

  var limited = copy verdicts, earlier: Size = 0
  most = limit else return limited
  for at, verdict in verdicts {
    invariant earlier == count_matches(verdicts, 0, at)

    if is_match(verdict) {
      if earlier >= most { limited[at] = :skip }
      earlier += 1
    }
  }

  limited
}
