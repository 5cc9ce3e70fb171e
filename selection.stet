// What a result remembers of its search. It holds none of the caller's nodes, so a search doesn't
// have to copy the tree, and its result doesn't borrow it.

part proofs/selection

import ./reasons { Context, Reason, Verdict, ancestors_have_reasons, find_reasons, is_match }
import ./runs { measure_run, starts_run }
import ./terms {
  count_openable, are_near, bars_whole_branches, filled, gap_reason, count_hidden_matches,
  count_matches, includes_ancestors, is_above, is_gap, is_match_at, is_past, is_picked, is_raised,
  is_run_start, is_justified, limited_reason, opened_reason, run_end, up_to,
}

// Each list has an item for every node of the original tree. The results that come from one search
// share the Frozen ones.
pub type Selection {
  pub readonly depths: Frozen<List<Size>>,
  pub readonly verdicts: Frozen<List<Verdict>>,
  pub readonly total: Size,  // The number of matches.
  pub readonly context: Context,
  pub readonly limit: Size?,
  pub readonly fill_gaps: Bool,
  pub readonly reasons: List<Reason?>,  // It's none for a node that's hidden.
} where depths.size == reasons.size and verdicts.size == reasons.size
  claim @total == count_matches(@verdicts.value, 0, @reasons.size)
  claim bars_whole_branches(@depths.value, @verdicts.value)
  claim includes_ancestors(@depths.value, @reasons)
  claim every at, reason in @reasons {
    is_justified(reason, @depths.value, @verdicts.value, @context, @limit, @fill_gaps, at)
  }

Selection is Equal

pub fn Selection.new(
  take depths: List<Size>,
  take verdicts: List<Verdict>,
  context: Context,
  limit: Size?,
  fill_gaps: Bool,
) -> Selection {
  require depths.size == verdicts.size
  proved require bars_whole_branches(depths, verdicts)

  // Each function here claims its result's size separately, since a user's `stet add` and
  // `stet release` don't get that from the longer claims.
  claim result.reasons.size == (old depths).size

  claim result.depths.value == old depths and result.verdicts.value == old verdicts
  claim result.context == context and result.limit == limit and result.fill_gaps == fill_gaps
  claim every at, reason in result.reasons {
    reason == limited_reason(old depths, old verdicts, context, limit, at)
  }

  reasons = select(depths, verdicts, context, limit)
  total = verdicts.count(is_match)
  Selection {
    depths: Frozen.of(depths),
    verdicts: Frozen.of(verdicts),
    total,
    context,
    limit,
    fill_gaps,
    reasons,
  }
}

// Which of a placeholder's siblings to open. Barred ones are passed over, and don't count.
pub type Siblings = all | first(Size) | last(Size)

// No placeholder of the result starts at this position.
pub data NoPlaceholder { position: Int }

NoPlaceholder is Shown {
  fn text(self) -> Text { "no placeholder starts at position {@position}" }
}

pub fn Selection.open(self, position: Int, siblings: Siblings) -> Selection fails NoPlaceholder {
  claim if succeeds { result.reasons.size == @reasons.size }
  claim succeeds == is_run_start(@depths.value, @reasons, position)
  claim if fails NoPlaceholder(refused) { refused.position == position }
  claim if succeeds { @is_same_search(result) and result.limit == @limit }
  claim if succeeds {
    end = run_end(@depths.value, @reasons, @depths[position], position)
    every at, reason in result.reasons {
      reason
        == if is_picked(@depths.value, @verdicts.value, position, end, siblings, at) {
          opened_reason(@verdicts.value, at)
        } else {
          @reasons[at]
        }
    }
  }

  if not starts_run(@depths.value, @reasons, position) { fail NoPlaceholder { position } }
  run = measure_run(@depths.value, @verdicts.value, @reasons, position)
  depth = @depths[position]
  end = position + run.nodes

  // The openable siblings are numbered from 0, and those in from..to are opened.
  from = if siblings is :last(count) { run.openable - count } else { 0 }
  to = if siblings is :first(count) { min(count, run.openable) } else { run.openable }

  // So counting from either end of the run picks the same siblings.
  prove every at in position..end {
    count_openable(@depths.value, @verdicts.value, depth, position, end)
      == count_openable(@depths.value, @verdicts.value, depth, position, at + 1)
        + count_openable(@depths.value, @verdicts.value, depth, at + 1, end)
  }

  var reasons = @reasons, number = 0
  for at in position..end {
    invariant number == count_openable(@depths.value, @verdicts.value, depth, position, at)
    invariant reasons.size == @reasons.size and every other, reason in reasons {
      is_done =
        other < at and is_picked(@depths.value, @verdicts.value, position, end, siblings, other)
      reason == if is_done { opened_reason(@verdicts.value, other) } else { @reasons[other] }
    }

    if number == to { break }
    if @depths[at] == depth and @verdicts[at] is not :bar {
      if number >= from {
        reasons[at] = if is_match(@verdicts[at]) { :matched } else { :opened }
      }

      number += 1
    }
  }

  Selection { ..self, reasons }
}

pub fn Selection.show_more(self, count: Size) -> Selection {
  claim result.reasons.size == @reasons.size
  claim @is_same_search(result)
    and is_raised(result.limit, @limit, @verdicts.value, @reasons, count)
  claim every at, reason in result.reasons {
    reason
      == (limited_reason(@depths.value, @verdicts.value, @context, result.limit, at)
        else @reasons[at])
  }

  limit = @raised_limit(count)

  // A higher limit takes no reason away.
  prove every at in 0..@reasons.size {
    if limited_reason(@depths.value, @verdicts.value, @context, @limit, at) is not none {
      limited_reason(@depths.value, @verdicts.value, @context, limit, at) is not none
    }
  } by {
    reason_stays(@depths.value, @verdicts.value, @context, @limit, limit, at)
  }

  var reasons = select(@depths.value, @verdicts.value, @context, limit)

  // So this only brings back the nodes that were opened.
  for at, earlier in @reasons {
    if reasons[at] is none { reasons[at] = earlier }
  }

  Selection { ..self, limit, reasons }
}

// The limit that just takes in the first `count` hidden matches, or none if there aren't that many.
fn Selection.raised_limit(self, count: Size) -> Size? {
  claim is_raised(result, @limit, @verdicts.value, @reasons, count)

  if count == 0 { return @limit }
  var matches: Size = 0, hidden: Size = 0
  for at, verdict in @verdicts {
    invariant hidden == count_hidden_matches(@verdicts.value, @reasons, at) and hidden < count

    if is_match(verdict) {
      matches += 1
      if @reasons[at] is none { hidden += 1 }
      if hidden == count { return matches }
    }
  }

  none
}

// Returns the same selection, with its gaps filled if the search asked for that.
pub fn Selection.with_gaps_filled(take self) -> Selection {
  claim result.reasons.size == (old self).reasons.size
  claim result.is_filled_from(old self) and result.has_nothing_to_fill()

  if @fill_gaps { fill(@depths.value, @verdicts.value, edit @reasons) }
  self
}

// Shows each hidden node that's a whole run by itself. A barred one stays hidden, and a match gets
// the reason :matched so that it's still counted.
fn fill(depths: [Size], verdicts: [Verdict], edit reasons: List<Reason?>) {
  require depths.size == reasons.size, verdicts.size == reasons.size
  proved require includes_ancestors(depths, reasons)
  claim reasons.size == depths.size
  claim reasons == filled(depths, verdicts, old reasons, true)

  spec before = reasons
  var at: Size = 0
  while at < reasons.size {
    invariant at <= reasons.size and reasons.size == before.size
    invariant every other, reason in reasons {
      is_filled = other < at and is_gap(depths, verdicts, before, other)
      reason == if is_filled { gap_reason(verdicts, other) } else { before[other] }
    }

    // It never stops inside a run.
    invariant if at < before.size and before[at] is none { is_run_start(depths, before, at) }

    if reasons[at] is none {
      nodes = measure_run(depths, verdicts, reasons, at).nodes
      if nodes == 1 and verdicts[at] is not :bar {
        reasons[at] = if is_match(verdicts[at]) { :matched } else { :filler }
      }

      at += nodes
    } else {
      at += 1
    }
  }
}

// Returns each node's reason in a search with this limit.
fn select(depths: [Size], verdicts: [Verdict], context: Context, limit: Size?) -> List<Reason?> {
  require depths.size == verdicts.size
  proved require bars_whole_branches(depths, verdicts)
  claim result.size == depths.size
  claim includes_ancestors(depths, result)
  claim every at, reason in result {
    reason == limited_reason(depths, verdicts, context, limit, at)
  }

  var reasons = find_reasons(depths, within_limit(verdicts, limit), context)
  proof ancestors_have_reasons(depths, up_to(verdicts, limit), context, reasons)
  for at, verdict in verdicts {
    if is_match(verdict) and reasons[at] is not none { reasons[at] = :matched }
  }

  reasons
}

// Turns the matches that are past the limit into skipped nodes.
fn within_limit(verdicts: [Verdict], limit: Size?) -> List<Verdict> {
  claim result.size == verdicts.size
  claim result == up_to(verdicts, limit)

  var limited = copy verdicts, earlier: Size = 0
  most = limit else return limited
  for at, verdict in verdicts {
    invariant earlier == count_matches(verdicts, 0, at)

    if is_match(verdict) {
      if earlier >= most { limited[at] = :skip }
      earlier += 1
    }
  }

  limited
}

// Whether they have the same tree, verdicts and options, apart from the limit.
pub spec fn Selection.is_same_search(self, other: Selection) -> Bool {
  @depths.value == other.depths.value
    and @verdicts.value == other.verdicts.value
    and @context == other.context
    and @fill_gaps == other.fill_gaps
    and @total == other.total
}

// Whether this is the other one, with its gaps filled if the search asked for that.
pub spec fn Selection.is_filled_from(self, other: Selection) -> Bool {
  @is_same_search(other)
    and @limit == other.limit
    and @reasons == filled(other.depths.value, other.verdicts.value, other.reasons, other.fill_gaps)
}

pub spec fn Selection.has_nothing_to_fill(self) -> Bool {
  not @fill_gaps
    or every at in 0..@reasons.size { not is_gap(@depths.value, @verdicts.value, @reasons, at) }
}
