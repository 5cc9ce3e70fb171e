// Shows a node in place of a placeholder that would stand for it alone.

part of selection

// Returns the same selection, with its gaps filled if the search asked for that.
pub fn Selection.with_gaps_filled(take self) -> Selection {
  // For a user's build.
  claim result.reasons.size == (old self).reasons.size

  claim result.is_filled_from(old self) and result.has_nothing_to_fill()

  if not @fill_gaps { return self }
  fill(@depths.value, @verdicts.value, edit @reasons)
  proof runs.filling_keeps_ancestors(@depths.value, @verdicts.value, (old self).reasons)
  prove every at in 0..@reasons.size {
    not is_gap(@depths.value, @verdicts.value, @reasons, at)
  } by {
    runs.filling_leaves_no_gap(@depths.value, @verdicts.value, (old self).reasons, at)
  }

  self
}

// Shows each hidden node that's a whole run by itself. A barred one stays hidden, and a match gets
// the reason :matched so that it's still counted.
fn fill(depths: [Size], verdicts: [Verdict], edit reasons: List<Reason?>) {
  require depths.size == reasons.size, verdicts.size == reasons.size
  proved require includes_ancestors(depths, reasons)
  claim reasons == filled(depths, verdicts, old reasons, true)

  spec before = reasons
  var at: Size = 0
  while at < reasons.size {
    invariant every other, reason in reasons {
      is_filled = other < at and is_gap(depths, verdicts, before, other)
      reason == if is_filled { gap_reason(verdicts, other) } else { before[other] }
    }

    // It never stops inside a run.
    invariant if at < before.size and before[at] is none { is_run_start(depths, before, at) }

    if reasons[at] is none {
      nodes = measure_run(depths, verdicts, reasons, at).nodes
      prove every other in at + 1..at + nodes { not is_run_start(depths, before, other) } by {
        runs.run_starts_once(depths, before, at, other)
      }

      proof runs.run_follows_run(depths, before, at)
      if nodes == 1 and verdicts[at] is not :bar {
        reasons[at] = if is_match(verdicts[at]) { :matched } else { :filler }
      }

      at += nodes
    } else {
      at += 1
    }
  }
}

// Whether this is the other one, with its gaps filled if the search asked for that.
pub spec fn Selection.is_filled_from(self, other: Selection) -> Bool {
  @is_same_search(other)
    and @limit == other.limit
    and @reasons == filled(other.depths.value, other.verdicts.value, other.reasons, other.fill_gaps)
}

pub spec fn Selection.has_nothing_to_fill(self) -> Bool {
  not @fill_gaps
    or every at in 0..@reasons.size { not is_gap(@depths.value, @verdicts.value, @reasons, at) }
}
