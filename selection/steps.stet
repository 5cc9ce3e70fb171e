// The two steps that lead from one result to the next: opening a placeholder, and showing more.

part of selection

// Which of a placeholder's siblings to open. Barred ones are passed over, and don't count.
pub type Siblings = all | first(Size) | last(Size)

// No placeholder of the result starts at this position.
pub data NoPlaceholder { position: Int }

NoPlaceholder is Shown {
  fn text(self) -> Text { "no placeholder starts at position {@position}" }
}

pub fn Selection.open(self, position: Int, siblings: Siblings) -> Selection fails NoPlaceholder {
  // For a user's build.
  claim if succeeds { result.reasons.size == @reasons.size }

  claim succeeds == is_run_start(@depths.value, @reasons, position)
  claim if fails NoPlaceholder(refused) { refused.position == position }
  claim if succeeds { @is_same_search(result) and result.limit == @limit }
  claim if succeeds {
    end = run_end(@depths.value, @reasons, @depths[position], position)
    result.reasons
      == after_opening(@depths.value, @verdicts.value, @reasons, position, end, siblings)
  }

  if not starts_run(@depths.value, @reasons, position) { fail NoPlaceholder { position } }
  run = measure_run(@depths.value, @verdicts.value, @reasons, position)
  depth = @depths[position]
  end = position + run.nodes

  // The openable siblings are numbered from 0, and those in from..to are opened.
  from = if siblings is :last(count) { run.openable - count } else { 0 }
  to = if siblings is :first(count) { min(count, run.openable) } else { run.openable }

  var reasons = @reasons, number = 0
  spec goal = after_opening(@depths.value, @verdicts.value, @reasons, position, end, siblings)
  for at in position..end {
    invariant number == count_openable(@depths.value, @verdicts.value, depth, position, at)
    invariant reasons.size == @reasons.size and every other, reason in reasons {
      reason == if other < at { goal[other] } else { @reasons[other] }
    }

    if number >= to {
      prove every later in at..end { goal[later] == @reasons[later] } by {
        openable_splits(@depths.value, @verdicts.value, depth, position, at, later)
        openable_splits(@depths.value, @verdicts.value, depth, position, later + 1, end)
      }

      break
    }

    proof openable_splits(@depths.value, @verdicts.value, depth, position, at + 1, end)
    if @depths[at] == depth and @verdicts[at] is not :bar {
      if number >= from {
        reasons[at] = if is_match(@verdicts[at]) { :matched } else { :opened }
      }

      number += 1
    }
  }

  Selection { ..self, reasons }
}

pub fn Selection.show_more(self, count: Size) -> Selection {
  // For a user's build.
  claim result.reasons.size == @reasons.size

  claim @is_same_search(result)
    and is_raised(result.limit, @limit, @verdicts.value, @reasons, count)
  claim result.reasons
    == after_raising(@depths.value, @verdicts.value, @reasons, @context, result.limit)

  limit = @raised_limit(count)

  // A higher limit takes no reason away.
  prove every at in 0..@reasons.size {
    if limited_reason(@depths.value, @verdicts.value, @context, @limit, at) is not none {
      limited_reason(@depths.value, @verdicts.value, @context, limit, at) is not none
    }
  } by {
    reason_stays(@depths.value, @verdicts.value, @context, @limit, limit, at)
  }

  var reasons = select(@depths.value, @verdicts.value, @context, limit)

  // So this only brings back the nodes that were opened, or that filled a gap.
  for at, earlier in @reasons {
    if reasons[at] is none { reasons[at] = earlier }
  }

  Selection { ..self, limit, reasons }
}

// The limit that just takes in the first `count` hidden matches, or none if there aren't that many.
fn Selection.raised_limit(self, count: Size) -> Size? {
  claim is_raised(result, @limit, @verdicts.value, @reasons, count)

  if count == 0 { return @limit }
  var matches: Size = 0, hidden: Size = 0
  for at, verdict in @verdicts {
    invariant hidden == count_hidden_matches(@verdicts.value, @reasons, at) and hidden < count

    if is_match(verdict) {
      matches += 1
      if @reasons[at] is none { hidden += 1 }
      if hidden == count { return matches }
    }
  }

  none
}
