// What a result remembers of its search. It holds none of the caller's nodes, so a search doesn't
// have to copy the tree, and its result doesn't borrow it.

import ./reasons { Context, Reason, Verdict, is_match }

// Each list has an item for every node of the original tree. The results that come from one search
// share the Frozen ones.
pub type Selection {
  pub readonly depths: Frozen<List<Size>>,
  pub readonly verdicts: Frozen<List<Verdict>>,
  pub readonly total: Size,  // The number of matches.
  pub readonly context: Context,
  pub readonly limit: Size?,
  pub readonly why: List<Reason?>,  // It's none for a node that's hidden.
}

Selection is Equal

pub fn Selection.new(
  take depths: List<Size>,
  take verdicts: List<Verdict>,
  context: Context,
  limit: Size?,
) -> Selection {
  require depths.size == verdicts.size

  why = select(depths, verdicts, context, limit)
  total = verdicts.count(is_match)
  Selection { depths: Frozen.of(depths), verdicts: Frozen.of(verdicts), total, context, limit, why }
}

// Which of a placeholder's siblings to open. Barred ones are passed over, and don't count.
pub type Siblings = all | first(Size) | last(Size)

// No placeholder of the result starts at this position.
pub data NoPlaceholder { position: Int }

NoPlaceholder is Shown {
  fn text(self) -> Text { "no placeholder starts at position {@position}" }
}

pub fn Selection.open(self, position: Int, siblings: Siblings) -> Selection fails NoPlaceholder {
  if not @starts_run(position) { fail NoPlaceholder { position } }
  openable = @openable_from(position)
  chosen = match siblings {
    :all => openable[..]
    :first(count) => openable.first_items(count)
    :last(count) => openable.last_items(count)
  }

  var why = @why
  for at in chosen {
    why[at] = if is_match(@verdicts[at]) { :matched } else { :opened }
  }

  Selection { ..self, why }
}

// A run starts at a hidden node if its previous sibling is shown, or for a first child, its parent.
fn Selection.starts_run(self, position: Int) -> Bool {
  if not 0 <= position < @why.size or @why[position] is not none { return false }
  previous =
    @depths[..position].find_last_where(depth => depth <= @depths[position]) else return true
  @why[previous] is not none
}

// The siblings that aren't barred, in the run that starts here.
fn Selection.openable_from(self, position: Size) -> List<Size> {
  require position < @why.size

  depth = @depths[position]
  var openable = List<Size>(), at = position
  while at < @why.size and @why[at] is none and @depths[at] >= depth {
    if @depths[at] == depth and @verdicts[at] is not :bar { openable.push(at) }
    at += 1
  }

  openable
}

pub fn Selection.show_more(self, count: Size) -> Selection {
  limit = @raised_limit(count)
  var why = select(@depths.value, @verdicts.value, @context, limit)

  // A higher limit takes no reason away, so this only brings back the nodes that were opened.
  for at, earlier in @why {
    if why[at] is none { why[at] = earlier }
  }

  Selection { ..self, limit, why }
}

// The limit that just takes in the first `count` hidden matches, or none if there aren't that many.
fn Selection.raised_limit(self, count: Size) -> Size? {
  if count == 0 { return @limit }
  var matches: Size = 0, hidden: Size = 0
  for at, verdict in @verdicts {
    if is_match(verdict) {
      matches += 1
      if @why[at] is none { hidden += 1 }
      if hidden == count { return matches }
    }
  }

  none
}

// Returns each node's reason in a search with this limit.
fn select(depths: [Size], verdicts: [Verdict], context: Context, limit: Size?) -> List<Reason?> {
  require depths.size == verdicts.size

  var why = reasons.reasons(depths, within_limit(verdicts, limit), context)
  for at, verdict in verdicts {
    if is_match(verdict) and why[at] is not none { why[at] = :matched }
  }

  why
}

// Turns the matches that are past the limit into skipped nodes.
fn within_limit(verdicts: [Verdict], limit: Size?) -> List<Verdict> {
  var limited = copy verdicts, earlier: Size = 0
  most = limit else return limited
  for at, verdict in verdicts {
    if is_match(verdict) {
      if earlier >= most { limited[at] = :skip }
      earlier += 1
    }
  }

  limited
}
