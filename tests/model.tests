// Compares the package with a slow model, which recurses over nested nodes.
import tree_filter { Context, Entry, Kept, Placeholder, Reason, Row, Tree, Verdict }

data Topic { id: Size, verdict: Verdict, subtopics: List<Topic> = [] }

fn size_of(topic: Topic) -> Size { 1 + topic.subtopics.sum(size_of) }

fn is_hit(topic: Topic) -> Bool { topic.verdict == :keep or topic.verdict == :keep_branch }

fn has_hit(topic: Topic) -> Bool {
  topic.verdict != :bar and (is_hit(topic) or topic.subtopics.any(has_hit))
}

fn is_beside_hit(topic: Topic, family: [Topic], context: Context) -> Bool {
  allowed = family.filter(each => each.verdict != :bar)
  earlier = allowed.filter(each => each.id < topic.id)
  later = allowed.filter(each => each.id > topic.id)
  earlier.last_items(context.after).any(is_hit) or later.first_items(context.before).any(is_hit)
}

// `above` has the topic's ancestors, with the root first.
fn reason_for(topic: Topic, family: [Topic], above: [Topic], context: Context) -> Reason? {
  if topic.verdict == :bar { return none }
  if is_hit(topic) { return :matched }
  if has_hit(topic) { return :ancestor }
  if above.any(each => each.verdict == :keep_branch) { return :in_branch }
  if above.last_items(context.below).any(is_hit) { return :descendant }
  if is_beside_hit(topic, family, context) { return :sibling }
  none
}

fn model(family: [Topic], above: [Topic], context: Context) -> List<Row<Entry<Size>>> {
  depth = above.size
  var rows = List<Row<Entry<Size>>>()
  for run in family.chunks_by(topic => if reason_for(topic, family, above, context) is none {
    -1
  } else {
    topic.id
  }) {
    first = run[0]
    if reason_for(first, family, above, context) is some(reason) {
      rows.push(Row { depth, node: :kept(Kept { node: first.id, reason, position: first.id }) })
      rows.append(model(first.subtopics, above + [first], context))
    } else {
      hidden = Placeholder { siblings: run.size, nodes: run.sum(size_of), position: first.id }
      rows.push(Row { depth, node: :hidden(hidden) })
    }
  }

  rows
}

// Adds a topic under the latest one that's a level higher.
fn add(edit family: List<Topic>, depth: Size, take topic: Topic) {
  if depth == 0 { return family.push(topic) }
  add(edit family[family.size - 1].subtopics, depth - 1, topic)
}

fn agrees(depths: [Size], verdicts: [Verdict], context: Context) -> Bool {
  var roots = List<Topic>(), rows = List<Row<Size>>()
  for id, depth in depths {
    add(edit roots, depth, Topic { id, verdict: verdicts[id] })
    rows.push(Row { depth, node: id })
  }

  Tree.from_rows(rows).filter(id => verdicts[id], context).rows == model(roots, [], context)
}

// Tries these nodes, and every way to add up to `room` more.
fn try_all(depths: List<Size>, verdicts: List<Verdict>, room: Size, context: Context) {
  expect agrees(depths, verdicts, context)
  if room == 0 { return }
  deepest = if depths.last() is some(last) { last + 1 } else { 0 }
  for depth in 0..=deepest {
    for verdict in Verdict.all {
      try_all(depths + [depth], verdicts + [verdict], room - 1, context)
    }
  }
}

test "every tree of up to five nodes agrees with the model" {
  try_all([], [], 5, Context { before: each(0, 1, 2), after: each(0, 1, 2), below: each(0, 1, 2) })
}

// Most generated nodes are skipped, so that there are long runs between the matches.
type Few = Int where 0 <= it <= 3
data Step { climb: Few, is_tested: Bool, verdict: Verdict }

test "larger trees agree with the model" (steps: List<Step>, before: Few, after: Few, below: Few) {
  var depths = List<Size>(), next: Size = 0
  for step in steps {
    depths.push(max(next - step.climb, 0))
    next = depths[depths.size - 1] + 1
  }

  verdicts: List<Verdict> = steps.map(step => if step.is_tested { step.verdict } else { :skip })
  expect agrees(depths, verdicts, Context { before, after, below })
}
