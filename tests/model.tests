// Compares the package with a slow model, which recurses over nested nodes.
import tree_filter { Entry, Kept, Placeholder, Reason, Row, Tree, Verdict }

data Topic { id: Size, verdict: Verdict, subtopics: List<Topic> = [] }

fn size_of(topic: Topic) -> Size { 1 + topic.subtopics.sum(size_of) }

fn is_hit(topic: Topic) -> Bool { topic.verdict == :keep }

fn has_hit(topic: Topic) -> Bool {
  topic.verdict != :bar and (is_hit(topic) or topic.subtopics.any(has_hit))
}

fn reason_for(topic: Topic) -> Reason? {
  if topic.verdict == :bar { return none }
  if is_hit(topic) { return :matched }
  if has_hit(topic) { return :ancestor }
  none
}

fn model(family: [Topic], depth: Size) -> List<Row<Entry<Size>>> {
  var rows = List<Row<Entry<Size>>>()
  for run in family.chunks_by(topic => if reason_for(topic) is none { -1 } else { topic.id }) {
    first = run[0]
    if reason_for(first) is some(reason) {
      rows.push(Row { depth, node: :kept(Kept { node: first.id, reason, position: first.id }) })
      rows.append(model(first.subtopics, depth + 1))
    } else {
      hidden = Placeholder { siblings: run.size, nodes: run.sum(size_of), position: first.id }
      rows.push(Row { depth, node: :hidden(hidden) })
    }
  }

  rows
}

// Adds a topic under the latest one that's a level higher.
fn add(edit family: List<Topic>, depth: Size, take topic: Topic) {
  if depth == 0 { return family.push(topic) }
  add(edit family[family.size - 1].subtopics, depth - 1, topic)
}

fn agrees(depths: [Size], verdicts: [Verdict]) -> Bool {
  var roots = List<Topic>(), rows = List<Row<Size>>()
  for id, depth in depths {
    add(edit roots, depth, Topic { id, verdict: verdicts[id] })
    rows.push(Row { depth, node: id })
  }

  Tree.from_rows(rows).filter(id => verdicts[id]).rows == model(roots, 0)
}

// Tries these nodes, and every way to add up to `room` more.
fn try_all(depths: List<Size>, verdicts: List<Verdict>, room: Size) {
  expect agrees(depths, verdicts)
  if room == 0 { return }
  deepest = if depths.last() is some(last) { last + 1 } else { 0 }
  for depth in 0..=deepest {
    for verdict in Verdict.all { try_all(depths + [depth], verdicts + [verdict], room - 1) }
  }
}

test "every tree of up to five nodes agrees with the model" { try_all([], [], 5) }

// Most generated nodes are skipped, so that there are long runs between the matches.
type Climb = Int where 0 <= it <= 3
data Step { climb: Climb, is_tested: Bool, verdict: Verdict }

test "larger trees agree with the model" (steps: List<Step>) {
  var depths = List<Size>(), next: Size = 0
  for step in steps {
    depths.push(max(next - step.climb, 0))
    next = depths[depths.size - 1] + 1
  }

  expect agrees(depths, steps.map(step => if step.is_tested { step.verdict } else { :skip }))
}
