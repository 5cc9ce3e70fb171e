// Compares the package with a slow model, which recurses over nested nodes.
import tree_filter { Context, Entry, Kept, Placeholder, Reason, Row, Tree }
import ./topics { Few, Step, Topic, has_hit, hits_in, is_hit, size_of }

fn is_beside_hit(topic: Topic, family: [Topic], context: Context) -> Bool {
  allowed = family.filter(each => each.verdict != :bar)
  earlier = allowed.filter(each => each.id < topic.id)
  later = allowed.filter(each => each.id > topic.id)
  earlier.last_items(context.after).any(is_hit) or later.first_items(context.before).any(is_hit)
}

// `above` has the topic's ancestors, with the root first.
pub fn reason_for(topic: Topic, family: [Topic], above: [Topic], context: Context) -> Reason? {
  if topic.verdict == :bar { return none }
  if is_hit(topic) { return :matched }
  if has_hit(topic) { return :ancestor }
  if above.any(each => each.verdict == :keep_branch) { return :in_branch }
  if above.last_items(context.below).any(is_hit) { return :descendant }
  if is_beside_hit(topic, family, context) { return :sibling }
  none
}

fn model(family: [Topic], above: [Topic], context: Context) -> List<Row<Entry<Size>>> {
  depth = above.size
  var rows = List<Row<Entry<Size>>>()
  for run in family.chunks_by(topic => if reason_for(topic, family, above, context) is none {
    -1
  } else {
    topic.id
  }) {
    first = run[0]
    if reason_for(first, family, above, context) is some(reason) {
      rows.push(Row { depth, node: :kept(Kept { node: first.id, reason, position: first.id }) })
      rows.append(model(first.subtopics, above + [first], context))
    } else {
      hidden = Placeholder {
        siblings: run.size,
        nodes: run.sum(size_of),
        matches: run.flat_map(hits_in).size,
        openable: run.count(topic => topic.verdict != :bar),
        position: first.id,
      }

      rows.push(Row { depth, node: :hidden(hidden) })
    }
  }

  rows
}

fn agrees(roots: [Topic], context: Context) -> Bool {
  rows = topics.reading_order(roots, 0)
  tree = Tree.from_rows(rows.map(row => Row { depth: row.depth, node: row.node.id }))
  found = tree.filter(id => rows[id].node.verdict, context)
  found.rows == model(roots, [], context) and found.total_matches() == roots.flat_map(hits_in).size
}

test "every tree of up to five nodes agrees with the model" {
  context = Context { before: each(0, 1, 2), after: each(0, 1, 2), below: each(0, 1, 2) }
  topics.each_tree(5, roots => { expect agrees(roots, context) })
}

test "larger trees agree with the model" (steps: List<Step>, before: Few, after: Few, below: Few) {
  expect agrees(topics.from_steps(steps), Context { before, after, below })
}
