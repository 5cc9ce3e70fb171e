// Compares the package with a slow model, which recurses over nested nodes.
import tree_filter { Context, Entry, Kept, Placeholder, Reason, Row, Tree }
import ./topics { Few, Step, Topic, has_hit, hits_in, is_hit, size_of }

fn is_beside_hit(topic: Topic, family: [Topic], context: Context) -> Bool {
  allowed = family.filter(each => each.verdict != :bar)
  earlier = allowed.filter(each => each.id < topic.id)
  later = allowed.filter(each => each.id > topic.id)
  earlier.last_items(context.after).any(is_hit) or later.first_items(context.before).any(is_hit)
}

// `above` has the topic's ancestors, with the root first.
pub fn reason_for(topic: Topic, family: [Topic], above: [Topic], context: Context) -> Reason? {
  if topic.verdict == :bar { return none }
  if is_hit(topic) { return :matched }
  if has_hit(topic) { return :ancestor }
  if above.any(each => each.verdict == :keep_branch) { return :in_branch }
  if above.last_items(context.below).any(is_hit) { return :descendant }
  if is_beside_hit(topic, family, context) { return :sibling }
  none
}

// The same topic, with every match skipped but these.
fn with_only(topic: Topic, hits: [Size]) -> Topic {
  Topic {
    id: topic.id,
    verdict: if is_hit(topic) and not hits.has(topic.id) { :skip } else { topic.verdict },
    subtopics: topic.subtopics.map(each => with_only(each, hits)),
  }
}

// Each topic's reason, in reading order.
fn reasons_in(family: [Topic], above: [Topic], context: Context) -> List<Reason?> {
  family.flat_map(topic => {
    [reason_for(topic, family, above, context)]
      + reasons_in(topic.subtopics, above + [topic], context)
  })
}

fn rows_for(family: [Topic], depth: Size, why: [Reason?]) -> List<Row<Entry<Size>>> {
  var rows = List<Row<Entry<Size>>>()
  for run in family.chunks_by(topic => if why[topic.id] is none { -1 } else { topic.id }) {
    first = run[0]
    if why[first.id] is some(reason) {
      rows.push(Row { depth, node: :kept(Kept { node: first.id, reason, position: first.id }) })
      rows.append(rows_for(first.subtopics, depth + 1, why))
    } else {
      hidden = Placeholder {
        siblings: run.size,
        nodes: run.sum(size_of),
        matches: run.flat_map(hits_in).size,
        openable: run.count(topic => topic.verdict != :bar),
        position: first.id,
      }

      rows.push(Row { depth, node: :hidden(hidden) })
    }
  }

  rows
}

data Model { roots: List<Topic>, context: Context, limit: Size? }

fn Model.hits(self) -> List<Size> { @roots.flat_map(hits_in) }

fn Model.reasons(self) -> List<Reason?> {
  hits = @hits()
  first = hits.first_items(@limit else hits.size)
  var why = reasons_in(@roots.map(root => with_only(root, first)), [], @context)
  for id in hits {
    if why[id] is not none { why[id] = :matched }
  }

  why
}

fn Model.agrees(self, found: Tree<Entry<Size>>) -> Bool {
  found.rows == rows_for(@roots, 0, @reasons()) and found.total_matches() == @hits().size
}

fn agrees(roots: [Topic], context: Context, limit: Size? = none) -> Bool {
  rows = topics.reading_order(roots, 0)
  tree = Tree.from_rows(rows.map(row => Row { depth: row.depth, node: row.node.id }))
  Model { roots, context, limit }.agrees(tree.filter(id => rows[id].node.verdict, context, limit))
}

test "every tree of up to five nodes agrees with the model" {
  context = Context { before: each(0, 1, 2), after: each(0, 1, 2), below: each(0, 1, 2) }
  topics.each_tree(5, roots => { expect agrees(roots, context) })
}

test "larger trees agree with the model" (steps: List<Step>, before: Few, after: Few, below: Few) {
  expect agrees(topics.from_steps(steps), Context { before, after, below })
}

test "every tree of up to five nodes agrees with the model under a limit" {
  context = each(Context {}, Context { before: 1, after: 2, below: 1 })
  limit: Size = each(0..5)
  topics.each_tree(5, roots => { expect agrees(roots, context, limit) })
}

test "larger trees agree with the model under a limit" (
  steps: List<Step>,
  before: Few,
  after: Few,
  below: Few,
  limit: Few,
) {
  expect agrees(topics.from_steps(steps), Context { before, after, below }, limit)
}
