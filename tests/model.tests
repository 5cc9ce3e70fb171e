// Compares the package with a slow model, which recurses over nested nodes.
import tree_filter { Context, Entry, Kept, NoPlaceholder, Placeholder, Reason, Row, Siblings, Tree }
import ./topics { DrawnNode, Few, Topic, has_match, is_match, matches_in, size_of }

fn is_beside_match(topic: Topic, family: [Topic], context: Context) -> Bool {
  openable = family.filter(each => each.verdict != :bar)
  earlier = openable.filter(each => each.id < topic.id)
  later = openable.filter(each => each.id > topic.id)
  earlier.last_items(context.after).any(is_match) or later.first_items(context.before).any(is_match)
}

// `above` has the topic's ancestors, with the root first.
pub fn reason_for(topic: Topic, family: [Topic], above: [Topic], context: Context) -> Reason? {
  if topic.verdict == :bar { return none }
  if is_match(topic) { return :matched }
  if has_match(topic) { return :ancestor }
  if above.any(each => each.verdict == :keep_branch) { return :in_branch }
  if above.last_items(context.below).any(is_match) { return :descendant }
  if is_beside_match(topic, family, context) { return :sibling }
  none
}

// The same topic, with every match skipped but these.
fn with_only(topic: Topic, matches: [Int]) -> Topic {
  Topic {
    id: topic.id,
    verdict: if is_match(topic) and not matches.has(topic.id) { :skip } else { topic.verdict },
    subtopics: topic.subtopics.map(each => with_only(each, matches)),
  }
}

// Each topic's reason, in reading order.
fn reasons_in(family: [Topic], above: [Topic], context: Context) -> List<Reason?> {
  family.flat_map(topic => {
    [reason_for(topic, family, above, context)]
      + reasons_in(topic.subtopics, above + [topic], context)
  })
}

fn rows_for(family: [Topic], depth: Size, reasons: [Reason?]) -> List<Row<Entry<Int>>> {
  var rows = List<Row<Entry<Int>>>()
  for run in family.chunks_by(topic => if reasons[topic.id] is none { -1 } else { topic.id }) {
    first = run[0]
    if reasons[first.id] is some(reason) {
      rows.push(Row { depth, node: :kept(Kept { node: first.id, reason, position: first.id }) })
      rows.append(rows_for(first.subtopics, depth + 1, reasons))
    } else {
      hidden = Placeholder {
        siblings: run.size,
        nodes: run.sum(size_of),
        matches: run.flat_map(matches_in).size,
        openable: run.count(topic => topic.verdict != :bar),
        position: first.id,
      }

      rows.push(Row { depth, node: :hidden(hidden) })
    }
  }

  rows
}

data Model {
  roots: List<Topic>,
  context: Context,
  limit: Size?,
  fill_gaps: Bool,
  opened: List<Int> = [],
}

fn Model.matches(self) -> List<Int> { @roots.flat_map(matches_in) }

fn Model.reasons(self) -> List<Reason?> {
  matches = @matches()
  first = matches.first_items(@limit else matches.size)
  var reasons = reasons_in(@roots.map(root => with_only(root, first)), [], @context)
  for id in @opened { reasons[id] = reasons[id] else :opened }
  if @fill_gaps {
    for row in rows_for(@roots, 0, reasons) {
      if row.node is :hidden(run) and run.nodes == 1 and run.openable == 1 {
        reasons[run.position] = :filler
      }
    }
  }

  for id in matches {
    if reasons[id] is not none { reasons[id] = :matched }
  }

  reasons
}

fn Model.rows(self) -> List<Row<Entry<Int>>> { rows_for(@roots, 0, @reasons()) }

fn Model.placeholders(self) -> List<Placeholder> {
  @rows().filter_map(row => if row.node is :hidden(run) { run } else { none })
}

fn Model.open(self, run: Placeholder, siblings: Siblings) -> Model {
  all = topics.reading_order(@roots, 0)
  ids = all[run.position..run.position + run.nodes]
    .filter(row => row.depth == all[run.position].depth and row.node.verdict != :bar)
    .map(row => row.node.id)

  chosen = match siblings {
    :all => ids[..]
    :first(count) => ids[..min(count, ids.size)]
    :last(count) => ids[max(ids.size - count, 0)..]
  }

  Model { ..self, opened: @opened + chosen }
}

fn Model.show_more(self, count: Size) -> Model {
  if count == 0 { return self }
  reasons = @reasons()
  last = @matches().filter(id => reasons[id] is none).get(count - 1)
    else return Model { ..self, limit: none }
  Model { ..self, limit: @matches().count(id => id <= last) }
}

fn Model.agrees(self, found: Tree<Entry<Int>>) -> Bool {
  found.rows == @rows() and found.total_matches() == @matches().size
}

fn Model.tree(self) -> Tree<Int> { Tree.from_rows(topics.id_rows(@roots)) }

fn Model.search(self) -> Tree<Entry<Int>> {
  rows = topics.reading_order(@roots, 0)
  @tree().filter(id => rows[id].node.verdict, @context, @limit, @fill_gaps)
}

fn agrees(roots: [Topic], context: Context, limit: Size? = none) -> Bool {
  [false, true].all(fill_gaps => {
    model = Model { roots, context, limit, fill_gaps }
    model.agrees(model.search())
  })
}

test "every tree of up to five nodes agrees with the model" {
  context = Context { before: each(0, 1, 2), after: each(0, 1, 2), below: each(0, 1, 2) }
  topics.each_tree(5, roots => { expect agrees(roots, context) })
}

test "larger trees agree with the model" (
  drawn: List<DrawnNode>,
  before: Few,
  after: Few,
  below: Few,
) {
  expect agrees(topics.from_drawn(drawn), Context { before, after, below })
}

test "every tree of up to five nodes agrees with the model under a limit" {
  context = each(Context {}, Context { before: 1, after: 2, below: 1 })
  limit: Size = each(0..5)
  topics.each_tree(5, roots => { expect agrees(roots, context, limit) })
}

test "larger trees agree with the model under a limit" (
  drawn: List<DrawnNode>,
  before: Few,
  after: Few,
  below: Few,
  limit: Few,
) {
  expect agrees(topics.from_drawn(drawn), Context { before, after, below }, limit)
}

test "filling gaps only changes rows that were placeholders for one node" (
  drawn: List<DrawnNode>,
  before: Few,
  after: Few,
  below: Few,
  limit: Few?,
) {
  context = Context { before, after, below }
  model = Model { roots: topics.from_drawn(drawn), context, limit, fill_gaps: false }
  plain = model.search()
  filled = Model { ..model, fill_gaps: true }.search()
  expect filled.size() == plain.size()
  for at, row in plain.rows {
    expect filled.rows[at] == row or (row.node is :hidden(run) and run.nodes == 1)
  }
}

// Tries every step from this result, and goes on from each until `steps` have been taken.
fn check_steps(model: Model, tree: Tree<Int>, found: Tree<Entry<Int>>, steps: Size) {
  expect model.agrees(found)
  if steps == 0 { return }
  runs = model.placeholders()
  for position in -1..=tree.size() {
    if runs.first_where(run => run.position == position) is some(run) {
      for siblings in [Siblings.all, :first(1), :last(1)] {
        check_steps(
          model.open(run, siblings),
          tree,
          tree.open(found, position, siblings),
          steps - 1,
        )
      }
    } else {
      expect tree.open(found, position) fails NoPlaceholder { position }
    }
  }

  for count in 1..=2 {
    check_steps(model.show_more(count), tree, tree.show_more(found, count), steps - 1)
  }
}

test "any two steps agree with the model, in every tree of up to four nodes" {
  context = each(Context {}, Context { before: 1, after: 1, below: 1 })
  limit: Size = each(0, 1)
  fill_gaps = each(false, true)
  topics.each_tree(4, roots => {
    model = Model { roots, context, limit, fill_gaps }
    check_steps(model, model.tree(), model.search(), 2)
  })
}

// To open, a click picks one of the placeholders by number. To go back, it picks an earlier result.
type Click = open_all(u8) | open_first(u8, Few) | open_last(u8, Few) | more(Few) | back(u8)

data Visit { model: Model, found: Tree<Entry<Int>> }

fn Visit.open(self, tree: Tree<Int>, pick: u8, siblings: Siblings) -> Visit {
  runs = @model.placeholders()
  if runs.is_empty() { return self }
  run = runs[Int(pick) % runs.size]
  Visit { model: @model.open(run, siblings), found: tree.open(@found, run.position, siblings) }
}

test "any series of clicks agrees with the model, and leaves the earlier results as they were" (
  drawn: List<DrawnNode>,
  before: Few,
  after: Few,
  below: Few,
  limit: Few?,
  clicks: List<Click>,
) {
  model = Model {
    roots: topics.from_drawn(drawn),
    context: Context { before, after, below },
    limit,
    fill_gaps: each(false, true),
  }

  tree = model.tree()
  var history: List<Visit> = [Visit { model, found: model.search() }]
  for click in clicks {
    now = history[history.size - 1]
    history.push(match click {
      :open_all(pick) => now.open(tree, pick, :all)
      :open_first(pick, count) => now.open(tree, pick, :first(count))
      :open_last(pick, count) => now.open(tree, pick, :last(count))
      :more(count) => {
        Visit { model: now.model.show_more(count), found: tree.show_more(now.found, count) }
      }
      :back(pick) => history[Int(pick) % history.size]
    })
  }

  for visit in history { expect visit.model.agrees(visit.found) }
}
