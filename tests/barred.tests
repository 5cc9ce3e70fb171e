// What a caller bars may be a secret, so nothing about it but its size may reach the result.
import tree_filter { Context, Entry, Row, Tree }
import ./topics { DrawnNode, Few, Topic, size_of }

// The ids that the test was given, and the result with an id in place of each topic.
data Outcome { tested: List<Int>, rows: List<Row<Entry<Int>>> }

fn outcome(roots: [Topic], context: Context, fill_gaps: Bool) -> Outcome {
  var tested = List<Int>()
  found = Tree
    .from_nested(roots, topic => topic.subtopics)
    .filter(topic => {
      tested.push(topic.id)
      topic.verdict
    }, context, fill_gaps: fill_gaps)

  rows = found.rows.map(row => Row { depth: row.depth, node: topics.by_id(row.node) })
  Outcome { tested, rows }
}

// Replaces what's below each barred topic with as many matches, side by side and with new ids.
fn with_other_secrets(topic: Topic) -> Topic {
  if topic.verdict != :bar {
    return Topic { ..topic, subtopics: topic.subtopics.map(with_other_secrets) }
  }

  secret = Topic { id: 1_000_000, verdict: :keep_branch }
  Topic { ..topic, subtopics: List.filled(size_of(topic) - 1, secret) }
}

// The ids in reading order, without those below a barred topic.
fn reachable(topic: Topic) -> List<Int> {
  if topic.verdict == :bar { [topic.id] } else { [topic.id] + topic.subtopics.flat_map(reachable) }
}

fn check_secrecy(roots: [Topic], context: Context) {
  for fill_gaps in [false, true] {
    seen = outcome(roots, context, fill_gaps)
    expect seen.tested == roots.flat_map(reachable)
    expect outcome(roots.map(with_other_secrets), context, fill_gaps) == seen
  }
}

test "what's in a barred branch changes nothing, in any tree of up to five nodes" {
  topics.each_tree(5, roots => check_secrecy(roots, Context { before: 5, after: 5, below: 5 }))
}

test "what's in a barred branch changes nothing in a larger tree" (
  drawn: List<DrawnNode>,
  before: Few,
  after: Few,
  below: Few,
) {
  check_secrecy(topics.from_drawn(drawn), Context { before, after, below })
}

test "an id with two parents is only barred under the one that's barred" {
  links: List<List<Int>> = [[1, 2], [3], [3], []]
  found = Tree.from_links([0], id => links[id]).filter(id => match id {
    1 => :bar
    3 => :keep
    else => :skip
  })

  shown = found.rows.filter_map(row => if row.node is :kept(kept) { kept.position } else { none })
  expect shown == [0, 3, 4]
}

// Searches with a limit, shows one more, and then opens placeholders for as long as any can be
// opened. It returns each result's rows, with an id in place of each topic.
fn browsed(roots: [Topic], limit: Size, fill_gaps: Bool) -> List<List<Row<Entry<Int>>>> {
  tree = Tree.from_nested(roots, topic => topic.subtopics)
  var tested = List<Int>(), pages = List<List<Row<Entry<Int>>>>()
  first = tree.filter(topic => {
    tested.push(topic.id)
    topic.verdict
  }, limit: limit, fill_gaps: fill_gaps)

  var found = tree.show_more(first, 1)
  loop {
    expect found.total_matches() == roots.flat_map(topics.matches_in).size
    pages.push(found.rows.map(row => Row { depth: row.depth, node: topics.by_id(row.node) }))
    closed = found.rows.filter_map(row => {
      if row.node is :hidden(run) and run.openable > 0 { run.position } else { none }
    })

    found = tree.open(found, closed.last() else break)
  }

  expect tested == roots.flat_map(reachable)
  pages
}

fn outside_bars(topic: Topic) -> List<Int> {
  if topic.verdict == :bar { [] } else { [topic.id] + topic.subtopics.flat_map(outside_bars) }
}

test "opening everything shows all but the barred branches, and tells nothing of what's in them" (
  drawn: List<DrawnNode>,
  limit: Few,
) {
  roots = topics.from_drawn(drawn)
  fill_gaps = each(false, true)
  pages = browsed(roots, limit, fill_gaps)
  shown =
    pages[pages.size - 1].filter_map(row => if row.node is :kept(kept) { kept.node } else { none })
  expect shown == roots.flat_map(outside_bars)
  expect browsed(roots.map(with_other_secrets), limit, fill_gaps) == pages
}
