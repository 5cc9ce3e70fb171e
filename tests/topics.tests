// A caller's own nested type, and ways to make many trees of it. Their ids count up in reading
// order.
import tree_filter { Entry, Kept, Row, Verdict }

pub data Topic { id: Int, verdict: Verdict = :skip, subtopics: List<Topic> = [] }

pub fn size_of(topic: Topic) -> Size { 1 + topic.subtopics.sum(size_of) }

pub fn is_match(topic: Topic) -> Bool { topic.verdict == :keep or topic.verdict == :keep_branch }

pub fn has_match(topic: Topic) -> Bool {
  topic.verdict != :bar and (is_match(topic) or topic.subtopics.any(has_match))
}

// The ids of the matches in this branch, in reading order.
pub fn matches_in(topic: Topic) -> List<Int> {
  if topic.verdict == :bar { return [] }
  below = topic.subtopics.flat_map(matches_in)
  if is_match(topic) { [topic.id] + below } else { below }
}

pub fn reading_order(family: [Topic], depth: Size) -> List<Row<Topic>> {
  family.flat_map(topic => [Row { depth, node: topic }] + reading_order(topic.subtopics, depth + 1))
}

pub fn id_rows(roots: [Topic]) -> List<Row<Int>> {
  reading_order(roots, 0).map(row => Row { depth: row.depth, node: row.node.id })
}

// The same entry, with an id in place of the topic and all that it holds.
pub fn by_id(entry: Entry<read Topic>) -> Entry<Int> {
  match entry {
    :kept(kept) => :kept(Kept { node: kept.node.id, reason: kept.reason, position: kept.position })
    :hidden(run) => :hidden(run)
  }
}

// Adds a topic under the latest one that's a level higher.
fn add(edit family: List<Topic>, depth: Size, take topic: Topic) {
  if depth == 0 { return family.push(topic) }
  add(edit family[family.size - 1].subtopics, depth - 1, topic)
}

// Visits every tree of up to `most` nodes, with every choice of verdicts.
pub fn each_tree(most: Size, visit: fn([Topic])) { each_larger([], 0, most, visit) }

fn each_larger(roots: List<Topic>, deepest: Size, room: Size, visit: fn([Topic])) {
  visit(roots)
  if room == 0 { return }
  for depth in 0..=deepest {
    for verdict in Verdict.all {
      var larger = copy roots
      add(edit larger, depth, Topic { id: roots.sum(size_of), verdict })
      each_larger(larger, depth + 1, room - 1, visit)
    }
  }
}

pub type Few = Int where 0 <= it <= 3

// A generated node, which is `climb` levels higher than a child of the one before it would be. Most
// are skipped, so that there are long runs between the matches.
pub data DrawnNode { climb: Few, is_tested: Bool, verdict: Verdict }

pub fn from_drawn(drawn: [DrawnNode]) -> List<Topic> {
  var roots = List<Topic>(), deepest: Size = 0
  for id, node in drawn {
    depth: Size = max(deepest - node.climb, 0)
    add(edit roots, depth, Topic { id, verdict: if node.is_tested { node.verdict } else { :skip } })
    deepest = depth + 1
  }

  roots
}
