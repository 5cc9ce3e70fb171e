// Making a tree from rows, nested nodes or links, and nesting it again.
import tree_filter { Cycle, NoParent, Row, Tree }
import ./topics { Topic, id_rows }

fn rows_at(depths: [Size]) -> List<Row<Int>> { depths.map(depth => Row { depth, node: 0 }) }

test "rows may climb by several levels, but only descend by one" {
  expect Tree.from_rows(rows_at([])).size() == 0
  expect Tree.from_rows(rows_at([0, 1, 2, 0, 1, 1])).size() == 6
  expect Tree.from_rows(rows_at([1])) fails NoParent { position: 0 }
  expect Tree.from_rows(rows_at([0, 1, 0, 2])) fails NoParent { position: 3 }
  expect "{NoParent { position: 3 }}" == "row 3 skips a level, so it has no parent"
}

test "nested nodes are listed in reading order" (roots: List<Topic>) {
  tree = Tree.from_nested(roots, topic => topic.subtopics)
  expect tree.rows.map(row => Row { depth: row.depth, node: row.node.id }) == id_rows(roots)
}

test "nested nodes can be rebuilt as they were" (roots: List<Topic>) {
  tree = Tree.from_nested(roots, topic => topic.subtopics)
  rebuilt: List<Topic> = tree.to_nested((topic, take subtopics) => Topic {
    id: topic.id,
    verdict: topic.verdict,
    subtopics,
  })

  expect rebuilt == roots
}

unique type Ticket { number: Int, parts: List<Ticket> }

test "nodes that can't be copied are borrowed" {
  tickets: List<Ticket> = [Ticket { number: 1, parts: [Ticket { number: 2, parts: [] }] }]
  tree = Tree.from_nested(tickets, ticket => ticket.parts)
  expect tree.rows.map(row => row.node.number) == [1, 2]
}

// There are few ids, so that generated links often share a child or form a cycle.
type Id = Int where 0 <= it <= 4

fn linked_from(parent: Int, links: [(Id, Id)]) -> List<Int> {
  Set.of(links).filter(link => link.0 == parent).map(link => Int(link.1))
}

// With five ids, a path of six has to repeat one.
fn has_path(start: Int, length: Int, links: [(Id, Id)]) -> Bool {
  length == 1 or linked_from(start, links).any(child => has_path(child, length - 1, links))
}

fn expanded(id: Int, links: [(Id, Id)]) -> Topic {
  Topic { id, subtopics: linked_from(id, links).map(child => expanded(child, links)) }
}

test "links give the same tree as nesting, unless they loop" (
  roots: List<Id>,
  links: List<(Id, Id)>,
) {
  ids = roots.map(id => Int(id))
  if ids.any(root => has_path(root, 6, links)) {
    expect Tree.from_links(ids, id => linked_from(id, links)) fails Cycle { .. }
  } else {
    tree = Tree.from_links(ids, id => linked_from(id, links))
    expect tree.rows == id_rows(ids.map(root => expanded(root, links)))
  }
}

test "an id with two parents appears under each" {
  links: List<(Id, Id)> = [(0, 1), (0, 2), (1, 3), (2, 3)]
  tree = Tree.from_links([0], id => linked_from(id, links))
  expect tree.rows.map(row => row.node) == [0, 1, 3, 2, 3]
}

test "a cycle is reported by an id that's on it" {
  links: List<(Id, Id)> = [(0, 1), (1, 2), (2, 3), (3, 1)]
  expect Tree.from_links([0], id => linked_from(id, links)) fails Cycle { id: 1 }
}

test "a root that links to itself is a cycle" {
  expect Tree.from_links([7], _ => [7]) fails Cycle { id: 7 }
  expect "{Cycle { id: 7 }}" == "a node is its own ancestor, so the links don't form a tree"
}

data Unreadable { folder: Text }

fn list_folder(folder: Str) -> List<Text> {
  if folder == "home" { ["locked"] } else { fail Unreadable { folder } }
}

test "a failure to list the children reaches the caller" {
  roots: List<Text> = ["home"]
  expect Tree.from_links(roots, list_folder) fails Unreadable { folder: "locked" }
}

// The proofs don't cover a closure that changes something, as these do.
test "each node is asked for its children once, and is built once" (roots: List<Topic>) {
  ids = id_rows(roots).map(row => row.node)
  var asked = List<Int>(), built = List<Int>()
  tree = Tree.from_nested(roots, topic => {
    asked.push(topic.id)
    topic.subtopics
  })

  tickets: List<Ticket> = tree.to_nested((topic, take parts) => {
    built.push(topic.id)
    Ticket { number: topic.id, parts }
  })

  expect asked == ids and built == ids.reversed()
  expect tickets.map(ticket => ticket.number) == roots.map(topic => topic.id)
}

// If the walk missed a cycle, it would never end. This turns that into a failure.
data Endless {}

test "every way to link three ids is either walked to its end or refused" {
  var links = List<(Id, Id)>()
  for parent in 0..3 {
    for child in 0..3 {
      if each(false, true) { links.push((parent, child)) }
    }
  }

  var calls = 0
  rows = Tree.from_links([0], id => {
    calls += 1
    if calls > 100 { fail Endless {} }
    linked_from(id, links)
  }).rows catch Cycle(_) {
    expect has_path(0, 4, links)
    return
  }

  expect not has_path(0, 4, links)
  expect rows == id_rows([expanded(0, links)])
}

type Length = Int where 0 <= it <= 300

test "a cycle of any length and at any depth is refused before it's walked twice" (
  lead_in: Length,
  around: Length,
) {
  // The ids form a chain, whose last links back to `lead_in`. Each has a leaf before the next one.
  last = lead_in + around
  var asked = Set<Int>()
  expect Tree.from_links([0], id => {
    if asked.has(id) { fail Endless {} }
    asked.add(id)
    if id < 0 {
      []
    } else {
      [-1 - id, if id == last { lead_in } else { id + 1 }]
    }
  }) fails Cycle { id: lead_in }
}
