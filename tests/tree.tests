import tree_filter { NoParent, Row, Tree }

data Topic { id: Int, subtopics: List<Topic> = [] }

fn rows_at(depths: [Size]) -> List<Row<Int>> { depths.map(depth => Row { depth, node: 0 }) }

test "rows may climb by several levels, but only descend by one" {
  expect Tree.from_rows(rows_at([])).size() == 0
  expect Tree.from_rows(rows_at([0, 1, 2, 0, 1, 1])).size() == 6
  expect Tree.from_rows(rows_at([1])) fails NoParent { position: 0 }
  expect Tree.from_rows(rows_at([0, 1, 0, 2])) fails NoParent { position: 3 }
  expect "{NoParent { position: 3 }}" == "row 3 skips a level, so it has no parent"
}

fn reading_order(topics: [Topic], depth: Size) -> List<Row<Int>> {
  topics.flat_map(
    topic => [Row { depth, node: topic.id }] + reading_order(topic.subtopics, depth + 1)
  )
}

test "nested nodes are listed in reading order" (topics: List<Topic>) {
  tree = Tree.from_nested(topics, topic => topic.subtopics)
  expect tree.rows.map(row => Row { depth: row.depth, node: row.node.id })
    == reading_order(topics, 0)
}

unique type Ticket { number: Int, parts: List<Ticket> }

test "nodes that can't be copied are borrowed" {
  tickets: List<Ticket> = [Ticket { number: 1, parts: [Ticket { number: 2, parts: [] }] }]
  tree = Tree.from_nested(tickets, ticket => ticket.parts)
  expect tree.rows.map(row => row.node.number) == [1, 2]
}
