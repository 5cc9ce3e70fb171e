// A tree whose children aren't in a list of nodes, filtered and then nested in a type of the
// caller's.
import json
import tree_filter { Entry, Row, Tree }

fn add_members(edit rows: List<Row<Text>>, value: json.Tree, depth: Size) {
  :object(members) = value else return
  for at, name in members.names {
    rows.push(Row { depth, node: name })
    add_members(edit rows, members.values[at], depth + 1)
  }
}

data Branch { label: Text, branches: List<Branch> = [] }

fn label(entry: Entry<Text>) -> Text {
  match entry {
    :kept(kept) => kept.node
    :hidden(run) => "{run.nodes} more"
  }
}

test "a JSON document is cut down to the path to one key" {
  document = try json.Tree.read_json(`{"log": {"level": 1}, "server": {"host": "a", "port": 2}}`)
  var rows = List<Row<Text>>()
  add_members(edit rows, document, 0)
  found = Tree.from_rows(rows).filter(name => if name == "port" { :keep } else { :skip })
  roots: List<Branch> =
    found.to_nested((entry, take branches) => Branch { label: label(entry), branches })
  expect roots == [
    Branch { label: "2 more" },
    Branch { label: "server", branches: [Branch { label: "1 more" }, Branch { label: "port" }] },
  ]
}
