// Trees and results as text, such as "Drinks; .Cocoa; .Tea". Semicolons part the rows, and each dot
// is a level of depth. This isn't a .tests file, since test_programs uses it too.
import tree_filter { Entry, Row, Tree }

pub fn from_outline(outline: Str) -> Tree<Text> {
  lines = outline.split(';').map(line => line.trim()).filter(line => not line.is_empty())
  Tree.from_rows(lines.map(line => Row<Text> {
    depth: line.count("."),
    node: line.trim_chars("."),
  }))
}

// Writes a node with its reason, and a placeholder as [siblings nodes matches openable @position].
pub fn written<Node: Shown>(found: Tree<Entry<Node>>) -> Text {
  var labels = List<Text>()
  for row in found.rows {
    // `repeat` could overflow, which a program that says `must not panic` doesn't allow.
    var label = ""
    for _ in 0..row.depth { label.add(".") }
    label.add(match row.node {
      :kept(kept) => "{kept.node} {kept.reason}"
      :hidden(run) => "[{run.siblings} {run.nodes} {run.matches} {run.openable} @{run.position}]"
    })

    labels.push(label)
  }

  labels.join("; ")
}
