// Trees and results as text, such as "Drinks; .Cocoa; .Tea". Semicolons part the rows, and each dot
// is a level of depth.
import tree_filter { Entry, Row, Tree }

pub fn from_outline(outline: Str) -> Tree<Text> {
  lines = outline.split(';').map(line => line.trim()).filter(line => not line.is_empty())
  Tree.from_rows(lines.map(line => Row<Text> {
    depth: line.count("."),
    node: line.trim_chars("."),
  }))
}

// Writes a node with its reason, and a placeholder as [siblings nodes matches openable @position].
pub fn written<Node: Shown>(found: Tree<Entry<Node>>) -> Text {
  labels = found.rows.map(
    row => ".".repeat(row.depth) + match row.node {
      :kept(kept) => "{kept.node} {kept.reason}"
      :hidden(run) => "[{run.siblings} {run.nodes} {run.matches} {run.openable} @{run.position}]"
    }
  )

  labels.join("; ")
}
