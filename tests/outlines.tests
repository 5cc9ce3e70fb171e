// Trees and results as text, with a dot for each level of depth.
import tree_filter { Entry, Row, Tree }

pub fn from_outline(lines: [Text]) -> Tree<Text> {
  Tree.from_rows(lines.map(line => Row<Text> {
    depth: line.count("."),
    node: line.trim_chars("."),
  }))
}

// Writes a placeholder as [siblings nodes matches openable @position].
pub fn written(found: Tree<Entry<Text>>) -> Text {
  labels = found.rows.map(
    row => ".".repeat(row.depth) + match row.node {
      :kept(kept) => "{kept.node} {kept.reason}"
      :hidden(run) => "[{run.siblings} {run.nodes} {run.matches} {run.openable} @{run.position}]"
    }
  )

  labels.join("; ")
}
