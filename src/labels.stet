// What a question or a warning calls a row, so that rows with one name can be told apart.
import ./outline { Node }
import ./rows { Row, rows_of }

// The names that more than one row has. The room counts as a row.
pub fn repeated_names(root: Node) -> Set<Text> {
  var seen = Set<Text>(), repeated = Set<Text>()
  for row in rows_of(root) {
    if not seen.add(row.name) { _ = repeated.add(row.name) }
  }

  repeated
}

// The row's name, after those of the branches that it's in if it's repeated. The room is left out.
pub fn label_of(root: Node, row: Row, repeated: Set<Text>) -> Text {
  if not repeated.has(row.name) { return row.name }
  var path = ""
  for depth in 1..row.route.size { path.add("{root.at(row.route[..depth]).name} / ") }
  path + row.name
}
