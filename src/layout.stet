import unicode

// Returns the title with the rows indented below it, or nothing if there are no rows.
pub fn titled_table(title: Str, rows: [List<Text>], alignments: [unicode.Align] = []) -> Text {
  if rows.is_empty() { return "" }
  lines = unicode.format_table(rows, alignments)
  "{title}\n{lines.lines().map(line => "  {line}\n").join("")}"
}
