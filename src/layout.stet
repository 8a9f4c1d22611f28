// Lays out text for a terminal.
import unicode

// Returns the title and an indented table, or says that there are no rows.
pub fn section(title: Str, heading: List<Text>, rows: List<List<Text>>) -> Text {
  if rows.is_empty() { return "{title}: none\n" }
  "{title}:\n{indent(unicode.format_table([heading] + rows, []))}"
}

fn indent(text: Str) -> Text { text.lines().map(line => "  {line.trim_end()}\n").join("") }
