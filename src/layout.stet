// Lays out text for a terminal.
import printf
import unicode

// Returns the title and an indented table, or says that there are no rows.
pub fn section(title: Str, heading: List<Text>, rows: List<List<Text>>) -> Text {
  if rows.is_empty() { return "{title}: none\n" }
  "{title}:\n{indent(unicode.format_table([heading] + rows, []))}"
}

// A line with some indented lines below it.
pub data Item { heading: Text, details: List<Text> }

pub fn Item.text(self) -> Text {
  details = @details.map(line => "  {printf.replace_control_chars(line)}\n")
  "{printf.replace_control_chars(@heading)}\n{details.join("")}"
}

pub fn item_section(title: Str, items: [Item]) -> Text {
  if items.is_empty() { return "{title}: none\n" }
  "{title}:\n{indent(items.map(item => item.text()).join(""))}"
}

fn indent(text: Str) -> Text { text.lines().map(line => "  {line.trim_end()}\n").join("") }
