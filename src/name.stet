// The code by which the site knows a mix, a pour, a sample or a piece of work.
import unicode

// Names are kept in capitals, so that "l3-slab" on one sheet is "L3-SLAB" on another.
pub type Name = distinct Text

pub Name is Shown {
  fn text(self) -> Text { Text(self) }
}

pub Name is FromText {
  misfit = "must be a name with no spaces, commas or semicolons"

  fn read(text: Str) -> Name? {
    if text.is_empty() or text.chars.any(is_forbidden) { return none }
    Name(unicode.upper(text))
  }
}

// Separators are refused so that a list of names can't be mistaken for one name.
fn is_forbidden(c: Char) -> Bool { c is ',' | ';' or c.is_space() or c.is_unsafe_to_print() }

pub fn list_of(names: [Name]) -> Text { names.map(name => name.text()).join(", ") }

expect Name.read("l3-Slab") == Name("L3-SLAB")
expect ["", "a b", "a,b", "a;b", "a\u{1b}"].all(text => Name.read(text) is none)
