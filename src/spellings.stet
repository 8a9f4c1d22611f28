// Keeps out a new name that looks the same as a recorded one. It would be taken for that one, and
// have none of its links or results.
import unicode
import ./name { Name }
import ./project { Project, Refusal }

// The names so far, by how they look. An old project may have several that look the same.
pub type Spellings { by_look: Map<Text, List<Name>> }

pub fn of(project: Project) -> Spellings {
  var by_look = Map<Text, List<Name>>()
  for names in [
    project.mixes.keys(),
    project.pours.keys(),
    project.work.keys(),
    project.sampled_from.keys(),
  ] {
    for name in names { by_look.get_or_insert(look_of(name), []).push(name) }
  }

  Spellings { by_look }
}

pub fn Spellings.add(edit self, name: Name) {
  alike = @by_look.get_or_insert(look_of(name), [name])
  if alike.has(name) { return }
  fail Refusal {
    reason: "{spelled_out(name)} looks like {spelled_out(alike[0])}, but isn't the same. "
      + "Copy the name from where it was first given",
  }
}

// Leaves out what doesn't show: invisible characters, and whether an accent was typed on its own.
fn look_of(name: Name) -> Text {
  unicode.name_key(unicode.split_where(name.text(), c => unicode.is_default_ignorable(c)).join(""))
}

fn spelled_out(name: Name) -> Text {
  name.text()
    .char_list()
    .map(c => if Int(c) < 128 { "{c}" } else { "<U+{Int(c).hex(4).upper_ascii()}>" })
    .join("")
}
