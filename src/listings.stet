// Lists what's recorded, for people to read.
import unicode
import ./project { Project }

pub fn mixes(project: Project) -> Text {
  var rows: List<List<Text>> = [["Mix", "Min result", "Min average", "Gain"]]
  for name, mix in project.mixes {
    rows.push([
      "{name}",
      "{mix.min_result}",
      "{mix.min_average} over {mix.average_of.with_noun("pour", "pours")}",
      "{mix.starting_gain}",
    ])
  }

  unicode.format_table(rows, [])
}
