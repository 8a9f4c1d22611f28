// Lists what's recorded, for people to read.
import time
import unicode
import ./acceptance
import ./averages
import ./gain
import ./layout { Item }
import ./project { Project }
import ./readiness
import ./strength { Strength }
import ./structure

pub fn mixes(project: Project) -> Text {
  var rows: List<List<Text>> = [["Mix", "Min result", "Min average", "Gain", "Learned from"]]
  for name, mix in project.mixes {
    usual = gain.usual(project, name)
    rows.push([
      "{name}",
      "{mix.min_result}",
      "{mix.min_average} over {mix.average_of.with_noun("pour", "pours")}",
      "{usual.gain}",
      usual.source(),
    ])
  }

  unicode.format_table(rows, [])
}

// Lists each mix's pours in the order of pouring, with the running average that ends at each.
pub fn pours(project: Project) -> Text {
  statuses = acceptance.statuses(project)
  held = structure.held(project)
  var rows: List<List<Text>> = [["Pour", "Mix", "Poured", "7-day", "28-day", "Average", "Status"]]
  for mix_name, mix in project.mixes {
    running = averages.by_last_pour(averages.measured_series(project, mix_name), mix.average_of)
    for name in averages.in_pouring_order(project, mix_name) {
      pour = project.pours[name]
      rows.push([
        "{name}",
        "{mix_name}",
        "{pour.date}",
        cell(project.strength(pour, :early)),
        cell(project.strength(pour, :final)),
        cell(running.get(name)),
        statuses[name].describe(is_held: held.has(name)),
      ])
    }
  }

  unicode.format_table(rows, [:left, :left, :left, :right, :right, :right])
}

// Lists the upcoming work that's planned for the next `days_ahead` days, or for a past date.
pub fn ready(project: Project, today: time.Date, days_ahead: Int) -> Text {
  soon = project.upcoming().filter(name => {
    time.days_between(today, project.work[name].planned) <= days_ahead
  })

  if soon.is_empty() { return "Upcoming work: none\n" }
  items = readiness.assess(project, today, soon).map((name, found) => Item {
    heading: "{name} ({project.describe(name)}): {found.state.label}",
    details: found.reasons.map(reason => reason.describe()),
  })

  items.map(item => item.text()).join("")
}

fn cell(strength: Strength?) -> Text { strength?.text() else "-" }
