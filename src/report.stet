// The daily report: what needs someone's attention.
import time
import ./forecast { Warning }
import ./layout { Item }
import ./name { Name }
import ./project { Project }
import ./schedule

pub fn daily(project: Project, today: time.Date, days_ahead: Int) -> Text {
  warnings = forecast.warnings(project)
  sections: List<Text> = [
    "Report for {today}\n",
    failed_pours(project),
    likely_short(project, warnings),
    due_samples(project, today, days_ahead),
  ]
  sections.join("\n")
}

fn failed_pours(project: Project) -> Text {
  var items = List<Item>()
  for name, pour in project.pours {
    if not project.is_flagged(name) { continue }
    details = project.events(name).map(event => event.describe(project.mixes[pour.mix]))
    items.push(Item { heading: "{name} ({pour.describe()})", details })
  }

  layout.item_section("Failed pours", items)
}

fn likely_short(project: Project, warnings: Map<Name, Warning>) -> Text {
  var items = List<Item>()
  for name, pour in project.pours {
    warning = warnings.get(name) else continue
    details = warning.describe(project.mixes[pour.mix])
    items.push(Item { heading: "{name} ({pour.describe()})", details })
  }

  layout.item_section("Pours likely to fall short", items)
}

fn due_samples(project: Project, today: time.Date, days_ahead: Int) -> Text {
  layout.section(
    "Samples due for testing",
    ["Due", "When", "Sample", "Test", "Pour"],
    schedule.due_samples(project, today, days_ahead).map(due => [
      "{due.date}",
      how_soon(today, due.date),
      "{due.sample}",
      "{due.age.days}-day",
      "{due.pour}",
    ]),
  )
}

fn how_soon(today: time.Date, date: time.Date) -> Text {
  days = time.days_between(today, date)
  span = days.abs().with_noun("day", "days")
  if days < 0 { "{span} overdue" } else if days == 0 { "today" } else { "in {span}" }
}
