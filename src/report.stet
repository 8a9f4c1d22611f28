// The daily report: what needs someone's attention.
import time
import ./layout { Item }
import ./project { Project }
import ./schedule

pub fn daily(project: Project, today: time.Date, days_ahead: Int) -> Text {
  sections: List<Text> = [
    "Report for {today}\n",
    failed_pours(project),
    due_samples(project, today, days_ahead),
  ]
  sections.join("\n")
}

fn failed_pours(project: Project) -> Text {
  var items = List<Item>()
  for name, pour in project.pours {
    if not project.is_flagged(name) { continue }
    details = project.events(name).map(event => event.describe(project.mixes[pour.mix]))
    items.push(Item { heading: "{name} ({pour.describe()})", details })
  }

  layout.item_section("Failed pours", items)
}

fn due_samples(project: Project, today: time.Date, days_ahead: Int) -> Text {
  layout.section(
    "Samples due for testing",
    ["Due", "When", "Sample", "Test", "Pour"],
    schedule.due_samples(project, today, days_ahead).map(due => [
      "{due.date}",
      how_soon(today, due.date),
      "{due.sample}",
      "{due.age.days}-day",
      "{due.pour}",
    ]),
  )
}

fn how_soon(today: time.Date, date: time.Date) -> Text {
  days = time.days_between(today, date)
  span = days.abs().with_noun("day", "days")
  if days < 0 { "{span} overdue" } else if days == 0 { "today" } else { "in {span}" }
}
