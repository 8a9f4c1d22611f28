// The daily report: what needs someone's attention.
import time
import ./forecast { Warning }
import ./layout { Item }
import ./name { Name, list_of }
import ./project { Project }
import ./schedule
import ./structure

// How many of the pours below something are named beside it.
const max_named = 3

type Below = Map<Name, List<Name>>

pub fn daily(project: Project, today: time.Date, days_ahead: Int) -> Text {
  warnings = forecast.warnings(project)
  doubtful = project.pours.keys().filter(name => warnings.has(name))
  held = structure.held(project)
  failed_below =
    structure.first_bases_below(project, structure.flagged_pours(project), max_named + 1)
  doubtful_below = structure.first_bases_below(project, doubtful, max_named + 1)

  sections: List<Text> = [
    "Report for {today}\n",
    failed_section(project),
    built_section(project, failed_below),
    likely_short_section(project, warnings),
    work_section(project, held, failed_below, doubtful_below),
    due_section(project, today, days_ahead),
  ]

  sections.join("\n")
}

fn failed_section(project: Project) -> Text {
  var items = List<Item>()
  for name, pour in project.pours {
    if not project.is_flagged(name) { continue }
    details = project.events(name).map(event => event.describe(project.mixes[pour.mix]))
    items.push(Item { heading: "{name} ({pour.describe()})", details })
  }

  layout.item_section("Failed pours", items)
}

fn built_section(project: Project, failed_below: Below) -> Text {
  built = structure.built_on_failures(project)
  layout.section("Already built on a failed pour", ["Name", "Rests on", "What"], built.map(name => [
    "{name}",
    first_few(failed_below[name]),
    project.describe(name),
  ]))
}

fn likely_short_section(project: Project, warnings: Map<Name, Warning>) -> Text {
  var items = List<Item>()
  for name, pour in project.pours {
    warning = warnings.get(name) else continue
    details = warning.describe(project.mixes[pour.mix])
    items.push(Item { heading: "{name} ({pour.describe()})", details })
  }

  layout.item_section("Pours likely to fall short", items)
}

fn work_section(
  project: Project,
  held: Set<Name>,
  failed_below: Below,
  doubtful_below: Below,
) -> Text {
  var rows = List<List<Text>>()
  for name in project.upcoming() {
    var causes = List<Text>()
    if held.has(name) { causes.push("failed {first_few(failed_below[name])}") }
    if doubtful_below.get(name) is some(pours) { causes.push("likely short {first_few(pours)}") }
    if causes.is_empty() { continue }

    work = project.work[name]
    state: Text = if held.has(name) { "HELD" } else { "at risk" }
    rows.push(["{work.planned}", "{name}", state, causes.join("; "), work.description])
  }

  layout.section(
    "Upcoming work that depends on those pours",
    ["Planned", "Work", "State", "Rests on", "What"],
    rows,
  )
}

fn first_few(pours: [Name]) -> Text {
  if pours.size > max_named { "{list_of(pours[..max_named])} and more" } else { list_of(pours) }
}

fn due_section(project: Project, today: time.Date, days_ahead: Int) -> Text {
  layout.section(
    "Samples due for testing",
    ["Due", "When", "Sample", "Test", "Pour"],
    schedule.due_samples(project, today, days_ahead).map(due => [
      "{due.date}",
      how_soon(today, due.date),
      "{due.sample}",
      "{due.age.days}-day",
      "{due.pour}",
    ]),
  )
}

fn how_soon(today: time.Date, date: time.Date) -> Text {
  days = time.days_between(today, date)
  span = days.abs().with_noun("day", "days")
  if days < 0 { "{span} overdue" } else if days == 0 { "today" } else { "in {span}" }
}
