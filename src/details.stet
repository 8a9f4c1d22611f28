// Shows all that's known about one pour or piece of work.
import ./acceptance
import ./forecast
import ./gain
import ./layout
import ./name { Name, list_of }
import ./project { Project }
import ./records { Age, Pour }
import ./structure

pub fn show(project: Project, name: Name) -> Text {
  project.check_known(name)
  warnings = forecast.warnings(project)
  supports = structure.direct_supports(project)
  below = structure.all_below(supports, name)
  failed_below = below.filter(each => project.is_flagged(each))

  var details = List<Text>()
  if project.pours.get(name) is some(pour) {
    mix = project.mixes[pour.mix]
    status = acceptance.statuses(project)[name]

    // `structure.held` gives the same answer, but it would search the whole site again.
    is_held = not failed_below.is_empty()
    details.push("Status: {status.describe(is_held)}")
    details.append(strengths(project, pour))
    for line in warnings.get(name)?.describe(mix) else [] { details.push("Warning: {line}") }
    for event in project.events(name) { details.push("History: {event.describe(mix)}") }
  }

  // A file that was edited by hand may list a link twice.
  add_names(edit details, "Rests directly on", Set.of(supports.get(name) else []).keys())
  add_names(edit details, "Failed pours below", failed_below)
  add_names(
    edit details,
    "Pours below that are likely to fall short",
    below.filter(each => warnings.has(each)),
  )
  add_names(edit details, "Supports, directly or not", structure.resting_on(project, [name]).keys())
  for link, need in project.needs {
    if link.above == name { details.push("Needs {link.support} to show {need}") }
    if link.support == name { details.push("Has to show {need} for {link.above}") }
  }

  for event in project.permit_events(name) {
    match event {
      :permitted(permit) =>
        details.append(["Permitted {permit.describe()}"] + permit.covered_lines())
      :withdrawn(withdrawal) => details.push("Permit withdrawn {withdrawal.describe()}")
    }
  }

  if project.cancelled.get(name) is some(signature) {
    details.push("Cancelled {signature.describe()}")
  }

  layout.Item { heading: "{name} ({project.describe(name)})", details }.text()
}

fn add_names(edit details: List<Text>, label: Str, names: [Name]) {
  if not names.is_empty() { details.push("{label}: {list_of(names)}") }
}

fn strengths(project: Project, pour: Pour) -> List<Text> {
  var lines = List<Text>()
  for age in Age.all {
    for sample in pour.samples(age) {
      lines.push("{age.days}-day sample {sample}: {outcome(project, pour, age, sample)}")
    }
  }

  for sample in pour.extra_samples {
    lines.push("Extra sample {sample}: {outcome(project, pour, none, sample)}")
  }

  if forecast.of_pour(project, pour, gain.usual(project, pour.mix).gain) is some(expected) {
    lines.push("At 28 days: {expected.describe()}")
  }

  lines
}

// An extra sample has no age at which it's due.
fn outcome(project: Project, pour: Pour, age: Age?, sample: Name) -> Text {
  if project.is_awaited(sample) {
    return if age is some(due) { "due on {pour.test_date(due)}" } else { "not tested" }
  }

  var facts = List<Text>()
  if project.results.get(sample) is some(lab) {
    facts.push("{lab.strength} on {lab.tested}")
    if age is some(due) and not pour.is_on_time(due, lab) { facts.push("not tested on time") }
  }

  if project.voided.get(sample) is some(signature) { facts.push("voided {signature.describe()}") }
  facts.join(", ")
}
