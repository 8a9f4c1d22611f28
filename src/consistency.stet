// Checks a project that was read from its file. The file is text, so someone may have edited it,
// and the rest of the program takes all of this for granted.
import ./name { Name }
import ./project { Project }
import ./records { Event, Link, PermitEvent, Pour }
import ./rules
import ./structure

pub fn records_agree(project: Project) -> Bool {
  project.pours.all((_, pour) => project.mixes.has(pour.mix))
    and samples_agree(project)
    and project.history.all((name, events) => {
      project.pours.get(name) is some(pour) and events.all(event => fits(project, pour, event))
    })
    and project.carries.all(
      (support, carried) => project.is_known(support)
        and carried.all(above => project.is_known(above))
    )
    and needs_agree(project)
    and project.permits.all((name, events) => {
      project.work.has(name) and events.all(event => names_known(project, event))
    })
    and cancellations_agree(project)
    and structure.find_circle(project) is none
}

// Each sample is listed once, by its own pour. A result under any other name would never be judged.
fn samples_agree(project: Project) -> Bool {
  var listed = Set<Name>()
  for name, pour in project.pours {
    for sample in pour.all_samples() {
      if project.sampled_from.get(sample) != name or not listed.add(sample) { return false }
    }
  }

  listed.size == project.sampled_from.size
    and project.results.all((sample, _) => listed.has(sample))
    and project.voided.all((sample, _) => listed.has(sample))
}

// A need under any other names than a link's would never be asked for.
fn needs_agree(project: Project) -> Bool {
  if project.needs.is_empty() { return true }
  var linked = 0
  for support, carried in project.carries {
    linked += Set.of(carried).count(above => project.needs.has(Link { support, above }))
  }

  linked == project.needs.size
}

// Only work that was never done or poured is cancelled, and it has no links.
fn cancellations_agree(project: Project) -> Bool {
  claim if result { rules.is_clear_of_cancelled(project) }

  if project.cancelled.is_empty() { return true }
  for name, _ in project.cancelled {
    if project.work.get(name)?.is_done != false or project.pours.has(name) { return false }
  }

  project.carries.all((support, carried) => {
    not project.cancelled.has(support) and carried.all(above => not project.cancelled.has(above))
  })
}

fn names_known(project: Project, event: PermitEvent) -> Bool {
  match event {
    :permitted(permit) => permit.covers.all(reason => project.is_known(reason.subject()))
    :withdrawn(withdrawal) => project.is_known(withdrawal.cause.subject())
  }
}

// Whether the names in an event of this pour are those of its samples, or of pours.
fn fits(project: Project, pour: Pour, event: Event) -> Bool {
  match event {
    :failed(:low_result(sample, _) | :voided_result(sample, _)) => pour.final_samples.has(sample)
    :failed(:low_average(low)) => project.pours.has(low.first) and project.pours.has(low.last)
    :failed(:no_usable_result) | :decided(_, _) => true
  }
}
