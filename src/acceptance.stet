// Says where each pour stands on its own tests. No forecast or 7-day result is read here.
import ./averages { Entry }
import ./failures
import ./name { Name }
import ./project { Project }
import ./records { Mix, Pour }
import ./rules

pub table Status   | label: Str {
  testing          | "awaiting results"
  awaiting_average | "awaiting its running average"
  accepted         | "accepted"
  failed           | "FAILED"
  rejected         | "REJECTED by an engineer"
  released         | "released by an engineer"
}

pub fn Status.describe(self, is_held: Bool) -> Text {
  if is_held { "HELD by a failed pour below; itself {@label}" } else { @label }
}

// Each 28-day sample has a result that meets the limit, or was voided and gave none. At least one
// has a result that counts.
spec fn passed_in_the_lab(project: Project, pour: Pour) -> Bool {
  project.mixes.get(pour.mix) is some(mix)
    and every sample in pour.final_samples {
      if project.results.get(sample) is some(lab) {
        lab.strength >= mix.min_result
      } else {
        project.voided.has(sample)
      }
    }
    and rules.has_counted_result(project, pour)
}

spec fn is_earned(project: Project, name: Name, status: Status) -> Bool {
  match status {
    :accepted => project.pours.get(name) is some(pour)
      and passed_in_the_lab(project, pour)
      and not project.is_flagged(name)
    :released => project.events(name).last() is some(:decided(:accepted | :repaired, _))
    :testing | :awaiting_average => not project.is_flagged(name)
    :failed | :rejected => true
  }
}

pub fn statuses(project: Project) -> Map<Name, Status> {
  // **No acceptance on a prediction.** It takes the lab's 28-day results, or an engineer.
  claim every name, found in result { is_earned(project, name, found) }

  var passing = Set<Name>()
  for name, mix in project.mixes {
    series = averages.measured_series(project, name)
    for at, entry in series {
      if meets_average(series, at, mix) { passing.add(entry.pour) }
    }
  }

  Map.of(project.pours.keys(), name => (name, status(project, name, passing.has(name))))
}

fn status(project: Project, name: Name, has_average: Bool) -> Status {
  claim is_earned(project, name, result)

  pour = project.pours[name]
  if project.events(name).last() is some(event) {
    return match event {
      :failed(_) => :failed
      :decided(:rejected, _) => :rejected
      :decided(:accepted | :repaired, _) => :released
    }
  }

  if not failures.own_failures(project, pour).is_empty() {
    :failed
  } else if project.awaits_final(pour) {
    :testing
  } else if has_average {
    :accepted
  } else {
    :awaiting_average
  }
}

// A pour is judged by the running average that ends with it. The first pours of a mix have none,
// so for them the average of the pours so far will do, or else the mix's first full one.
fn meets_average(series: [Entry], at: Size, mix: Mix) -> Bool {
  passes(series[..at + 1].last_items(mix.average_of), mix)
    or (at < mix.average_of <= series.size and passes(series[..mix.average_of], mix))
}

fn passes(run: [Entry], mix: Mix) -> Bool {
  averages.average(run) is some(average) and average.strength >= mix.min_average
}
