// Says where each pour stands on its own tests. No forecast or 7-day result is read here.
import ./averages { Entry }
import ./failures
import ./name { Name }
import ./project { Project }
import ./records { Mix, Pour }
import ./rules

pub table Status   | label: Str {
  testing          | "awaiting results"
  awaiting_average | "awaiting its running average"
  accepted         | "accepted"
  failed           | "FAILED"
  rejected         | "REJECTED by an engineer"
  released         | "released by an engineer"
}

pub fn Status.describe(self, is_held: Bool) -> Text {
  if is_held { "HELD by a failed pour below; itself {@label}" } else { @label }
}

// Each 28-day sample has a result that meets the limit and wasn't voided, or was voided and gave
// none. At least one has a result that counts.
spec fn passed_in_the_lab(project: Project, pour: Pour) -> Bool {
  project.mixes.get(pour.mix) is some(mix)
    and every sample in pour.final_samples {
      if project.results.get(sample) is some(lab) {
        lab.strength >= mix.min_result and not project.voided.has(sample)
      } else {
        project.voided.has(sample)
      }
    }
    and rules.has_counted_result(project, pour)
}

spec fn deserves_acceptance(project: Project, name: Name) -> Bool {
  project.pours.get(name) is some(pour)
    and passed_in_the_lab(project, pour)
    and rules.has_passing_average(project, name)
    and project.events(name).size == 0
}

spec fn is_earned(project: Project, name: Name, status: Status) -> Bool {
  match status {
    :accepted => deserves_acceptance(project, name)
    :released => project.events(name).last() is some(:decided(:accepted | :repaired, _))
    :testing | :awaiting_average => not project.is_flagged(name)
    :failed | :rejected => project.is_flagged(name) or not rules.are_limits_applied(project)
  }
}

pub fn statuses(project: Project) -> Map<Name, Status> {
  // **No acceptance on a prediction.** It takes the lab's 28-day results, or an engineer.
  claim every name, found in result { is_earned(project, name, found) }

  // Each pour has a status, and one that has passed is accepted.
  claim every name, _ in project.pours {
    result.get(name) is some(found) and if deserves_acceptance(project, name) { found == :accepted }
  }

  var passing = Set<Name>()
  for name, _ in project.mixes {
    invariant every pour: Name {
      passing.has(pour)
        == (rules.has_passing_average(project, pour) and not _rest.has(project.pours[pour].mix))
    }

    passing.extend(with_passing_average(project, name))
  }

  Map.of(project.pours.keys(), name => (name, status(project, name, passing.has(name))))
}

fn status(project: Project, name: Name, has_average: Bool) -> Status {
  proved require has_average == rules.has_passing_average(project, name)
  claim is_earned(project, name, result)
  claim if deserves_acceptance(project, name) { result == :accepted }

  pour = project.pours[name]
  if project.events(name).last() is some(event) {
    return match event {
      :failed(_) => :failed
      :decided(:rejected, _) => :rejected
      :decided(:accepted | :repaired, _) => :released
    }
  }

  own = failures.own_failures(project, pour)
  prove if own.size > 0 { rules.is_own_failure(project, pour, own[0]) }

  if not own.is_empty() {
    :failed
  } else if project.awaits_final(pour) {
    :testing
  } else if has_average {
    :accepted
  } else {
    :awaiting_average
  }
}

fn with_passing_average(project: Project, name: Name) -> List<Name> {
  claim every pour: Name {
    result.has(pour)
      == (project.pours.get(pour)?.mix == name and rules.has_passing_average(project, pour))
  }

  mix = project.mixes[name]
  series = averages.measured_series(project, name)
  spec names = averages.pours_of(series)
  var passing = List<Name>()
  for at, entry in series {
    invariant every pour: Name {
      passing.has(pour) == any done in 0..at {
        names[done] == pour and rules.passes_at(project, mix, names, done)
      }
    }

    if meets_average(series, at, mix) { passing.push(entry.pour) }
  }

  proof averages.only_one_series(project, name, series)
  passing
}

// A pour is judged by the running average that ends with it. The first pours of a mix have none,
// so for them the average of the pours so far will do, or else the mix's first full one.
fn meets_average(series: [Entry], at: Size, mix: Mix) -> Bool {
  claim every project: Project {
    if averages.is_measured(project, series) {
      result == rules.passes_at(project, mix, averages.pours_of(series), at)
    }
  }

  passes(series[..at + 1].last_items(mix.average_of), mix)
    or (at < mix.average_of <= series.size and passes(series[..mix.average_of], mix))
}

fn passes(run: [Entry], mix: Mix) -> Bool {
  claim every project: Project {
    if averages.is_measured(project, run) {
      result == rules.passes(project, mix, averages.pours_of(run))
    }
  } by {
    averages.same_strengths(project, run)
  }

  averages.average(run) is some(average) and average.strength >= mix.min_average
}
