// Applies the project's limits to the lab's results.
import ./averages
import ./name { Name }
import ./project { Project }
import ./records { Failure, Pour }

// Whether each 28-day result of the pour that's under its limit is among `found`.
spec fn has_low_results(project: Project, pour: Pour, found: [Failure]) -> Bool {
  project.mixes.get(pour.mix) is some(mix) and every sample in pour.final_samples {
    if project.results.get(sample) is some(lab) and lab.strength < mix.min_result {
      found.has(:low_result(sample, lab.strength))
    }
  }
}

// Records each failure that's new. Failures are kept, and not worked out again for each report,
// because a pour that's loaded late can break up a run whose average had failed.
pub fn record(edit project: Project) {
  // **Failures are recorded.** Each one that's found ends up in its pour's history.
  claim every found in find(old project) { project.events(found.0).has(:failed(found.1)) }

  failures = find(project)
  for at, (pour, failure) in failures {
    invariant every found in failures[..at] { project.events(found.0).has(:failed(found.1)) }

    project.add_failure(pour, failure)
  }
}

fn find(project: Project) -> List<(Name, Failure)> {
  claim every name, pour in project.pours {
    every failure in own_failures(project, pour) { result.has((name, failure)) }
  }

  var found = low_averages(project)
  for name, pour in project.pours {
    found.append(own_failures(project, pour).map(failure => (name, failure)))
  }

  found
}

fn low_averages(project: Project) -> List<(Name, Failure)> {
  var found = List<(Name, Failure)>()
  for name, mix in project.mixes {
    series = averages.measured_series(project, name)
    for (pour, average) in averages.shortfalls(series, mix.average_of, mix.min_average) {
      found.push((pour, :low_average(average)))
    }
  }

  found
}

// A low result fails its pour even if it doesn't count toward the pour's strength.
pub fn own_failures(project: Project, pour: Pour) -> List<Failure> {
  claim has_low_results(project, pour, result)
  claim project.awaits_final(pour)
    or project.strength(pour, :final) is not none
    or not result.is_empty()

  limit = project.mixes[pour.mix].min_result
  var found = pour.final_samples.filter_map(sample => {
    lab = try project.results.get(sample)
    if lab.strength < limit { Failure.low_result(sample, lab.strength) } else { none }
  })

  if not project.awaits_final(pour) and project.strength(pour, :final) is none {
    found.push(:no_usable_result)
  }

  found
}
