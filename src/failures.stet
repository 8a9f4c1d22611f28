// Applies the project's limits to the lab's results.
import ./averages
import ./name { Name }
import ./project { Project }
import ./records { Failure, Pour }

// Records each failure that's new. Failures are kept, and not worked out again for each report,
// because a pour that's loaded late can break up a run whose average had failed.
pub fn record(edit project: Project) {
  for (pour, failure) in find(project) { project.add_failure(pour, failure) }
}

fn find(project: Project) -> List<(Name, Failure)> {
  var found = List<(Name, Failure)>()
  for name, pour in project.pours {
    for failure in own_failures(project, pour) { found.push((name, failure)) }
  }

  for name, mix in project.mixes {
    series = averages.measured_series(project, name)
    for (pour, average) in averages.shortfalls(series, mix.average_of, mix.min_average) {
      found.push((pour, :low_average(average)))
    }
  }

  found
}

// A low result fails its pour even if it doesn't count toward the pour's strength.
pub fn own_failures(project: Project, pour: Pour) -> List<Failure> {
  limit = project.mixes[pour.mix].min_result
  var found = List<Failure>()
  for sample in pour.final_samples {
    if project.results.get(sample) is some(lab) and lab.strength < limit {
      found.push(:low_result(sample, lab.strength))
    }
  }

  if not project.awaits_final(pour) and project.strength(pour, :final) is none {
    found.push(:no_usable_result)
  }

  found
}
