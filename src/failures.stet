// Applies the project's limits to the lab's results.
part harm

import ./averages
import ./former
import ./fractions
import ./name { Name }
import ./project { Project }
import ./records { Average, Failure, Mix, Pour }
import ./rules
import ./strength { Strength }

// Records each failure that's new since the project was as in `was`. Failures are kept, and not
// worked out again for each report, because a pour that's loaded late can break up a run whose
// average had failed.
pub fn record(edit project: Project, was: Project) {
  // **Failures are recorded.** Each low result and low running average is in its pours' histories.
  claim rules.are_limits_applied(project)

  // A failure that's new flags its pour.
  claim every name: Name {
    if has_new_failure(was, old project, name) { project.is_flagged(name) }
  }

  // No other pour's history changes, so nothing is flagged without cause.
  claim every name: Name {
    has_new_failure(was, old project, name) or project.events(name) == (old project).events(name)
  }

  claim rules.flags_fresh_failures(was, project)
  claim rules.have_same_facts(old project, project) and rules.keeps_history(old project, project)

  failures = unrecorded(project, was)
  for at, (pour, failure) in failures {
    invariant rules.keeps_history(old project, project)
    invariant every found in failures[..at] {
      project.is_flagged(found.0) and project.events(found.0).has(:failed(found.1))
    }

    invariant every name: Name {
      project.events(name) == (old project).events(name)
        or (project.is_flagged(name) and has_new_failure(was, old project, name))
    }

    project.add_failure(pour, failure)
  }

  prove every name: Name, failure: Failure {
    rules.has_failure(old project, name, failure) == rules.has_failure(project, name, failure)
  } by {
    rules.only_facts_matter(old project, project, name, failure)
  }

  prove every name: Name, failure: Failure {
    if rules.is_listed(old project, (old project).events(name), failure) {
      rules.is_listed(project, project.events(name), failure)
    }
  } by {
    rules.stays_listed(old project, project, name, failure)
  }
}

// Returns the project with any failures that its file lacks, as one that was edited by hand or
// saved by an earlier version may.
pub fn judged(on_file: Project) -> Project {
  claim rules.are_limits_applied(result) and rules.keeps_records(on_file, result)

  var project = copy on_file
  record(edit project, on_file)
  project
}

spec fn has_new_failure(was: Project, project: Project, name: Name) -> Bool {
  any failure: Failure { is_new(was, project, name, failure) }
}

// A failure that went away and has come back is new too.
spec fn is_new(was: Project, project: Project, name: Name, failure: Failure) -> Bool {
  rules.has_failure(project, name, failure)
    and not (rules.has_failure(was, name, failure)
      and rules.is_listed(project, project.events(name), failure))
}

// Leaves out each failure that stood before and is on record. One that has come back is left out
// too if it still awaits a decision under its former figure, which `add_failure` wouldn't
// recognize.
fn unrecorded(project: Project, was: Project) -> List<(Name, Failure)> {
  claim every name: Name, failure: Failure {
    if result.has((name, failure)) {
      is_new(was, project, name, failure)
    } else if is_new(was, project, name, failure) {
      project.is_flagged(name) and rules.is_listed(project, project.events(name), failure)
    }
  }

  standing = Set.of(find(was))
  found = find(project).filter(((pour, failure)) => {
    not standing.has((pour, failure)) or not project.events(pour).has(:failed(failure))
  })

  if found.is_empty() { return found }
  figures = former.figures(project)
  prove every name: Name, failure: Failure {
    if former.has_former_figure(figures, project.undecided(name), failure) {
      rules.is_listed(project, project.events(name), failure)
    }
  }

  found.filter(((pour, failure)) => {
    events = if standing.has((pour, failure)) {
      project.events(pour)
    } else {
      project.undecided(pour)
    }

    not former.has_former_figure(figures, events, failure)
  })
}

fn find(project: Project) -> List<(Name, Failure)> {
  // These are all the failures that the rules give, and no others.
  claim every name: Name, failure: Failure {
    result.has((name, failure)) == rules.has_failure(project, name, failure)
  }

  var found = low_averages(project)
  for name, pour in project.pours {
    invariant every each: Name, failure: Failure {
      found.has((each, failure))
        == (rules.has_failure(project, each, failure)
          and (failure is :low_average(_) or not _rest.has(each)))
    }

    found.append(own_failures(project, pour).map(failure => (name, failure)))
  }

  found
}

fn low_averages(project: Project) -> List<(Name, Failure)> {
  claim every name: Name, failure: Failure {
    result.has((name, failure))
      == (failure is :low_average(_) and rules.has_failure(project, name, failure))
  }

  var found = List<(Name, Failure)>()
  for name, _ in project.mixes {
    invariant every each: Name, failure: Failure {
      found.has((each, failure))
        == (failure is :low_average(_)
          and rules.has_failure(project, each, failure)
          and not _rest.has(project.pours[each].mix))
    }

    found.append(
      averages.low_runs(project, name).map(((pour, low)) => (pour, Failure.low_average(low)))
    )
  }

  found
}

// A low result fails its pour even if it doesn't count toward the pour's strength. Any other result
// fails it by being void, since setting one aside is for an engineer to approve.
pub fn own_failures(project: Project, pour: Pour) -> List<Failure> {
  claim every failure: Failure {
    result.has(failure) == rules.is_own_failure(project, pour, failure)
  }

  limit = project.mixes[pour.mix].min_result
  var found = pour.final_samples.filter_map(sample => {
    lab = try project.results.get(sample)
    if lab.strength < limit { return Failure.low_result(sample, lab.strength) }
    if project.voided.has(sample) { Failure.voided_result(sample, lab.strength) } else { none }
  })

  if not project.awaits_final(pour) and project.strength(pour, :final) is none {
    found.push(:no_usable_result)
  }

  found
}
