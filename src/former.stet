// Allows for what earlier versions recorded differently. They rounded each pour's strength down
// before averaging it, so a history may have the same low average with a figure that's 0.01 lower.
// And they recorded no failure for a voided result.
import ./averages { Entry }
import ./fractions
import ./name { Name }
import ./project { Project }
import ./records { Average, Event, Failure }
import ./rules
import ./strength { mean }

// Each running average, paired with what an earlier version gave for it.
pub type Figures = Set<(Average, Average)>

// What an earlier version gave for this run, whose average is `now`.
pub fn figure(run: [Entry], now: Average) -> Average {
  claim (result.first, result.last) == (now.first, now.last)
  claim result.strength.units == fractions.rounded_average(averages.strengths_of(run))

  rounded = run.filter_map(entry => entry.strength).map(each => each.rounded())
  Average { ..now, strength: mean(rounded) else panic("a run with an average has strengths") }
}

spec fn are_figures_of(project: Project, figures: Figures) -> Bool {
  every now: Average, was: Average {
    figures.has((now, was)) == any mix: Name { rules.was_given_as(project, mix, now, was) }
  }
}

pub fn figures(project: Project) -> Figures {
  claim are_figures_of(project, result)

  var found = Figures()
  for name, _ in project.mixes {
    invariant every now: Average, was: Average {
      found.has((now, was)) == any mix: Name {
        rules.was_given_as(project, mix, now, was) and not _rest.has(mix)
      }
    }

    found.extend(figures_of_mix(project, name))
  }

  found
}

fn figures_of_mix(project: Project, name: Name) -> List<(Average, Average)> {
  claim every now: Average, was: Average {
    result.has((now, was)) == rules.was_given_as(project, name, now, was)
  }

  length = project.mixes[name].average_of
  series = averages.measured_series(project, name)
  spec names = averages.pours_of(series)
  var found = List<(Average, Average)>()
  for end in length..series.size + 1 {
    invariant every now: Average, was: Average {
      found.has((now, was)) == any done in length..end {
        rules.is_former_figure(project, names[done - length..done], now, was)
      }
    }

    run = series[end - length..end]
    prove names[end - length..end] == averages.pours_of(run)
    proof averages.same_strengths(project, run)
    prove every now: Average {
      averages.is_average(run, now) == rules.is_average_of(project, averages.pours_of(run), now)
    } by {
      averages.same_average(project, run, now)
    }

    if averages.average(run) is some(now) { found.push((now, figure(run, now))) }
  }

  proof averages.only_one_series(project, name, series)
  found
}

// Whether the events have this failure under its former figure.
pub fn has_former_figure(figures: Figures, events: [Event], failure: Failure) -> Bool {
  claim every project: Project {
    if are_figures_of(project, figures) {
      rules.is_listed(project, events, failure) == (result or events.has(:failed(failure)))
    }
  }

  :low_average(now) = failure else return false
  events.any(event => event is :failed(:low_average(was)) and figures.has((now, was)))
}

// Whether the pour awaits a decision on a voided result that its file had no failure for. Reading
// the file flags it without a word, so the first command that saves has to announce it.
pub fn has_unannounced_void(on_file: Project, project: Project, name: Name) -> Bool {
  project.undecided(name).any(event => {
    event is :failed(:voided_result(_, _)) and not on_file.events(name).has(event)
  })
}
