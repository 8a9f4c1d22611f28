// Recognizes the low averages that earlier versions recorded. They rounded each pour's strength
// down before averaging it, so a history may have the same failure with a figure that's 0.01 lower.
import ./averages { Entry }
import ./project { Project }
import ./records { Average, Event, Failure }
import ./strength { mean }

// Each running average, paired with what an earlier version gave for it.
pub type Figures = Set<(Average, Average)>

// What an earlier version gave for this run, whose average is `now`.
pub fn figure(run: [Entry], now: Average) -> Average {
  rounded = run.filter_map(entry => entry.strength).map(each => each.rounded())
  Average { ..now, strength: mean(rounded) else panic("a run with an average has strengths") }
}

pub fn figures(project: Project) -> Figures {
  var found = Figures()
  for name, mix in project.mixes {
    series = averages.measured_series(project, name)
    for end in mix.average_of..series.size + 1 {
      run = series[end - mix.average_of..end]
      if averages.average(run) is some(now) { found.add((now, figure(run, now))) }
    }
  }

  found
}

// Whether the events have this failure under its former figure.
pub fn is_listed(figures: Figures, events: [Event], failure: Failure) -> Bool {
  :low_average(now) = failure else return false
  events.any(event => event is :failed(:low_average(was)) and figures.has((now, was)))
}
