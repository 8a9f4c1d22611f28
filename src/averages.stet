// Running averages, over the pours of one mix in the order of pouring.
import ./name { Name }
import ./project { Project }
import ./records { Average, Pour, PourCount }
import ./rules
import ./strength { Strength, mean }

// A pour's place in its mix's series. It has no strength while a result is awaited.
pub data Entry { pour: Name, strength: Strength? }

// A pour with no time counts as the first of its day.
fn poured_at(pour: Pour) -> (Int, Int) {
  (pour.date.day_number(), pour.time?.ms_since_midnight() else -1)
}

// Pours with the same date and time stay in the order in which they were loaded.
pub fn in_pouring_order(project: Project, mix: Name) -> List<Name> {
  // **Order of pouring.** These are all of the mix's pours and no others, each once and earliest
  // first.
  claim rules.is_pouring_order(project.pours, mix, result)

  project.pours.keys()
    .filter(name => project.pours[name].mix == mix)
    .sorted_by(name => poured_at(project.pours[name]))
}

// A pour that awaits a result keeps its place, so no average is taken across the gap, and a late
// result can't change one that was already judged. A pour that will never have a strength is left
// out.
pub fn measured_series(project: Project, mix: Name) -> List<Entry> {
  in_pouring_order(project, mix).filter_map(name => {
    pour = project.pours[name]
    if project.awaits_final(pour) { return Entry { pour: name, strength: none } }
    Entry { pour: name, strength: try project.strength(pour, :final) }
  })
}

// Returns none until every pour in the run has a strength.
pub fn average(run: [Entry]) -> Average? {
  claim (result is not none) == (run.size > 0 and run.all(entry => entry.strength is not none))

  if run.any(entry => entry.strength is none) { return none }
  strength = try mean(run.filter_map(entry => entry.strength))
  Average { first: run[0].pour, last: run[run.size - 1].pour, strength }
}

// Returns each pour of each run of `length` whose average is under the limit, with that average.
pub fn shortfalls(series: [Entry], length: PourCount, limit: Strength) -> List<(Name, Average)> {
  // No low run is missed, and nor is any pour in one.
  claim every end in length..series.size + 1 {
    is_reported(series[end - length..end], limit, result)
  }

  var found = List<(Name, Average)>()
  for end in length..series.size + 1 {
    run = series[end - length..end]
    if average(run) is some(low) and low.strength < limit {
      found.append(run.map(entry => (entry.pour, low)))
    }
  }

  found
}

spec fn is_reported(run: [Entry], limit: Strength, found: [(Name, Average)]) -> Bool {
  if average(run) is some(low) and low.strength < limit {
    every entry in run { found.has((entry.pour, low)) }
  } else {
    true
  }
}

// Returns the average of each run of `length` that has one, under the name of its last pour.
pub fn by_last_pour(series: [Entry], length: PourCount) -> Map<Name, Strength> {
  var running = Map<Name, Strength>()
  for end in length..=series.size {
    if average(series[end - length..end]) is some(found) { running[found.last] = found.strength }
  }

  running
}
