// Running averages, over the pours of one mix in the order of pouring.
part proofs/averages

import ./fractions { Fraction }
import ./name { Name }
import ./project { Project }
import ./records { Average, Mix, Pour, PourCount }
import ./rules
import ./strength { Mean, Strength, average_of }

// A pour's place in its mix's series. It has no strength while a result is awaited.
pub data Entry { pour: Name, strength: Mean? }

// A pour with no time counts as the first of its day.
fn poured_at(pour: Pour) -> (Int, Int) {
  (pour.date.day_number(), pour.time?.ms_since_midnight() else -1)
}

// Pours with the same date and time stay in the order in which they were loaded.
pub fn in_pouring_order(project: Project, mix: Name) -> List<Name> {
  // **Order of pouring.** These are all of the mix's pours and no others, each once and earliest
  // first.
  claim rules.is_pouring_order(project.pours, mix, result)

  project.pours.keys()
    .filter(name => project.pours[name].mix == mix)
    .sorted_by(name => poured_at(project.pours[name]))
}

// Whether the entries have the strengths that the lab's results give.
pub spec fn is_measured(project: Project, series: [Entry]) -> Bool {
  every entry in series {
    entry.strength?.fraction() == rules.final_strength(project, entry.pour)
  }
}

pub spec fn pours_of(series: [Entry]) -> [Name] { series.map(entry => entry.pour) }

pub spec fn is_series(project: Project, mix: Name, series: [Entry]) -> Bool {
  is_measured(project, series) and any order: List<Name> {
    rules.is_pouring_order(project.pours, mix, order)
      and pours_of(series) == rules.series_of(project, order)
  }
}

// A pour that awaits a result keeps its place, so no average is taken across the gap, and a late
// result can't change one that was already judged. A pour that will never have a strength is left
// out.
pub fn measured_series(project: Project, mix: Name) -> List<Entry> {
  claim is_series(project, mix, result)

  in_pouring_order(project, mix).filter_map(name => {
    pour = project.pours[name]
    if project.awaits_final(pour) { return Entry { pour: name, strength: none } }
    Entry { pour: name, strength: try project.exact_strength(pour, :final) }
  })
}

// Returns none until every pour in the run has a strength.
pub fn average(run: [Entry]) -> Average? {
  claim (result is not none) == (run.size > 0 and run.all(entry => entry.strength is not none))
  claim if result is some(found) { is_average(run, found) }

  if run.any(entry => entry.strength is none) { return none }
  strength = try average_of(run.filter_map(entry => entry.strength))
  Average { first: run[0].pour, last: run[run.size - 1].pour, strength }
}

// Returns each pour of each run of `length` whose average is under the limit, with that average.
pub fn shortfalls(series: [Entry], length: PourCount, limit: Strength) -> List<(Name, Average)> {
  // No low run is missed, and nor is any pour in one. Nothing else is returned.
  claim every pour: Name, low: Average {
    result.has((pour, low)) == is_short(series, length, limit, pour, low)
  }

  var found = List<(Name, Average)>()
  for end in length..series.size + 1 {
    invariant every pour: Name, low: Average {
      found.has((pour, low))
        == (low.strength < limit
          and any done in length..end { is_in_run(series[done - length..done], pour, low) })
    }

    run = series[end - length..end]
    if average(run) is some(low) and low.strength < limit {
      found.append(run.map(entry => (entry.pour, low)))
    }
  }

  found
}

spec fn is_short(
  series: [Entry],
  length: PourCount,
  limit: Strength,
  pour: Name,
  low: Average,
) -> Bool {
  low.strength < limit
    and any end in length..series.size + 1 { is_in_run(series[end - length..end], pour, low) }
}

spec fn is_in_run(run: [Entry], pour: Name, found: Average) -> Bool {
  is_average(run, found) and any entry in run { entry.pour == pour }
}

pub spec fn is_average(run: [Entry], found: Average) -> Bool {
  run.size > 0
    and (every entry in run { entry.strength is not none })
    and found.first == run[0].pour
    and found.last == run[run.size - 1].pour
    and found.strength.units == fractions.average(strengths_of(run))
}

pub spec fn strengths_of(run: [Entry]) -> [Fraction] {
  run.filter_map(entry => entry.strength).map(each => each.fraction())
}

// Returns each pour of the mix that's in a low running average, with that average.
pub fn low_runs(project: Project, name: Name) -> List<(Name, Average)> {
  claim every pour: Name, low: Average {
    result.has((pour, low))
      == (project.pours.get(pour)?.mix == name
        and rules.has_failure(project, pour, :low_average(low)))
  }

  mix = project.mixes[name]
  series = measured_series(project, name)
  prove every pour: Name, low: Average {
    is_short(series, mix.average_of, mix.min_average, pour, low)
      == (project.pours.get(pour)?.mix == name
        and rules.has_failure(project, pour, :low_average(low)))
  } by {
    low_runs_are_failures(project, name, mix, series, pour, low)
  }

  shortfalls(series, mix.average_of, mix.min_average)
}

// Returns the average of each run of `length` that has one, under the name of its last pour.
pub fn by_last_pour(series: [Entry], length: PourCount) -> Map<Name, Strength> {
  var running = Map<Name, Strength>()
  for end in length..=series.size {
    if average(series[end - length..end]) is some(found) { running[found.last] = found.strength }
  }

  running
}
