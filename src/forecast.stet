// Warns of pours that are likely to fall short. A forecast is never saved, and can only warn.
import ./averages { Entry }
import ./former
import ./gain
import ./name { Name }
import ./project { Project }
import ./records { Average, Mix, Pour }
import ./strength { Gain, Mean, Strength, mean }

pub data Forecast { early: Strength, is_on_time: Bool, gain: Gain, strength: Strength }

// At least one of the two is there. If several averages look low, this has the lowest.
pub data Warning { low_forecast: Forecast? = none, low_average: Average? = none }

// Returns none once the pour has a 28-day result that counts, or has none to wait for.
pub fn of_pour(project: Project, pour: Pour, usual: Gain) -> Forecast? {
  if not project.awaits_final(pour) or project.strength(pour, :final) is not none { return none }
  if project.strength(pour, :early) is some(early) {
    return Forecast(early, is_on_time: true, gain: usual)
  }

  // A sample that was crushed on the wrong day is too rough to learn from, but if there's no other,
  // it's better to warn by it than to say nothing. A late one may have made all of its gain.
  trusted = pour.early_samples.filter(sample => not project.voided.has(sample))
  rough = trusted.filter_map(sample => project.results.get(sample))
  early = try mean(rough.map(lab => lab.strength))
  is_late = rough.any(lab => pour.is_late(:early, lab))
  Forecast(early, is_on_time: false, gain: if is_late { 1 } else { usual })
}

fn Forecast.new(early: Strength, is_on_time: Bool, gain: Gain) -> Forecast {
  strength = early.mul(gain, :down) else panic("a Reading times a learned gain fits")
  Forecast { early, is_on_time, gain, strength }
}

// Flagged pours get no warning, since they're past being warned of.
pub fn warnings(project: Project) -> Map<Name, Warning> {
  claim every name, _ in result { project.pours.has(name) }

  var found = Map<Name, Warning>()
  for name, mix in project.mixes {
    usual = gain.usual(project, name)

    // Pours that nothing is known of yet are left out, so that they don't delay a warning.
    var series = List<Entry>()
    for pour in averages.in_pouring_order(project, name) {
      invariant every each, _ in found { project.pours.has(each) }
      invariant every entry in series { project.pours.has(entry.pour) }

      forecast = of_pour(project, project.pours[pour], usual.gain)
      if forecast is some(low) and low.strength < mix.min_result {
        found[pour] = Warning { low_forecast: low }
      }

      strength = if forecast is some(expected) {
        Mean.of([expected.strength])
      } else {
        project.exact_strength(project.pours[pour], :final)
      }

      if strength is not none { series.push(Entry { pour, strength }) }
    }

    warn_of_averages(edit found, project, series, mix)
  }

  found.retain((name, _) => not project.is_flagged(name))
  found
}

fn warn_of_averages(edit found: Map<Name, Warning>, project: Project, series: [Entry], mix: Mix) {
  claim every name, _ in found {
    (old found).has(name) or any entry in series { entry.pour == name }
  }

  // A new mix is warned of before it has enough pours for a full average.
  length = min(mix.average_of, series.size)
  for end in length..=series.size {
    run = series[end - length..end]
    average = averages.average(run) else continue
    if average.strength >= mix.min_average or is_dealt_with(project, run, average) { continue }

    for entry in run {
      edit warning = found.get_or_insert(entry.pour, Warning {})
      if warning.low_average is some(lowest) and lowest.strength <= average.strength { continue }
      warning.low_average = average
    }
  }
}

// An average of results alone isn't news if it has failed its pours, or an engineer has ruled on
// them all.
fn is_dealt_with(project: Project, run: [Entry], average: Average) -> Bool {
  if run.any(entry => project.awaits_final(project.pours[entry.pour])) { return false }
  figures = [average, former.figure(run, average)]
  run.all(entry => figures.any(low => project.events(entry.pour).has(:failed(:low_average(low)))))
    or run.all(entry => project.events(entry.pour).last() is some(:decided(_, _)))
}

pub fn Forecast.describe(self) -> Text {
  when: Str = if @is_on_time { "at 7 days" } else { "not tested on time" }
  "forecast {@strength} ({@early} {when}, times {@gain})"
}

pub fn Warning.describe(self, mix: Mix) -> List<Text> {
  var lines = List<Text>()
  if @low_forecast is some(low) { lines.push("{low.describe()}, under {mix.min_result}") }
  if @low_average is some(low) {
    lines.push("expected average {low.strength} {low.span()}, under {mix.min_average}")
  }

  lines
}
