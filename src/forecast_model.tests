// Compares gains and warnings with a slow, plain model of the rules in README.md and NOTES.md.
// Strengths are in hundredths, and gains in thousandths.
import random
import ./forecast
import ./gain
import ./name { Name }
import ./project { Project }
import ./site { crush, judge_change, signed, site_with }
import ./strength { Gain, Strength }

// With a gain near 1.4, these give forecasts on and around the limits of 26.50 and 30.00.
const early_levels: [Int] = [1892, 1893, 2000, 2142, 2143, 2300, 2600]
const final_levels: [Int] = [2649, 2650, 2999, 3000, 3000, 3001, 3200, 3640]

// How many days after it was due a sample is crushed. The first three are on time for either test.
const delays: [Int] = [-1, 0, 1, -6, -3, -2, 2, 3, 19]

data ModelSample {
  level: Int? = none,
  day: Int = 0,  // counted from the pour
  is_on_time: Bool = false,
  is_void: Bool = false,
}

data ModelPour {
  name: Name,
  early: List<ModelSample>,
  final: List<ModelSample>,
  is_released: Bool = false,
}

fn mean_of(levels: [Int]) -> Int? {
  if levels.is_empty() { none } else { levels.sum() / levels.size }
}

fn trusted(samples: [ModelSample]) -> Int? {
  mean_of(samples.filter(each => not each.is_void).filter_map(each => each.level))
}

fn counted(samples: [ModelSample]) -> Int? { trusted(samples.filter(each => each.is_on_time)) }

fn ModelPour.is_waiting(self) -> Bool {
  @final.any(each => each.level is none and not each.is_void)
}

fn ModelPour.forecast(self, usual: Int) -> Int? {
  if not @is_waiting() or counted(@final) is not none { return none }
  if counted(@early) is some(early) { return early * usual / 1000 }
  rough = try trusted(@early)
  if @early.any(each => each.day > 8 and not each.is_void) { rough } else { rough * usual / 1000 }
}

// In halves of a hundredth, so that the mean of two 28-day results is exact.
fn ModelPour.expected(self, usual: Int) -> Int? {
  doubled = @final.map(each => ModelSample { ..each, level: each.level.map(level => 2 * level) })
  counted(doubled) else @forecast(usual).map(level => 2 * level)
}

fn usual_gain(pours: [ModelPour]) -> Int {
  var gains = List<Int>()
  for pour in pours {
    early = counted(pour.early) else continue
    final = counted(pour.final) else continue
    if not pour.is_waiting() { gains.push(final * 1000 / early) }
  }

  if gains.size < 3 { gains.push(1400) }
  gains.sort()
  while gains.size > 2 { gains = copy gains[1..gains.size - 1] }
  gains[0]
}

// Whether these are three pours with all their results and none awaited between them, whose average
// has been judged, or else pours with all their results that an engineer has answered for.
fn is_dealt_with(pours: [ModelPour], run: [ModelPour]) -> Bool {
  if run.any(pour => pour.is_waiting()) { return false }
  series = pours.filter(pour => pour.is_waiting() or counted(pour.final) is not none)
  for end in 3..=series.size {
    if series[end - 3..end] == run { return true }
  }

  run.all(pour => pour.is_released)
}

// The lowest of the expected averages that the pour is in, if it's under the limit.
fn low_average(pours: [ModelPour], name: Name) -> Int? {
  usual = usual_gain(pours)
  known = pours.filter(pour => pour.expected(usual) is not none)
  var averages = List<Int>()
  for start in 0..max(known.size - 2, 1) {
    run = known[start..].first_items(3)
    if run.any(pour => pour.name == name) and not is_dealt_with(pours, run) {
      averages.push(run.filter_map(pour => pour.expected(usual)).sum() / (2 * run.size))
    }
  }

  averages.filter(average => average < 3000).min()
}

// Crushes or voids the sample, or both or neither.
fn try_sample(
  edit site: Project,
  edit rng: random.Rng,
  sample: Name,
  due: Int,
  levels: [Int],
) -> ModelSample {
  var model = ModelSample {}
  if rng.below(3) > 0 {
    level = levels[rng.below(levels.size)]
    days_late = delays[rng.below(if rng.below(3) == 0 { delays.size } else { 3 })]
    day = due + days_late
    model = ModelSample {
      level,
      day,
      is_on_time: if due == 7 { 6 <= day <= 8 } else { 26 <= day <= 30 },
    }

    crush(edit site, sample, Strength.units(level), days_late)
  }

  if rng.below(8) == 0 {
    judge_change(edit site, (edit draft) => draft.void(sample, signed))
    model.is_void = true
  }

  model
}

test "gains and warnings match the model" (seed: u64) {
  var rng = random.new(seed), site = site_with(1 + rng.below(8)), pours = List<ModelPour>()
  for name in site.pours.keys() {
    var pour = ModelPour { name, early: [], final: [] }
    for letter in ["A", "B"] {
      pour.early.push(try_sample(edit site, edit rng, Name("{name}{letter}"), 7, early_levels))
    }

    for letter in ["C", "D"] {
      pour.final.push(try_sample(edit site, edit rng, Name("{name}{letter}"), 28, final_levels))
    }

    if site.is_flagged(name) and rng.below(2) == 0 { site.decide(name, :accepted, signed) }
    pours.push(pour)
  }

  for edit pour in pours {
    if site.is_flagged(pour.name) and rng.below(2) == 0 {
      site.decide(pour.name, :accepted, signed)
    }

    pour.is_released = site.events(pour.name).last() is some(:decided(_, _))
  }

  usual = usual_gain(pours)
  expect gain.usual(site, "C30").gain.units == usual

  warnings = forecast.warnings(site)
  for pour in pours {
    if forecast.of_pour(site, site.pours[pour.name], Gain.units(usual)) is some(expected) {
      expect expected.strength.units == pour.forecast(usual)
      expect expected.describe().contains("at 7 days") == (counted(pour.early) is not none)
    }

    warning = warnings.get(pour.name)
    if site.is_flagged(pour.name) {
      expect warning is none
      continue
    }

    low: Int? = if pour.forecast(usual) is some(level) and level < 2650 { level } else { none }
    average = low_average(pours, pour.name)
    expect warning?.low_forecast?.strength.units == low
    expect warning?.low_average?.strength.units == average
    expect (warning is none) == (low is none and average is none)
  }
}
