// Compares the program with a slow, plain model of the rules in SPEC.md and NOTES.md.
import random
import ./acceptance
import ./forecast
import ./listings
import ./name { Name }
import ./project { Project, Refusal }
import ./records { LabResult, Pour, Verdict }
import ./report
import ./site { c30, crush, day, judge_change, pour_on, signed, site_with, today }
import ./strength { Reading, Strength }
import ./structure

const slots = 7

// In hundredths, on and around the limits of 26.50 and 30.00.
const levels: [Int] = [2649, 2650, 2800, 2999, 3000, 3001, 3200, 3600]

data ModelPour {
  poured: Int,
  mix: Int,
  results: List<Int?> = [none, none],
  is_late: List<Bool> = [false, false],
  is_void: List<Bool> = [false, false],
  failures: Set<Text> = Set(),  // those that the results give as they stand
  has_failed: Bool = false,
  is_flagged: Bool = false,
}

data Model { pours: List<ModelPour> = [], links: List<(Int, Int)> = [] }

fn ModelPour.is_waiting(self) -> Bool {
  [0, 1].any(at => @results[at] is none and not @is_void[at])
}

// In halves of a hundredth, so that it's exact.
fn ModelPour.strength(self) -> Int? {
  counted = [0, 1].filter_map(at => if @is_late[at] or @is_void[at] { none } else { @results[at] })
  if @is_waiting() or counted.is_empty() { none } else { 2 * counted.sum() / counted.size }
}

// The positions of the mix's pours that have a strength or may get one, a day at a time.
fn Model.series(self, mix: Int) -> List<Int> {
  var series = List<Int>()
  for poured in 0..slots {
    for at, pour in @pours {
      if pour.poured != poured or pour.mix != mix { continue }
      if pour.is_waiting() or pour.strength() is not none { series.push(at) }
    }
  }

  series
}

fn Model.average(self, run: [Int]) -> Int? {
  var total = 0
  for at in run { total += try @pours[at].strength() }
  total / (2 * run.size)
}

fn Model.judge(edit self) {
  before = @pours.map(pour => pour.failures)
  for edit pour in @pours {
    pour.failures = Set()
    for at in 0..2 {
      level = pour.results[at] else continue
      if level < 2650 or pour.is_void[at] { pour.failures.add("sample {at}") }
    }

    if not pour.is_waiting() and pour.strength() is none { pour.failures.add("no result") }
  }

  for mix in 0..2 {
    series = @series(mix)
    for last in 2..series.size {
      run = series[last - 2..last + 1]
      if @average(run) is some(average) and average < 3000 {
        for at in run { @pours[at].failures.add("{run[0]} to {run[2]}: {average}") }
      }
    }
  }

  for at, edit pour in @pours {
    if before[at].has_all(pour.failures) { continue }
    pour.is_flagged = true
    pour.has_failed = true
  }
}

fn Model.is_accepted(self, at: Int) -> Bool {
  series = @series(@pours[at].mix)
  place = series.find(at) else return false
  passes = (@average(series[max(place - 2, 0)..place + 1]) else 0) >= 3000
    or (place < 2 and series.size > 2 and (@average(series[..3]) else 0) >= 3000)
  passes and not @pours[at].has_failed
}

fn Model.is_held(self, at: Int) -> Bool {
  @links.any(((below, above)) => above == at and (@pours[below].is_flagged or @is_held(below)))
}

fn pour_name(at: Int) -> Name { Name("P{at}") }
fn sample_name(at: Int, which: Int) -> Name { Name("P{at}{["C", "D"][which]}") }

// Takes one random step in both.
fn step(edit site: Project, edit model: Model, edit rng: random.Rng) {
  count = model.pours.size
  if count == 0 or (count < slots and rng.below(4) == 0) {
    pour = ModelPour { poured: rng.below(slots), mix: if rng.below(6) == 0 { 1 } else { 0 } }
    mix: Name = if pour.mix == 0 { "C30" } else { "OTHER" }
    site.add_pour(pour_name(count), Pour { ..pour_on("P{count}", pour.poured), mix }, today)
    model.pours.push(pour)
    return
  }

  at = rng.below(count)
  which = rng.below(2)
  edit pour = model.pours[at]
  match rng.below(20) {
    0 => if not pour.is_void[which] {
      site.void(sample_name(at, which), signed)
      pour.is_void[which] = true
    }
    1..=3 => if pour.is_flagged {
      verdict = Verdict.all[rng.below(3)]
      site.decide(pour_name(at), verdict, signed)
      pour.is_flagged = verdict == :rejected
    }
    4..=6 => if at > 0 {
      below = rng.below(at)
      site.add_support(pour_name(below), pour_name(at))
      model.links.push((below, at))
    }
    7..=8 => if site.is_awaited(Name("P{at}A")) {
      crush(edit site, Name("P{at}A"), Reading(rng.below(60)))
    }
    else => if pour.results[which] is none {
      level = levels[rng.below(levels.size)]
      pour.results[which] = level
      pour.is_late[which] = rng.below(12) == 0
      crush(
        edit site,
        sample_name(at, which),
        Strength.units(level),
        if pour.is_late[which] { 3 } else { 0 },
      )
    }
  }
}

test "flags, holds and acceptance match the model after every step" (seed: u64) {
  var site = site_with(0), model = Model {}, rng = random.new(seed)
  site.add_mix("OTHER", c30)
  for _ in 0..70 {
    judge_change(edit site, (edit draft) => step(edit draft, edit model, edit rng))
    model.judge()

    statuses = acceptance.statuses(site)
    held = structure.held(site)
    supports = structure.direct_supports(site)
    named = structure.first_bases_below(site, structure.flagged_pours(site), 2)
    for at, pour in model.pours {
      name = pour_name(at)
      expect site.is_flagged(name) == pour.is_flagged
      expect (statuses[name] is :failed | :rejected) == pour.is_flagged
      expect (statuses[name] == :accepted) == model.is_accepted(at)
      expect held.has(name) == model.is_held(at)
      failed_below = structure.all_below(supports, name).count(each => site.is_flagged(each))
      expect held.has(name) == (failed_below > 0)
      expect (named.get(name)?.size else 0) == min(failed_below, 2)
    }
  }
}

data Arrival { sample: Name, strength: Reading, days_late: Int }

fn after_results(results: [Arrival]) -> Project {
  var site = site_with(slots)
  for each in results { crush(edit site, each.sample, each.strength, each.days_late) }
  site
}

test "the order in which results arrive changes nothing" (seed: u64) {
  var rng = random.new(seed), results = List<Arrival>()

  // Results that are too late to count can take a pour out of the averages.
  late_in_ten = each(0, 4)
  for sample in site_with(slots).sampled_from.keys() {
    if rng.below(12) > 0 {
      strength = Strength.units(levels[rng.below(levels.size)])
      days_late = if rng.below(10) < late_in_ten { 3 } else { 0 }
      results.push(Arrival { sample, strength, days_late })
    }
  }

  in_order = after_results(results)
  rng.shuffle(edit results)
  shuffled = after_results(results)
  expect acceptance.statuses(shuffled) == acceptance.statuses(in_order)
  expect forecast.warnings(shuffled) == forecast.warnings(in_order)
  for name, _ in in_order.pours {
    expect Set.of(shuffled.events(name)) == Set.of(in_order.events(name))
  }
}

// Sends the same results to two sites, of which one also has extra samples.
test "extra samples change no status, flag, forecast, average or gain" (seed: u64) {
  var rng = random.new(seed), plain = site_with(slots), site = site_with(0)
  for name, pour in plain.pours {
    extra_samples: List<Name> = [Name("{name}X"), Name("{name}Y")]
    site.add_pour(name, Pour { ..pour, extra_samples }, today)
  }

  var samples = site.sampled_from.keys()
  rng.shuffle(edit samples)
  for sample in samples {
    pour = site.pours[site.sampled_from[sample]]
    age = if pour.early_samples.has(sample) { 7 } else { 28 }
    days = if pour.extra_samples.has(sample) { [1, 7, 15, 28, 40][rng.below(5)] } else { age }
    tested = pour.date.plus_days(days) else panic("the day is in the calendar")
    lab = LabResult { tested, strength: Reading(15 + rng.below(30)) }
    (is_tested, is_void) = (rng.below(8) > 0, rng.below(8) == 0)
    deal_with(edit site, sample, if is_tested { lab } else { none }, is_void)
    if plain.sampled_from.has(sample) {
      deal_with(edit plain, sample, if is_tested { lab } else { none }, is_void)
    }

    expect site.history == plain.history
    expect listings.pours(site) == listings.pours(plain)
    expect listings.mixes(site) == listings.mixes(plain)
    expect report.daily(site, today, 7) == report.daily(plain, today, 7)
    for name, each in site.pours {
      expect forecast.of_pour(site, each, 1.4) == forecast.of_pour(plain, plain.pours[name], 1.4)
    }
  }
}

fn deal_with(edit site: Project, sample: Name, lab: LabResult?, is_void: Bool) {
  judge_change(edit site, (edit draft) => {
    if lab is some(found) { draft.add_result(sample, found, today) }
    if is_void { draft.void(sample, signed) }
  })
}
