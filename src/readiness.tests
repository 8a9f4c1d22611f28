// Compares `ready` and `cancel` with a slow, plain model of the rules in NOTES.md.
import random
import ./failures
import ./listings
import ./project { Refusal }
import ./records { LabResult, Verdict }
import ./site { day, plan, pour_on, signed, site_with, today }
import ./strength { Reading }

// Links go from earlier names in this list to later ones, which isn't their alphabetical order.
const names: List<Name> = ["P9", "P2", "W7", "P10", "P1", "W3", "W20", "P5", "W1", "W4"]

fn is_below(site: Project, base: Name, top: Name) -> Bool {
  site.carried_by(base).any(above => above == top or is_below(site, above, top))
}

fn model_strength_reached(site: Project, name: Name) -> Reading? {
  own = site.results.keys().filter(sample => site.sampled_from[sample] == name)
  days = own.filter(sample => not site.voided.has(sample)).map(each => site.results[each].tested)
  latest = try days.max()
  var strengths = List<Reading>()
  for sample in own {
    if site.voided.has(sample) and site.pours[name].final_samples.has(sample) { continue }
    if site.results[sample].tested >= latest { strengths.push(site.results[sample].strength) }
  }

  strengths.min()
}

fn is_to_do(site: Project, name: Name) -> Bool {
  site.work.get(name)?.is_done == false
    and not site.pours.has(name)
    and not site.cancelled.has(name)
}

// Why work that isn't held may wait, in the order that `ready` gives its reasons.
type ReasonKind = not_done | under_need | not_accepted | likely_short | overdue

fn model_reason(site: Project, now: Int, work: Name, kind: ReasonKind, name: Name) -> Text? {
  is_direct = site.carried_by(name).has(work)
  need = site.needs.get(Link { support: name, above: work })
  match kind {
    :not_done => if is_direct and is_to_do(site, name) { return "{name} isn't done" }
    :under_need => if is_direct
        and not is_to_do(site, name)
        and need is some(figure)
        and figure > 0 {
      shown = model_strength_reached(site, name)
        else return "{name} has shown nothing, and needs {figure}"
      if shown < figure { return "{name} has shown {shown}, and needs {figure}" }
    }
    :not_accepted => if is_direct and site.pours.has(name) and need is none {
      status = acceptance.statuses(site)[name]
      if status != :accepted and status != :released { return "{name} isn't accepted" }
    }
    :likely_short => if is_below(site, name, work) and forecast.warnings(site).has(name) {
      return "{name} is likely to fall short"
    }
    :overdue => if is_below(site, name, work) and site.pours.get(name) is some(pour) {
      if pour.date < day(now - 30) and pour.final_samples.any(sample => site.is_awaited(sample)) {
        return "{name} is overdue for its 28-day results"
      }
    }
  }

  none
}

fn model_entry(site: Project, now: Int, work: Name) -> Text {
  failed = names.sorted().filter(name => site.is_flagged(name) and is_below(site, name, work))
  var reasons = failed.map(name => "{name} has failed")
  for kind in ReasonKind.all {
    if not failed.is_empty() { break }
    reasons.append(names.sorted().filter_map(name => model_reason(site, now, work, kind, name)))
  }

  state: Str = if not failed.is_empty() {
    "HELD"
  } else if reasons.is_empty() {
    "READY"
  } else {
    "WAIT"
  }

  "{work} (planned for {site.work[work].planned}): {state}\n"
    + reasons.map(reason => "  {reason}\n").join("")
}

fn model_ready(site: Project, now: Int) -> Text {
  var text = ""
  for planned in 0..=now + 7 {
    for name, work in site.work {
      if work.planned == day(planned) and is_to_do(site, name) {
        text += model_entry(site, now, name)
      }
    }
  }

  if text.is_empty() { "Upcoming work: none\n" } else { text }
}

// Each sample may have a result, or be void, or both. Few of the 28-day ones fail their pours.
fn add_random_pour(edit site: Project, edit rng: random.Rng, name: Name) {
  extra_samples: List<Name> = [Name("{name}X"), Name("{name}Y")]
  pour = Pour { ..pour_on(name.text(), rng.below(3)), extra_samples }
  site.add_pour(name, pour, today)
  is_old = rng.below(2) == 0
  for sample in pour.all_samples() {
    is_final = pour.final_samples.has(sample)
    if rng.below(if is_final { 20 } else { 4 }) == 0 { site.void(sample, signed) }
    if (is_final and not is_old) or rng.below(if is_final { 10 } else { 3 }) == 0 { continue }
    days = if is_final { 28 } else { [3, 7, 7, 28, 35][rng.below(5)] }
    levels: [Reading] = if is_final {
      [26, 30, 32, 32, 35, 35, 40, 40]
    } else {
      [0, 19.99, 20, 25, 32]
    }

    tested = pour.date.plus_days(days) else panic("the day is in the calendar")
    site.add_result(sample, LabResult { tested, strength: levels[rng.below(levels.size)] }, today)
  }
}

fn random_site(edit rng: random.Rng) -> Project {
  var site = site_with(0)
  for at, name in names {
    plan(edit site, name, 36 + rng.below(4), is_done: rng.below(5) == 0)
    if name.text().starts_with("P") and rng.below(5) > 0 {
      add_random_pour(edit site, edit rng, name)
    }

    for below in names[..at] {
      needs: [Reading?] = [none, none, none, 0, 20, 32]
      if rng.below(4) == 0 { site.add_support(below, name, needs[rng.below(needs.size)]) }
    }
  }

  failures.record(edit site, Project.new())
  for name in structure.flagged_pours(site) {
    if rng.below(4) > 0 { site.decide(name, Verdict.all[rng.below(3)], signed) }
  }

  site
}

test "ready matches the model on any site" (seed: u64) {
  var rng = random.new(seed)
  for _ in 0..10 {
    site = random_site(edit rng)
    for now in 28..=33 {
      expect listings.ready(site, day(now), 7) == model_ready(site, now)
    }
  }
}

// Each link, with its need.
fn links_of(site: Project) -> Map<Link, Reading?> {
  var links = Map<Link, Reading?>()
  for support, carried in site.carries {
    for above in carried {
      link = Link { support, above }
      links[link] = site.needs.get(link)
    }
  }

  links
}

fn is_below_without(site: Project, work: Name, base: Name, top: Name) -> Bool {
  site.carried_by(base).any(above => {
    above != work and (above == top or is_below_without(site, work, above, top))
  })
}

fn may_cancel(site: Project, work: Name) -> Bool {
  is_to_do(site, work) and names.filter(name => site.is_flagged(name)).all(pour => {
    names.all(top => {
      top == work or is_below(site, pour, top) == is_below_without(site, work, pour, top)
    })
  })
}

test "cancelling matches the model on any site" (seed: u64) {
  var rng = random.new(seed)
  for _ in 0..10 {
    var site = random_site(edit rng)
    for _ in 0..6 {
      work = names[rng.below(names.size)]
      was = copy site
      if not may_cancel(site, work) {
        expect site.cancel(work, signed) fails Refusal { .. }
        expect site == was
        continue
      }

      expect site.cancel(work, signed)
        == names.sorted().filter(name => was.carried_by(work).has(name))
      var links = links_of(was)
      links.retain((link, _) => link.support != work and link.above != work)
      expect links_of(site) == links and site.needs.all((link, _) => links.has(link))

      listing = listings.ready(site, day(33), 7)
      expect listing == model_ready(site, 33) and not listing.contains("{work} ")
    }
  }
}

test "a strong forecast doesn't meet a need" {
  var site = site_with(1)
  plan(edit site, "DECK", 9)
  site.add_support("P1", "DECK", need: 30)
  site.add_result("P1A", LabResult { tested: day(8), strength: 29.99 }, today)
  expect listings.ready(site, day(9), 0)
    == "DECK (planned for 2027-01-10): WAIT\n  P1 has shown 29.99, and needs 30.00\n"
}
