import random
import ./records { Mix }
import ./site { c30, crush, day, plan, signed, site_with, today }

// The rows of one of the report's tables, with one space between words.
pub fn section_rows(report: Str, title: Str) -> List<Text> {
  (_, some(rest)) = report.cut_text("\n{title}") else panic("the report has that section")
  lines = rest.cut_text("\n\n").0.lines()
  lines[min(2, lines.size)..].map(line => line.words().list().join(" "))
}

test "up to three of the failed pours below something are named" {
  (count, named) = each((1, "P1"), (2, "P1, P2"), (3, "P1, P2, P3"), (4, "P1, P2, P3 and more"))
  var site = site_with(count)
  plan(edit site, "WALL", 50, is_done: true)
  plan(edit site, "ROOF", 51)
  site.add_support("WALL", "ROOF")
  for number in 1..=count {
    crush(edit site, Name("P{number}C"), 20)
    site.add_support(Name("P{number}"), "WALL")
  }

  report = daily(site, today, 0)
  expect section_rows(report, "Already built") == ["WALL {named} done"]
  expect section_rows(report, "Upcoming work") == ["2027-02-21 ROOF HELD failed {named}"]
}

const pour_count = 8
const name_count = 14

fn name_at(at: Int) -> Name {
  Name(if at < pour_count { "P{at + 1}" } else { "W{at}" })
}

fn rests_on(links: [(Int, Int)], top: Int, base: Int) -> Bool {
  links.any(((below, above)) => above == top and (below == base or rests_on(links, below, base)))
}

fn named_below(links: [(Int, Int)], top: Int, bases: [Int]) -> Text {
  below = bases.filter(base => rests_on(links, top, base)).map(base => "P{base + 1}")
  below.first_items(3).join(", ") + if below.size > 3 { " and more" } else { "" }
}

test "the report lists what rests on failed and weak pours, as a plain search does" (seed: u64) {
  var rng = random.new(seed), site = site_with(pour_count)
  site.add_mix("C30", Mix { ..c30, min_average: 0 }, may_amend: true)

  var failed = List<Int>(), weak = List<Int>()
  for at in 0..pour_count {
    match rng.below(5) {
      0 | 1 => {
        crush(edit site, Name("P{at + 1}C"), 20)
        failed.push(at)
      }
      2 | 3 => {
        crush(edit site, Name("P{at + 1}A"), 10)
        weak.push(at)
      }
      else => {
        crush(edit site, Name("P{at + 1}C"), 20)
        site.decide(name_at(at), :repaired, signed)
      }
    }
  }

  // Each piece of work is planned for the day before the last, and the first two are done.
  for at in pour_count..name_count { plan(edit site, name_at(at), 99 - at, at < pour_count + 2) }

  var links = List<(Int, Int)>()
  for above in 1..name_count {
    for _ in 0..rng.below(4) { links.push((rng.below(above), above)) }
  }

  rng.shuffle(edit links)
  for (below, above) in links { site.add_support(name_at(below), name_at(above)) }

  var built = List<Text>(), upcoming = List<Text>()
  for at in reverse 0..name_count {
    (on_failed, on_weak) = (named_below(links, at, failed), named_below(links, at, weak))
    if at < pour_count + 2 {
      what: Text = if at < pour_count { "C30, poured {day(at + 1)}" } else { "done" }
      if on_failed != "" { built.push("{name_at(at)} {on_failed} {what}") }
      continue
    }

    work = "{day(99 - at)} {name_at(at)}"
    if on_failed != "" and on_weak != "" {
      upcoming.push("{work} HELD failed {on_failed}; likely short {on_weak}")
    } else if on_failed != "" {
      upcoming.push("{work} HELD failed {on_failed}")
    } else if on_weak != "" {
      upcoming.push("{work} at risk likely short {on_weak}")
    }
  }

  report = daily(site, today, 0)
  expect section_rows(report, "Already built").sorted() == built.sorted()
  expect section_rows(report, "Upcoming work") == upcoming
}
