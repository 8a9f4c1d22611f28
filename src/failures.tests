import time
import ./records { Average }
import ./site { crush, finish, pour_on, site_with, today }

fn failed(site: Project) -> List<Name> { site.pours.keys().filter(name => site.is_flagged(name)) }

test "a result on the limit passes, and one just under it fails at once" {
  var site = site_with(2)
  crush(edit site, "P1C", 26.5)
  crush(edit site, "P2C", 26.49)
  expect failed(site) == ["P2"]
  expect site.events("P2") == [:failed(:low_result("P2C", 26.49))]
}

test "a strong sample doesn't make up for a weak one, and a 7-day result fails nothing" {
  var site = site_with(2)
  crush(edit site, "P1C", 26)
  crush(edit site, "P1D", 50)
  crush(edit site, "P2A", 1)
  expect failed(site) == ["P1"]
}

test "an average on the limit passes, and one just under it fails all of its pours" {
  var site = site_with(4)
  finish(edit site, [("P1", 32), ("P2", 29), ("P3", 29)])
  expect failed(site).is_empty()
  finish(edit site, [("P4", 31.99)])
  expect failed(site) == ["P2", "P3", "P4"]
  expect site.events("P2")
    == [:failed(:low_average(Average { first: "P2", last: "P4", strength: 29.99 }))]
}

test "no average is taken across a pour that awaits a result" {
  var site = site_with(4)
  finish(edit site, [("P4", 28), ("P1", 28), ("P3", 28)])
  expect failed(site).is_empty()
  finish(edit site, [("P2", 40)])
  expect failed(site).is_empty()
}

test "pours are in order of date, then time, then loading" {
  var site = site_with(0)
  for (name, poured, at) in [
    ("E", 2, "09:00"),
    ("C", 1, "14:00"),
    ("D", 2, ""),
    ("B", 1, "08:00"),
    ("A", 2, "09:00"),
  ] {
    site.add_pour(
      Name(name),
      Pour { ..pour_on(name, poured), time: time.TimeOfDay.parse(at) },
      today,
    )
  }

  expect averages.in_pouring_order(site, "C30") == ["B", "C", "D", "E", "A"]
}

test "a pour with no time is before one at midnight, whichever was loaded first" {
  var site = site_with(0)
  for (name, at) in [("B", "00:00"), ("A", ""), ("C", "00:00")] {
    site.add_pour(Name(name), Pour { ..pour_on(name, 1), time: time.TimeOfDay.parse(at) }, today)
  }

  expect averages.in_pouring_order(site, "C30") == ["A", "B", "C"]
}

test "a pour that's loaded late doesn't undo a failure" {
  var site = site_with(3)
  finish(edit site, [("P1", 28), ("P2", 28), ("P3", 28)])
  site.add_pour("LATE", pour_on("LATE", 2), today)
  finish(edit site, [("LATE", 50)])
  expect failed(site) == ["P1", "P2", "P3"]
}

test "a result counts only if it's from within two days of the 28th" {
  var site = site_with(1)
  days_late = each(-3..=3)
  for sample in site.pours["P1"].final_samples.sorted() { crush(edit site, sample, 40, days_late) }
  expect site.events("P1") == if days_late.abs() <= 2 { [] } else { [:failed(:no_usable_result)] }
}

test "a pour with no usable result doesn't hold up the averages" {
  var site = site_with(4)
  crush(edit site, "P2C", 50, days_late: 30)
  crush(edit site, "P2D", 50, days_late: 30)
  finish(edit site, [("P1", 28), ("P3", 28), ("P4", 28)])
  expect failed(site) == ["P1", "P2", "P3", "P4"]
}
