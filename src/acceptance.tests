import ./site { crush, finish, site_with }
import ./strength { Strength }

test "a pour is accepted only when all of its 28-day results are in" {
  var site = site_with(1)
  crush(edit site, "P1A", 90)
  crush(edit site, "P1B", 90)
  expect statuses(site)["P1"] == :testing
  crush(edit site, "P1C", 90)
  expect statuses(site)["P1"] == :testing
  crush(edit site, "P1D", 26.5)
  expect statuses(site)["P1"] == :accepted
}

test "a pour waits for the results of the pours in its average" {
  var site = site_with(5)
  finish(edit site, [("P1", 35), ("P3", 35), ("P4", 35), ("P5", 35)])
  expect statuses(site).values()
    == [:accepted, :testing, :awaiting_average, :awaiting_average, :accepted]
  finish(edit site, [("P2", 27)])
  expect statuses(site).values().all(each => each == :accepted)
}

test "a weak first pour waits for the first full average" {
  var site = site_with(3)
  finish(edit site, [("P1", 28), ("P2", 33)])
  expect statuses(site).values() == [:awaiting_average, :accepted, :testing]
  third: Int = each(28, 29)
  finish(edit site, [("P3", Strength(third))])
  expect statuses(site).values().all(each => each == if third == 29 { :accepted } else { :failed })
}
