import ./project { Refusal }
import ./site { crush, finish, signed, site_with }
import ./strength { Strength }

test "a pour is accepted only when all of its 28-day results are in" {
  var site = site_with(1)
  crush(edit site, "P1A", 90)
  crush(edit site, "P1B", 90)
  expect statuses(site)["P1"] == :testing
  crush(edit site, "P1C", 90)
  expect statuses(site)["P1"] == :testing
  crush(edit site, "P1D", 26.5)
  expect statuses(site)["P1"] == :accepted
}

test "a pour waits for the results of the pours in its average" {
  var site = site_with(5)
  finish(edit site, [("P1", 35), ("P3", 35), ("P4", 35), ("P5", 35)])
  expect statuses(site).values()
    == [:accepted, :testing, :awaiting_average, :awaiting_average, :accepted]
  finish(edit site, [("P2", 27)])
  expect statuses(site).values().all(each => each == :accepted)
}

test "a weak first pour waits for the first full average" {
  var site = site_with(3)
  finish(edit site, [("P1", 28), ("P2", 33)])
  expect statuses(site).values() == [:awaiting_average, :accepted, :testing]
  third: Int = each(28, 29)
  finish(edit site, [("P3", Strength(third))])
  expect statuses(site).values().all(each => each == if third == 29 { :accepted } else { :failed })
}

test "a decision covers the failures so far, and a new one flags the pour again" {
  var site = site_with(2)
  crush(edit site, "P1C", 20)
  site.decide("P1", each(:accepted, :repaired), signed)
  crush(edit site, "P2A", 25)
  expect statuses(site)["P1"] == :released and not site.is_flagged("P1")
  crush(edit site, "P1D", 20)
  expect statuses(site)["P1"] == :failed and site.is_flagged("P1")
  expect site.undecided("P1") == [:failed(:low_result("P1D", 20))]
}

test "a pour can be rejected before its results, but not accepted" {
  var site = site_with(1)
  expect site.decide("P1", each(:accepted, :repaired), signed) fails Refusal { .. }
  site.decide("P1", :rejected, signed)
  finish(edit site, [("P1", 40)])
  expect statuses(site)["P1"] == :rejected and site.is_flagged("P1")
  site.decide("P1", :repaired, signed)
  expect statuses(site)["P1"] == :released
}

test "a lost sample isn't waited for, but a pour needs one result" {
  var site = site_with(2)
  for sample in ["P1C", "P2C", "P2D"] { site.void(Name(sample), signed) }
  crush(edit site, "P1D", 35)
  expect statuses(site).values() == [:accepted, :failed]
}

test "voiding a low result doesn't hide it, whichever comes first" {
  var site = site_with(1)
  is_voided_first = each(true, false)
  if is_voided_first { site.void("P1C", signed) }
  crush(edit site, "P1C", 20)
  if not is_voided_first { site.void("P1C", signed) }
  crush(edit site, "P1D", 40)
  expect statuses(site)["P1"] == :failed and site.strength(site.pours["P1"], :final) == 40
}
