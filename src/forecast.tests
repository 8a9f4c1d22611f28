import ./site { crush, finish, signed, site_with }

test "a weak 7-day result warns, until a 28-day result takes its place" {
  var site = site_with(3)
  finish(edit site, [("P1", 40), ("P2", 40)])
  crush(edit site, "P3A", 18.92)
  expect warnings(site).keys() == ["P3"]
  expect warnings(site)["P3"] == Warning {
    low_forecast: Forecast { early: 18.92, is_on_time: true, gain: 1.4, strength: 26.48 },
  }

  expect not site.is_flagged("P3")
  crush(edit site, "P3C", 27)
  expect warnings(site).is_empty()
}

test "a forecast on the limit doesn't warn" {
  var site = site_with(3)
  finish(edit site, [("P1", 40), ("P2", 40)])
  crush(edit site, "P3A", 18.93)
  expect warnings(site).is_empty()
}

test "the forecast follows what the mix has done so far" {
  var site = site_with(4)
  for pour in ["P1", "P2", "P3"] {
    crush(edit site, Name("{pour}A"), 35)
    finish(edit site, [(pour, 38.5)])
  }

  crush(edit site, "P4A", 24)
  expect warnings(site)["P4"].low_forecast
    == Forecast { early: 24, is_on_time: true, gain: 1.1, strength: 26.4 }
}

test "an average that looks low warns of all its pours, even across a gap" {
  var site = site_with(4)
  finish(edit site, [("P1", 31)])
  crush(edit site, "P3A", 20)
  crush(edit site, "P4A", 21)
  expect warnings(site).keys() == ["P1", "P3", "P4"]
  expect warnings(site)["P1"].low_average == Average { first: "P1", last: "P4", strength: 29.46 }
}

test "the first pour of a mix is held to the limit on averages" {
  var site = site_with(1)
  crush(edit site, "P1A", 20)
  expect warnings(site)["P1"].describe(site.mixes["C30"])
    == ["expected average 28.00 of P1 alone, under 30.00"]
}

test "a 7-day sample that was crushed late still warns, unless it's void" {
  var site = site_with(1)
  crush(edit site, "P1A", 10, days_late: 4)
  expect warnings(site).has("P1")
  site.void("P1A", signed)
  expect warnings(site).is_empty()
}

test "a released pour is warned of only if results still to come may fail it again" {
  var site = site_with(4)
  finish(edit site, [("P1", 28), ("P2", 28), ("P3", 28)])
  expect warnings(site).is_empty()
  for pour in ["P1", "P2", "P3"] { site.decide(Name(pour), :accepted, signed) }
  expect warnings(site).is_empty()
  crush(edit site, "P4A", 20)
  expect Set.of(warnings(site).keys()) == Set.of([Name("P2"), "P3", "P4"])
}

test "a released pour's warning doesn't go away when the bad news is confirmed" {
  var site = site_with(2)
  finish(edit site, [("P1", 26)])
  site.decide("P1", :accepted, signed)
  expect warnings(site).is_empty()
  crush(edit site, "P2A", 20)
  expect warnings(site).keys() == ["P1", "P2"]
  finish(edit site, [("P2", 28)])
  expect warnings(site).keys() == ["P1", "P2"]
  site.decide("P2", :accepted, signed)
  expect warnings(site).is_empty()
}

test "a pour that was released for its own result is warned of a low average across a gap" {
  var site = site_with(4)
  finish(edit site, [("P1", 26)])
  site.decide("P1", :accepted, signed)
  finish(edit site, [("P3", 28), ("P4", 28)])
  expect warnings(site).keys() == ["P1", "P3", "P4"]
}

test "a forecast has no gain just when it's made from a sample that was crushed after day 8" {
  var site = site_with(1)
  days = [each(1, 5, 6, 8, 9, 26), each(1, 5, 6, 8, 9, 26)]
  crush(edit site, "P1A", 20, days_late: days[0] - 7)
  crush(edit site, "P1B", 20, days_late: days[1] - 7)
  is_second_void = each(false, true)
  if is_second_void { site.void("P1B", signed) }

  trusted = days[..if is_second_void { 1 } else { 2 }]
  is_late = not trusted.any(day => 6 <= day <= 8) and trusted.any(day => day > 8)
  expect of_pour(site, site.pours["P1"], 1.4)?.strength == if is_late { 20 } else { 28 }
}
