import ./site { crush, day, site_with, today }

test "a sample yields one result, which may be sent again" {
  var site = site_with(1)
  crush(edit site, "P1C", 25)
  crush(edit site, "P1C", 25)
  expect crush(edit site, "P1C", 35) fails Refusal { .. }
  expect crush(edit site, "P1C", 25, days_late: 1) fails Refusal { .. }
  expect site.results["P1C"] == LabResult { tested: day(29), strength: 25 }
}

test "a result has to be from after the pour, and not from the future" {
  var site = site_with(1)
  expect site.add_result("P1C", LabResult { tested: day(1), strength: 30 }, today) fails Refusal {
    ..,
  }

  expect site.add_result(
    "P1C",
    LabResult { tested: day(29), strength: 30 },
    day(28),
  ) fails Refusal { .. }
  site.add_result("P1C", LabResult { tested: day(29), strength: 30 }, day(29))
}
