import ./site { c30, crush, day, pour_on, site_with, today }

test "a sample yields one result, which may be sent again" {
  var site = site_with(1)
  crush(edit site, "P1C", 25)
  crush(edit site, "P1C", 25)
  expect crush(edit site, "P1C", 35) fails Refusal { .. }
  expect crush(edit site, "P1C", 25, days_late: 1) fails Refusal { .. }
  expect site.results["P1C"] == LabResult { tested: day(29), strength: 25 }
}

test "a result has to be from after the pour, and not from the future" {
  var site = site_with(1)
  expect site.add_result("P1C", LabResult { tested: day(1), strength: 30 }, today) fails Refusal {
    ..,
  }

  expect site.add_result(
    "P1C",
    LabResult { tested: day(29), strength: 30 },
    day(28),
  ) fails Refusal { .. }
  site.add_result("P1C", LabResult { tested: day(29), strength: 30 }, day(29))
}

test "a pour can be amended until its first 28-day result, but keeps what was tested" {
  var site = site_with(1)
  crush(edit site, "P1A", 20)
  pour = pour_on("P1", 1)
  for wrong in [
    Pour { ..pour, early_samples: ["P1B"] },
    Pour { ..pour, early_samples: [], final_samples: ["P1A"] },
    Pour { ..pour, date: day(8) },
  ] {
    expect site.add_pour("P1", wrong, today, may_amend: true) fails Refusal { .. }
  }

  site.add_pour("P1", Pour { ..pour, final_samples: ["P1E"] }, today, may_amend: true)
  expect Set.of(site.sampled_from.keys()) == Set.of([Name("P1A"), "P1B", "P1E"])
  crush(edit site, "P1E", 30)
  expect site.add_pour("P1", pour, today, may_amend: true) fails Refusal { .. }
}

test "a pour with a 28-day result can't be moved to another day or mix" {
  var site = site_with(1)
  site.add_mix("C20", Mix { ..c30, min_result: 16.5 })
  crush(edit site, "P1C", 30)
  moved = each(pour_on("P1", 2), Pour { ..pour_on("P1", 1), mix: "C20" })
  expect site.add_pour("P1", moved, today, may_amend: true) fails Refusal {
    reason: "pour P1 has a 28-day result, so it can't be amended",
  }
}

test "a mix's limits can be amended until its first 28-day result" {
  var site = site_with(1)
  crush(edit site, "P1A", 20)
  site.add_mix("C30", Mix { ..c30, min_result: 27 }, may_amend: true)
  crush(edit site, "P1C", 30)
  expect site.add_mix("C30", c30, may_amend: true) fails Refusal { .. }
  expect site.mixes["C30"].min_result == 27
}

test "a mix's limits are fixed by a result from any one of its pours, and not from another mix" {
  var site = site_with(3)
  site.add_mix("C40", c30)
  crush(edit site, "P2C", 30)
  eased = Mix { ..c30, min_average: 20 }
  expect site.add_mix("C30", eased, may_amend: true) fails Refusal { .. }
  site.add_mix("C40", eased, may_amend: true)
  expect site.mixes["C40"] == eased
}
