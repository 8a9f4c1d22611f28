import random
import ./site { crush, finish, plan, pour_on, signed, site_with, today }

// P1 and P2 carry P3, which carries the planned DECK, which carries the planned ROOF.
fn tower() -> Project {
  var site = site_with(4)
  for name in ["DECK", "ROOF"] { plan(edit site, Name(name), 50) }
  for (support, above) in [("P1", "P3"), ("P2", "P3"), ("P3", "DECK"), ("DECK", "ROOF")] {
    site.add_support(Name(support), Name(above))
  }

  site
}

test "all that a failed pour supports is held until every failure below it is decided" {
  var site = tower()
  finish(edit site, [("P1", 26), ("P2", 26), ("P3", 50)])
  expect held(site).keys() == ["P3", "DECK", "ROOF"]
  site.decide("P3", :accepted, signed)
  site.decide("P1", :accepted, signed)
  expect held(site).keys() == ["P3", "DECK", "ROOF"]
  site.decide("P2", :repaired, signed)
  expect held(site).is_empty()
}

test "what's linked after a failure is held too" {
  var site = tower()
  crush(edit site, "P1C", 20)
  site.add_support("P3", "P4")
  expect held(site).has("P4")
}

test "planned work keeps its links when it's poured" {
  var site = tower()
  site.add_pour("DECK", pour_on("DECK", 50), today)
  crush(edit site, "DECKC", 20)
  expect not site.is_upcoming("DECK") and held(site).keys() == ["ROOF"]
}

test "the bases below a name are cut off at the limit" {
  bases: List<Name> = ["P1", "P2", "P3"]
  expect first_bases_below(tower(), bases, 3)["ROOF"] == bases
  expect first_bases_below(tower(), bases, 2)["ROOF"] == bases[..2]
  expect first_bases_below(tower(), bases, 3)["P3"] == bases[..2]
}

test "every way of looking down finds the same bases" (seed: u64) {
  var rng = random.new(seed), site = site_with(9)
  names = site.pours.keys()
  for above in 1..names.size {
    for _ in 0..rng.below(3) { site.add_support(names[rng.below(above)], names[above]) }
  }

  bases = names.filter(_ => rng.below(2) == 0)
  limit = 1 + rng.below(3)
  (supports, first) = (direct_supports(site), first_bases_below(site, bases, limit))
  for top in names {
    expected = bases.filter(base => resting_on(site, [base]).has(top))
    expect bases.filter(base => all_below(supports, top).has(base)) == expected
    expect SupportGraph(site).bases_below(top, bases) == expected
    expect (first.get(top) else []) == expected.first_items(limit)
  }
}
