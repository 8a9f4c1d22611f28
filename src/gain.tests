import ./records { Pour }
import ./site { c30, crush, finish, pour_on, signed, site_with, today }
import ./strength { Reading }

// Each pour gave 20 after a week, and one of these after four.
fn matured(finals: [Reading]) -> Project {
  var site = site_with(finals.size)
  for at, final in finals {
    crush(edit site, Name("P{at + 1}A"), 20)
    finish(edit site, [("P{at + 1}", final)])
  }

  site
}

test "the starting gain gives way to the median of the pours" {
  expect usual(matured([]), "C30") == UsualGain { gain: 1.4, pours: 0 }
  expect usual(matured([40]), "C30").gain == 1.4
  expect usual(matured([24]), "C30").gain == 1.2
  expect usual(matured([32, 34]), "C30").gain == 1.6
  expect usual(matured([32, 99, 34]), "C30") == UsualGain { gain: 1.7, pours: 3 }
  expect usual(matured([32, 99, 34, 33]), "C30").gain == 1.65
}

test "nothing is learned from results that are late, void, zero, incomplete or another mix's" {
  var site = site_with(4)
  site.add_mix("C40", c30)
  site.add_pour("P5", Pour { ..pour_on("P5", 5), mix: "C40" }, today)
  crush(edit site, "P1A", 30, days_late: 2)
  for sample in ["P2A", "P4A", "P4C", "P5A"] { crush(edit site, Name(sample), 30) }
  site.void("P2A", signed)
  crush(edit site, "P3A", 0)
  finish(edit site, [("P1", 33), ("P2", 33), ("P3", 33), ("P5", 33)])
  expect usual(site, "C30").pours == 0
  expect usual(site, "C40") == UsualGain { gain: 1.1, pours: 1 }
}

test "a gain says what it was learned from" {
  expect [0, 1, 2, 3].map(count => usual(matured(List.filled(count, Reading(32))), "C30").source())
    == [
      "the starting gain",
      "1 pour and the starting gain",
      "2 pours and the starting gain",
      "3 pours",
    ]
}
