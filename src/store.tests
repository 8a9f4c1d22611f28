import ./name { Name }
import ./project { Refusal }
import ./records { LabResult, Permit, Pour, Reason, Verdict, Withdrawal }
import ./site { crush, day, finish, judge_change, plan, pour_on, signed, site_with, today }

// A project file with a name in every kind of record.
pub fn saved_site() -> Text {
  var site = site_with(3)
  finish(edit site, [("P1", 26), ("P2", 28), ("P3", 28)])
  crush(edit site, "P1A", 20)
  for sample in ["P2A", "P2C"] {
    judge_change(edit site, (edit draft) => draft.void(Name(sample), signed))
  }

  plan(edit site, "DECK", 50)
  site.add_support("P3", "DECK", need: 20)
  site.add_support("P3", "P1")
  covers = Set.of([Reason.under_need("P3", none, 20), :likely_short("P3")])
  site.add_permit("DECK", Permit { signer: :engineer("Ada", "props"), date: today, covers })
  site.withdraw_permit("DECK", Withdrawal { date: today, cause: :failed("P3") })
  plan(edit site, "SHED", 50)
  _ = site.cancel("SHED", signed)
  expect decode(encode(site)) == site
  encode(site).utf8_lossy()
}

pub fn is_refused(saved: Str) -> Bool {
  _ = decode(saved) catch :damaged(_) { return true }
  false
}

type Few = Int where 0 <= it < 4

type Step =
  | pour(name: Few, poured: Few, early: Few, final: Few, other_final: Few)
  | result(sample: Few, is_low: Bool)
  | void(sample: Few)
  | decide(pour: Few, Verdict)

fn sample(number: Int) -> Name { Name("S{number}") }

// Pours draw their samples from a small pool and may be amended, so many steps are refused.
fn take_step(edit site: Project, step: Step) {
  match step {
    :pour(name, poured, early, final, other_final) => {
      early_samples: List<Name> = [sample(early)]
      final_samples = Set.of([sample(final), sample(other_final)]).keys()
      pour = Pour { ..pour_on("", poured), early_samples, final_samples }
      site.add_pour(Name("P{name % 2}"), pour, today, may_amend: true)
    }
    :result(number, is_low) => {
      lab = LabResult { tested: day(29), strength: if is_low { 20 } else { 40 } }
      site.add_result(sample(number), lab, today)
    }
    :void(number) => site.void(sample(number), signed)
    :decide(name, verdict) => site.decide(Name("P{name % 2}"), verdict, signed)
  }
}

test "whatever is saved can be read back" (steps: List<Step>) {
  var site = site_with(0)
  for step in steps {
    judge_change(edit site, (edit draft) => take_step(edit draft, step)) catch Refusal(_) {
      continue
    }

    expect decode(encode(site)) == site
  }
}
