// Builds projects for the tests.
import time
import ./failures
import ./name { Name }
import ./project { Project }
import ./records { LabResult, Mix, Pour, Signature, Work }
import ./strength { Reading }

pub fn day(number: Int) -> time.Date {
  time.Date.of(2027, 1, 1)?.plus_days(number) else panic("the day is in the calendar")
}

pub const today: time.Date = day(365)
pub const c30: Mix = Mix { min_result: 26.5, min_average: 30, average_of: 3, starting_gain: 1.4 }
pub const signed: Signature = Signature { by: "Ada", reason: "cores", date: today }

// A pour of C30 whose 7-day samples end in A and B, and whose 28-day samples end in C and D.
pub fn pour_on(name: Str, poured: Int) -> Pour {
  Pour {
    mix: "C30",
    date: day(poured),
    time: none,
    location: "",
    early_samples: [Name("{name}A"), Name("{name}B")],
    final_samples: [Name("{name}C"), Name("{name}D")],
  }
}

// A project with pours P1, P2 and so on, which were poured on days 1, 2 and so on.
pub fn site_with(pours: Int) -> Project {
  var site = Project.new()
  site.add_mix("C30", c30)
  for number in 1..=pours {
    site.add_pour(Name("P{number}"), pour_on("P{number}", number), today)
  }

  site
}

pub fn plan(edit site: Project, work: Name, planned: Int, is_done: Bool = false) {
  site.set_work(work, Work { planned: day(planned), description: "", is_done })
}

// Makes a change and then applies the limits, as a command does.
pub fn judge_change<E>(edit site: Project, apply: fn(edit Project) fails E) {
  was = copy site
  apply(edit site)
  failures.record(edit site, was)
}

// Records a result from the day that the sample was due, or `days_late` after it.
pub fn crush(edit site: Project, sample: Name, strength: Reading, days_late: Int = 0) {
  pour = site.pours[site.sampled_from[sample]]
  due = pour.test_date(if pour.early_samples.has(sample) { :early } else { :final })
  tested = due.plus_days(days_late) else panic("the day is in the calendar")
  judge_change(
    edit site,
    (edit draft) => draft.add_result(sample, LabResult { tested, strength }, today),
  )
}

// Gives both 28-day samples of each pour the same result.
pub fn finish(edit site: Project, strengths: [(Str, Reading)]) {
  for (pour, strength) in strengths {
    crush(edit site, Name("{pour}C"), strength)
    crush(edit site, Name("{pour}D"), strength)
  }
}
