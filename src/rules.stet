// The rules of SPEC.md and NOTES.md, as the claims use them. Nothing here runs. Keep it from
// calling the code that it judges, or one slip would change both.
import ./name { Name }
import ./project { Project }
import ./records { Pour }
import ./strength { Strength }

// Each 28-day sample has a result, or was voided.
pub spec fn is_complete(project: Project, pour: Pour) -> Bool {
  every sample in pour.final_samples { project.results.has(sample) or project.voided.has(sample) }
}

// A 28-day sample's result counts if it's from day 26 to 30, and the sample wasn't voided.
pub spec fn counts(project: Project, pour: Pour, sample: Name) -> Bool {
  project.results.get(sample) is some(lab)
    and 26 <= lab.tested.day_number() - pour.date.day_number() <= 30
    and not project.voided.has(sample)
}

pub spec fn has_counted_result(project: Project, pour: Pour) -> Bool {
  any sample in pour.final_samples { counts(project, pour, sample) }
}

pub spec fn counted_result(project: Project, pour: Pour, sample: Name) -> Strength? {
  if counts(project, pour, sample) { project.results.get(sample)?.strength } else { none }
}

// The mean of the 28-day results that count, in hundredths and rounded down.
pub spec fn strength_of(project: Project, pour: Pour) -> Int {
  counted = pour.final_samples.filter_map(sample => counted_result(project, pour, sample))
  if counted.size == 0 { 0 } else { counted.sum(each => each.units) / counted.size }
}

// By date, and then by time. A pour with no time is before any of its day that has one.
spec fn is_earlier(first: Pour, second: Pour) -> Bool {
  if first.date != second.date { return first.date.day_number() < second.date.day_number() }
  later = second.time else return false
  earlier = first.time else return true
  earlier.ms_since_midnight() < later.ms_since_midnight()
}

// Of two pours with the same date and time, the one that was loaded first comes first.
spec fn comes_before(pours: Map<Name, Pour>, first: Name, second: Name) -> Bool {
  pours.get(first) is some(a)
    and pours.get(second) is some(b)
    and (is_earlier(a, b) or (not is_earlier(b, a) and appears_before(pours.keys(), first, second)))
}

pub spec fn is_pouring_order(pours: Map<Name, Pour>, mix: Name, order: [Name]) -> Bool {
  (every name, pour in pours { order.has(name) == (pour.mix == mix) })
    and (every name in order { pours.has(name) })
    and every later in 0..order.size {
      every at in 0..later { comes_before(pours, order[at], order[later]) }
    }
}
