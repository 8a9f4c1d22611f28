// The rules of SPEC.md and NOTES.md, as the claims use them. Nothing here runs. Keep it from
// calling the code that it judges, or one slip would change both.
part proofs/rules

import ./fractions { Fraction }
import ./name { Name }
import ./project { Project }
import ./records { Average, Event, Failure, LabResult, Link, Mix, Pour }
import ./strength { Strength }

// Each 28-day sample has a result, or was voided.
pub spec fn is_complete(project: Project, pour: Pour) -> Bool {
  every sample in pour.final_samples { project.results.has(sample) or project.voided.has(sample) }
}

// A 28-day sample's result counts if it's from day 26 to 30, and the sample wasn't voided.
spec fn counts(project: Project, pour: Pour, sample: Name) -> Bool {
  project.results.get(sample) is some(lab)
    and 26 <= lab.tested.day_number() - pour.date.day_number() <= 30
    and not project.voided.has(sample)
}

pub spec fn has_counted_result(project: Project, pour: Pour) -> Bool {
  any sample in pour.final_samples { counts(project, pour, sample) }
}

pub spec fn counted_result(project: Project, pour: Pour, sample: Name) -> Strength? {
  if counts(project, pour, sample) { project.results.get(sample)?.strength } else { none }
}

// The exact mean of the 28-day results that count, in hundredths.
pub spec fn strength_of(project: Project, pour: Pour) -> Fraction {
  counted = pour.final_samples.filter_map(sample => counted_result(project, pour, sample))
  Fraction { total: counted.sum(each => each.units), count: max(counted.size, 1) }
}

// By date, and then by time. A pour with no time is before any of its day that has one.
spec fn is_earlier(first: Pour, second: Pour) -> Bool {
  if first.date != second.date { return first.date.day_number() < second.date.day_number() }
  later = second.time else return false
  earlier = first.time else return true
  earlier.ms_since_midnight() < later.ms_since_midnight()
}

// Of two pours with the same date and time, the one that was loaded first comes first.
spec fn comes_before(pours: Map<Name, Pour>, first: Name, second: Name) -> Bool {
  pours.get(first) is some(a)
    and pours.get(second) is some(b)
    and (is_earlier(a, b) or (not is_earlier(b, a) and appears_before(pours.keys(), first, second)))
}

// `order` has each of the mix's pours once, and no others, earliest first.
pub spec fn is_pouring_order(pours: Map<Name, Pour>, mix: Name, order: [Name]) -> Bool {
  (every name, pour in pours { order.has(name) == (pour.mix == mix) })
    and (every name in order { pours.has(name) })
    and every later in 0..order.size {
      every at in 0..later { comes_before(pours, order[at], order[later]) }
    }
}

// A pour is left out of the averages only once it's known that none of its results will count.
spec fn is_in_series(project: Project, name: Name) -> Bool {
  project.pours.get(name) is some(pour)
    and (not is_complete(project, pour) or has_counted_result(project, pour))
}

pub spec fn series_of(project: Project, order: [Name]) -> [Name] {
  order.filter(name => is_in_series(project, name))
}

// A pour's strength in hundredths, once all of its 28-day results are in.
pub spec fn final_strength(project: Project, name: Name) -> Fraction? {
  pour = project.pours.get(name) else return none
  if is_complete(project, pour) and has_counted_result(project, pour) {
    strength_of(project, pour)
  } else {
    none
  }
}

pub spec fn final_strengths(project: Project, run: [Name]) -> [Fraction] {
  run.filter_map(name => final_strength(project, name))
}

// The true average of some pours in hundredths, rounded down, once each has its final strength.
pub spec fn average_of(project: Project, run: [Name]) -> Int? {
  if run.size == 0 or any name in run { final_strength(project, name) is none } { return none }
  fractions.average(final_strengths(project, run))
}

pub spec fn is_average_of(project: Project, run: [Name], average: Average) -> Bool {
  average_of(project, run) == average.strength.units
    and run.first() == average.first
    and run.last() == average.last
}

// The pour is in a run of the mix's length that has this average, and that's under the limit.
pub spec fn is_in_low_run(
  project: Project,
  mix: Mix,
  series: [Name],
  name: Name,
  low: Average,
) -> Bool {
  low.strength < mix.min_average and any end in mix.average_of..series.size + 1 {
    run = series[end - mix.average_of..end]
    run.has(name) and is_average_of(project, run, low)
  }
}

// Whether the pour has this failure by its own results, whatever other pours gave.
pub spec fn is_own_failure(project: Project, pour: Pour, failure: Failure) -> Bool {
  project.mixes.get(pour.mix) is some(mix) and match failure {
    :low_result(sample, strength) => pour.final_samples.has(sample)
      and project.results.get(sample)?.strength == strength
      and strength < mix.min_result
    :voided_result(sample, strength) => pour.final_samples.has(sample)
      and project.results.get(sample)?.strength == strength
      and strength >= mix.min_result
      and project.voided.has(sample)
    :no_usable_result => is_complete(project, pour) and not has_counted_result(project, pour)
    :low_average(_) => false
  }
}

// Whether the lab's results, as they stand, give the pour this failure.
pub spec fn has_failure(project: Project, name: Name, failure: Failure) -> Bool {
  pour = project.pours.get(name) else return false
  :low_average(low) = failure else return is_own_failure(project, pour, failure)
  project.mixes.get(pour.mix) is some(mix) and any order: List<Name> {
    is_pouring_order(project.pours, pour.mix, order)
      and is_in_low_run(project, mix, series_of(project, order), name, low)
  }
}

// Earlier versions rounded each pour's strength down before they averaged it.
pub spec fn is_former_figure(project: Project, run: [Name], now: Average, was: Average) -> Bool {
  is_average_of(project, run, now)
    and (was.first, was.last) == (now.first, now.last)
    and was.strength.units == fractions.rounded_average(final_strengths(project, run))
}

// An earlier version would have given this mix's running average `now` as `was`.
pub spec fn was_given_as(project: Project, name: Name, now: Average, was: Average) -> Bool {
  opaque

  project.mixes.get(name) is some(mix) and any order: List<Name> {
    series = series_of(project, order)
    is_pouring_order(project.pours, name, order) and any end in mix.average_of..series.size + 1 {
      is_former_figure(project, series[end - mix.average_of..end], now, was)
    }
  }
}

// The events have this failure, as this version or an earlier one would record it.
pub spec fn is_listed(project: Project, events: [Event], failure: Failure) -> Bool {
  events.has(:failed(failure))
    or (failure is :low_average(now) and any event in events {
      event is :failed(:low_average(was)) and any mix: Name { was_given_as(project, mix, now, was) }
    })
}

// Each failure that the results give is in its pour's history.
pub spec fn are_limits_applied(project: Project) -> Bool {
  every name: Name, failure: Failure {
    if has_failure(project, name, failure) { is_listed(project, project.events(name), failure) }
  }
}

// A pour is flagged if it has a failure that it didn't have a moment ago, whatever its history.
pub spec fn flags_fresh_failures(was: Project, now: Project) -> Bool {
  every name: Name, failure: Failure {
    if has_failure(now, name, failure) and not has_failure(was, name, failure) {
      now.is_flagged(name)
    }
  }
}

// The two differ in nothing that the limits are applied to.
pub spec fn have_same_facts(a: Project, b: Project) -> Bool {
  identical(a.mixes, b.mixes)
    and identical(a.pours, b.pours)
    and identical(a.results, b.results)
    and identical(a.voided, b.voided)
}

pub spec fn passes(project: Project, mix: Mix, run: [Name]) -> Bool {
  average_of(project, run) is some(average) and average >= mix.min_average.units
}

// The average that ends with the pour at `at` meets the limit. For the first pours of a mix, the
// average of the pours so far will do, or else the first full one.
pub spec fn passes_at(project: Project, mix: Mix, series: [Name], at: Int) -> Bool {
  length = mix.average_of
  if not 0 <= at < series.size { return false }
  if at + 1 >= length { return passes(project, mix, series[at + 1 - length..at + 1]) }
  passes(project, mix, series[..at + 1])
    or (series.size >= length and passes(project, mix, series[..length]))
}

// The pour has a place in its mix's series, and passes there.
pub spec fn has_passing_average(project: Project, name: Name) -> Bool {
  pour = project.pours.get(name) else return false
  project.mixes.get(pour.mix) is some(mix) and any order: List<Name> {
    series = series_of(project, order)
    is_pouring_order(project.pours, pour.mix, order)
      and any at in 0..series.size { series[at] == name and passes_at(project, mix, series, at) }
  }
}

pub spec fn is_final_of(project: Project, name: Name, sample: Name) -> Bool {
  project.pours.get(name) is some(pour) and pour.final_samples.has(sample)
}

// The lab gave this result for one of the pour's samples, of any kind, that isn't void.
pub spec fn is_trusted(project: Project, name: Name, lab: LabResult) -> Bool {
  project.pours.get(name) is some(pour) and any sample: Name {
    (pour.early_samples.has(sample)
        or pour.final_samples.has(sample)
        or pour.extra_samples.has(sample))
      and project.results.get(sample) == lab
      and not project.voided.has(sample)
  }
}

// A need goes by the trusted results, and by the void 7-day and extra ones too.
pub spec fn is_weighed(project: Project, name: Name, lab: LabResult) -> Bool {
  is_trusted(project, name, lab)
    or (project.pours.get(name) is some(pour) and any sample: Name {
      (pour.early_samples.has(sample) or pour.extra_samples.has(sample))
        and project.results.get(sample) == lab
    })
}

// The pour has a trusted result, and none that's weighed from that day on is under `need`.
pub spec fn has_shown(project: Project, name: Name, need: Strength) -> Bool {
  any lab: LabResult {
    is_trusted(project, name, lab) and every other: LabResult {
      if is_weighed(project, name, other) and other.tested.day_number() >= lab.tested.day_number() {
        other.strength >= need
      }
    }
  }
}

// The link has a need, and the lab's results don't meet it.
pub spec fn is_under_need(project: Project, link: Link) -> Bool {
  project.needs.get(link) is some(need) and need > 0 and not has_shown(project, link.support, need)
}

pub spec fn keeps_permits(was: Project, now: Project) -> Bool {
  every work: Name {
    was.permit_events(work).is_prefix_of(now.permit_events(work))
  }
}

// Any permit that's in force was in force before.
pub spec fn revives_no_permit(was: Project, now: Project) -> Bool {
  every work: Name {
    now.last_permit(work) is none or now.last_permit(work) == was.last_permit(work)
  }
}

// No cancelled work is a pour, or has a link below or above it.
pub spec fn is_clear_of_cancelled(project: Project) -> Bool {
  every work, _ in project.cancelled {
    not project.pours.has(work) and every other: Name {
      not project.carried_by(work).has(other) and not project.carried_by(other).has(work)
    }
  }
}

pub spec fn keeps_cancelled(was: Project, now: Project) -> Bool {
  (every work, signature in was.cancelled { now.cancelled.get(work) == signature })
    and if is_clear_of_cancelled(was) { is_clear_of_cancelled(now) }
}

pub spec fn keeps_results(was: Project, now: Project) -> Bool {
  every sample, recorded in was.results { now.results.get(sample) == recorded }
}

pub spec fn keeps_voided(was: Project, now: Project) -> Bool {
  every sample, signature in was.voided { now.voided.get(sample) == signature }
}

pub spec fn keeps_history(was: Project, now: Project) -> Bool {
  every pour: Name { was.events(pour).is_prefix_of(now.events(pour)) }
}

// No pour is removed. Once one has a 28-day result, its details and its mix's limits are fixed.
pub spec fn keeps_judged(was: Project, now: Project) -> Bool {
  every name, pour in was.pours {
    now.pours.has(name)
      and if any sample in pour.final_samples { was.results.has(sample) } {
        now.pours.get(name) == pour
          and if was.mixes.get(pour.mix) is some(mix) { now.mixes.get(pour.mix) == mix }
      }
  }
}

pub spec fn keeps_records(was: Project, now: Project) -> Bool {
  keeps_results(was, now)
    and keeps_voided(was, now)
    and keeps_history(was, now)
    and keeps_judged(was, now)
    and keeps_permits(was, now)
    and keeps_cancelled(was, now)
}
