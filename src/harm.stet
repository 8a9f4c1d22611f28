// The harm to rule out is weak concrete that nobody has to answer for. These claims say that no
// saved project has any. They go by the results themselves, so they'd fail if `rules.has_failure`
// left a case out.
part of failures

// The pour is flagged, or else an engineer has released it since it had this failure.
spec fn is_answered_for(project: Project, name: Name, failure: Failure) -> Bool {
  events = project.events(name)
  any at in 0..events.size {
    events[at] == :failed(failure)
      and (project.is_flagged(name)
        or any later in at + 1..events.size { events[later] is :decided(:accepted | :repaired, _) })
  }
}

// Any 28-day result that is under its limit.
pub proof fn no_weak_result_is_missed(project: Project, name: Name, sample: Name) {
  require rules.are_limits_applied(project)

  claim if project.pours.get(name) is some(pour)
      and pour.final_samples.has(sample)
      and project.mixes.get(pour.mix) is some(mix)
      and project.results.get(sample) is some(lab)
      and lab.strength < mix.min_result {
    is_answered_for(project, name, :low_result(sample, lab.strength))
  }
}

// Any 28-day result that someone has set aside, whatever it was.
pub proof fn no_voided_result_is_missed(project: Project, name: Name, sample: Name) {
  require rules.are_limits_applied(project)

  claim if project.pours.get(name) is some(pour)
      and pour.final_samples.has(sample)
      and project.mixes.has(pour.mix)
      and project.results.get(sample) is some(lab)
      and project.voided.has(sample) {
    is_answered_for(project, name, :voided_result(sample, lab.strength))
      or is_answered_for(project, name, :low_result(sample, lab.strength))
  }
}

// Whether the pours' exact strengths add up to less than the limit asks for. Any common denominator
// will do as `scale`, and nothing is rounded.
spec fn is_weak(project: Project, mix: Mix, run: [Name], scale: Int) -> Bool {
  fractions.scaled_sum(rules.final_strengths(project, run), scale)
    < mix.min_average.units * run.size * scale
}

// Any run of pours, one after another, whose true average is under the limit.
pub proof fn no_weak_run_is_missed(
  project: Project,
  mix_name: Name,
  mix: Mix,
  order: List<Name>,
  start: Size,
  run: [Name],
  scale: Int,
) {
  require rules.are_limits_applied(project), project.mixes.get(mix_name) == mix
  require rules.is_pouring_order(project.pours, mix_name, order), order.size <= Size.max_items()
  require start + mix.average_of <= order.size, run == order[start..start + mix.average_of]
  require every name in run { rules.final_strength(project, name) is not none }
  require fractions.is_common_denominator(rules.final_strengths(project, run), scale)
  require is_weak(project, mix, run, scale)

  claim every name in run {
    any low: Average { is_answered_for(project, name, :low_average(low)) }
  }

  // The run is in the series too, just after the pours of `before`.
  before = rules.series_of(project, order[..start])
  prove rules.series_of(project, run) == run
  series = rules.series_of(project, order)
  prove series[before.size..before.size + mix.average_of] == run
  strengths = rules.final_strengths(project, run)
  prove strengths.size == run.size
  prove every each in strengths { each.total >= 0 }
  fractions.is_under_when_truly_under(strengths, scale, mix.min_average.units)
  fractions.is_not_negative(strengths)
  average = fractions.average(strengths)
  low = Average { first: run[0], last: run[run.size - 1], strength: Strength.units(average) }

  // So it's a low run, which is a failure of each of its pours.
  prove every name in run { rules.is_in_low_run(project, mix, series, name, low) }
  prove every name in run { rules.has_failure(project, name, :low_average(low)) }
  prove every name in run {
    any found: Average { is_answered_for(project, name, :low_average(found)) }
  } by {
    listed_is_answered_for(project, name, low)
  }
}

// The other harm is sound concrete that's failed. No average fails unless it's truly too low.
pub proof fn no_sound_run_fails(project: Project, mix: Mix, run: [Name], low: Average, scale: Int) {
  require rules.is_average_of(project, run, low), low.strength < mix.min_average
  require fractions.is_common_denominator(rules.final_strengths(project, run), scale)
  claim is_weak(project, mix, run, scale)

  strengths = rules.final_strengths(project, run)
  fractions.is_under_when_truly_under(strengths, scale, mix.min_average.units)
}

proof fn listed_is_answered_for(project: Project, name: Name, low: Average) {
  require rules.is_listed(project, project.events(name), :low_average(low))
  claim any found: Average { is_answered_for(project, name, :low_average(found)) }
}
