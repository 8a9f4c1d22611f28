// Lemmas that tie a series of entries to the rules, which speak of pours and their results.
part of averages

pub proof fn same_strengths(project: Project, run: [Entry]) {
  require is_measured(project, run)
  claim strengths_of(run) == rules.final_strengths(project, pours_of(run))
}

pub proof fn same_average(project: Project, run: [Entry], found: Average) {
  require is_measured(project, run)
  claim is_average(run, found) == rules.is_average_of(project, pours_of(run), found)

  same_strengths(project, run)
}

proof fn same_low_runs(project: Project, mix: Mix, series: [Entry], pour: Name, low: Average) {
  require is_measured(project, series)
  claim is_short(series, mix.average_of, mix.min_average, pour, low)
    == rules.is_in_low_run(project, mix, pours_of(series), pour, low)

  prove every end in mix.average_of..series.size + 1 {
    run = pours_of(series)[end - mix.average_of..end]
    is_in_run(series[end - mix.average_of..end], pour, low)
      == (run.has(pour) and rules.is_average_of(project, run, low))
  } by {
    prove pours_of(series)[end - mix.average_of..end] == pours_of(series[end - mix.average_of..end])
    same_average(project, series[end - mix.average_of..end], low)
  }
}

proof fn low_runs_are_failures(
  project: Project,
  name: Name,
  mix: Mix,
  series: [Entry],
  pour: Name,
  low: Average,
) {
  require project.mixes.get(name) == mix, is_series(project, name, series)
  claim is_short(series, mix.average_of, mix.min_average, pour, low)
    == (project.pours.get(pour)?.mix == name
      and rules.has_failure(project, pour, :low_average(low)))

  same_low_runs(project, mix, series, pour, low)
  only_one_series(project, name, series)
}

pub proof fn only_one_series(project: Project, mix: Name, series: [Entry]) {
  require is_series(project, mix, series)
  claim every order: List<Name> {
    if rules.is_pouring_order(project.pours, mix, order) {
      pours_of(series) == rules.series_of(project, order)
    }
  }

  prove every a: List<Name>, b: List<Name> {
    if rules.is_pouring_order(project.pours, mix, a)
        and rules.is_pouring_order(project.pours, mix, b) {
      a == b
    }
  } by {
    rules.only_one_order(project.pours, mix, a, b)
  }
}
