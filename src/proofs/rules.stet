// Lemmas about the rules.
part of rules

// The rules leave no choice in the order of pouring.
pub proof fn only_one_order(pours: Map<Name, Pour>, mix: Name, a: [Name], b: [Name]) {
  require is_pouring_order(pours, mix, a), is_pouring_order(pours, mix, b)
  claim a == b

  same_members_sorted(a, b, (x, y) => comes_before(pours, x, y))
}

// Recording a failure can't cause another, or take one away.
pub proof fn only_facts_matter(a: Project, b: Project, name: Name, failure: Failure) {
  require have_same_facts(a, b)
  claim has_failure(a, name, failure) == has_failure(b, name, failure)

  same_facts_same_runs(a, b)
}

proof fn same_facts_same_runs(a: Project, b: Project) {
  require have_same_facts(a, b)
  claim every order: List<Name> { series_of(a, order) == series_of(b, order) } by {
    filter_same(order, each => is_in_series(a, each), each => is_in_series(b, each))
  }

  claim every run: List<Name> {
    final_strengths(a, run) == final_strengths(b, run) and average_of(a, run) == average_of(b, run)
  } by {
    same_facts_same_strengths(a, b, run)
  }
}

proof fn same_facts_same_strengths(a: Project, b: Project, run: [Name]) {
  require have_same_facts(a, b)
  claim final_strengths(a, run) == final_strengths(b, run)
  claim average_of(a, run) == average_of(b, run)

  prove every each: Name { final_strength(a, each) == final_strength(b, each) }
}

// Nor can it take another off the record.
pub proof fn stays_listed(a: Project, b: Project, name: Name, failure: Failure) {
  require have_same_facts(a, b), keeps_history(a, b)
  claim if is_listed(a, a.events(name), failure) { is_listed(b, b.events(name), failure) }

  prove every mix: Name, now: Average, was: Average {
    was_given_as(a, mix, now, was) == was_given_as(b, mix, now, was)
  } by {
    same_facts_same_figures(a, b, mix, now, was)
  }
}

// So whatever leaves the facts and the histories alone leaves the limits applied.
pub proof fn limits_stay_applied(a: Project, b: Project) {
  require have_same_facts(a, b), keeps_history(a, b)
  claim every name: Name, failure: Failure {
    has_failure(a, name, failure) == has_failure(b, name, failure)
  } by {
    only_facts_matter(a, b, name, failure)
  }

  claim if are_limits_applied(a) { are_limits_applied(b) }

  prove every name: Name, failure: Failure {
    has_failure(a, name, failure) == has_failure(b, name, failure)
      and if is_listed(a, a.events(name), failure) { is_listed(b, b.events(name), failure) }
  } by {
    stays_listed(a, b, name, failure)
  }
}

proof fn same_facts_same_figures(a: Project, b: Project, mix: Name, now: Average, was: Average) {
  require have_same_facts(a, b)
  claim was_given_as(a, mix, now, was) == was_given_as(b, mix, now, was)

  same_facts_same_runs(a, b)
}
