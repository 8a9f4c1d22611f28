// Lemmas about the rules.
part of rules

// The rules leave no choice in the order of pouring.
pub proof fn only_one_order(pours: Map<Name, Pour>, mix: Name, a: [Name], b: [Name]) {
  require is_pouring_order(pours, mix, a), is_pouring_order(pours, mix, b)
  claim a == b

  same_members_sorted(a, b, (x, y) => comes_before(pours, x, y))
}

// Recording a failure can't cause another, or take one away.
pub proof fn only_facts_matter(a: Project, b: Project, name: Name, failure: Failure) {
  require have_same_facts(a, b)
  claim has_failure(a, name, failure) == has_failure(b, name, failure)

  prove every each: Name { final_strength(a, each) == final_strength(b, each) }

  prove every order: List<Name> { series_of(a, order) == series_of(b, order) } by {
    filter_same(order, each => is_in_series(a, each), each => is_in_series(b, each))
  }

  prove every order: List<Name>, mix: Mix, low: Average {
    is_in_low_run(a, mix, series_of(a, order), name, low)
      == is_in_low_run(b, mix, series_of(b, order), name, low)
  }
}
