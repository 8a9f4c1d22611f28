import random
import ./acceptance
import ./forecast
import ./records { LabResult }
import ./site { c30, day, judge_change, pour_on, site_with, today }

// Adds a pour that has a 28-day sample for each of these results, which are in hundredths.
fn add_tested(edit site: Project, name: Str, levels: [Int]) {
  final_samples = List.filled_by(levels.size, at => Name("{name}-{at}"))
  site.add_pour(Name(name), Pour { ..pour_on(name, 1), final_samples }, today)
  judge_change(edit site, (edit draft) => {
    for at, level in levels {
      lab = LabResult { tested: day(29), strength: Strength.units(level) }
      draft.add_result(final_samples[at], lab, today)
    }
  })
}

// The mean of up to seven results is a whole number of these parts of a hundredth.
const parts = 420

test "an average fails, passes and warns by its true value" (seed: u64) {
  var rng = random.new(seed), site = site_with(0), total = 0
  length = 1 + rng.below(5)
  site.add_mix("C30", Mix { ..c30, average_of: length }, may_amend: true)
  for number in 1..=length {
    levels = List.filled_by(1 + rng.below(7), _ => 2998 + rng.below(5))
    add_tested(edit site, "P{number}", levels)
    total += levels.sum() * (parts / levels.size)

    is_low = total < 3000 * parts * number
    last = Name("P{number}")
    expect site.is_flagged(last) == (is_low and number == length)
    expect (acceptance.statuses(site)[last] == :accepted) == not is_low
    expect forecast.warnings(site).has(last) == (is_low and number < length)
  }

  figures = by_last_pour(measured_series(site, "C30"), length).values()
  expect figures == [Strength.units(total / (parts * length))]
}

test "an average is exact however many different sizes its pours have" {
  // No 128-bit number is a multiple of all these sizes.
  sizes = List.filled_by(102, at => at + 2).filter(size => {
    not [2, 3, 5, 7].any(factor => factor < size and size % factor == 0)
  })

  // Each size has a pour that's a little under the limit, and one that's as far over it.
  var site = site_with(0)
  site.add_mix("C30", Mix { ..c30, average_of: 2 * sizes.size }, may_amend: true)
  last_level = each(3000, 3001)
  for size in sizes {
    rest = List.filled(size - 1, 3000)
    add_tested(edit site, "LOW{size}", rest + [2999])
    add_tested(edit site, "HIGH{size}", rest + [if size == 103 { last_level } else { 3001 }])
  }

  expect site.is_flagged("LOW2") == (last_level == 3000)
}
