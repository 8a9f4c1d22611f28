// Strengths, in whichever one unit the project uses. They're exact, so that a result that equals
// its limit is never taken to be under it.
part proofs/strength

import big
import ./fractions { Fraction }

pub type Strength = Decimal(2)

// A strength that someone typed. The range has room for any concrete, even in psi.
pub type Reading = Strength where 0 <= it <= 100_000

// The strength at 28 days, divided by the strength at 7 days.
pub type Gain = Decimal(3)

// The mean of some strengths, before any rounding. The total is in hundredths.
pub data Mean { total: i128, count: Size } where count >= 1

pub spec fn Mean.fraction(self) -> Fraction { Fraction { total: @total, count: @count } }

pub fn Mean.of(strengths: [Strength]) -> Mean? {
  claim (result is none) == strengths.is_empty()
  claim if result is some(found) {
    found.total == strengths.sum(each => each.units) and found.count == strengths.size
  }

  if strengths.is_empty() { return none }
  Mean { total: strengths.sum(strength => i128(strength.units)), count: strengths.size }
}

// Rounds down, so that rounding never lifts a pour over a limit.
pub fn Mean.rounded(self) -> Strength { Strength.units(Int(@total / @count)) }

pub fn mean(strengths: [Strength]) -> Strength? {
  claim (result is none) == strengths.is_empty()
  claim if result is some(found) {
    found.units == strengths.sum(each => each.units) / strengths.size
  }

  Mean.of(strengths)?.rounded()
}

// Only the answer is rounded down, so it's under a limit just when its true value is.
pub fn average_of(means: [Mean]) -> Strength? {
  claim (result is none) == means.is_empty()
  claim if result is some(found) {
    found.units == fractions.average(means.map(each => each.fraction()))
  }

  // The means with each count are added together, so the denominator grows only once for each.
  var numerator = big.Integer.from_int(0), denominator = big.Integer.from_int(1), rest = copy means
  spec exact = means.map(each => each.fraction())
  spec scale = fractions.common_denominator(exact)
  proof fractions.has_common_denominator(exact)
  prove fractions.scaled_sum(exact, scale) == scaled(means, scale)
  while rest.first()?.count is some(count) {
    invariant denominator.value() >= 1 and every each in rest { scale % each.count == 0 }
    invariant numerator.value() * scale
      == denominator.value() * (scaled(means, scale) - scaled(rest, scale))

    total = rest.sum(each => if each.count == count { each.total } else { 0 })
    proof {
      splits_by_count(rest, count, scale)
      done = scaled(means, scale) - scaled(rest, scale)
      fractions.adds_up(numerator.value(), denominator.value(), done, scale, total, count)
    }

    numerator = numerator.mul_int(count).add(denominator.mul(big.Integer.from_i128(total)))
    denominator = denominator.mul_int(count)
    rest.retain(each => each.count != count)
  }

  division = try numerator.div_rem_floor(denominator.mul_int(means.size))
  proof fractions.quotient_is_average(
    exact,
    numerator.value(),
    denominator.value(),
    division.quotient.value(),
  )
  Strength.units(division.quotient.to_int() else panic("an average of Strengths is a Strength"))
}

expect mean([30, 30, 29.99]) == 29.99
expect mean([]) is none
expect average_of([]) is none
