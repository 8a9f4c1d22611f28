// Strengths, in whichever one unit the project uses. They're exact, so that a result that equals
// its limit is never taken to be under it.

pub type Strength = Decimal(2)

// A strength that someone typed. The range has room for any concrete, even in psi.
pub type Reading = Strength where 0 <= it <= 100_000

// The strength at 28 days, divided by the strength at 7 days.
pub type Gain = Decimal(3)

// Rounds down, so that rounding never lifts a pour over a limit.
pub fn mean(strengths: [Strength]) -> Strength? {
  claim (result is none) == strengths.is_empty()
  claim if result is some(found) {
    found.units == strengths.sum(each => each.units) / strengths.size
  }

  if strengths.is_empty() { return none }
  total = strengths.sum(strength => i128(strength.units))
  Strength.units(Int(total / strengths.size))
}

expect mean([30, 30, 29.99]) == 29.99
expect mean([]) is none
