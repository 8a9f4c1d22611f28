// Strengths, in whichever one unit the project uses. They're exact, so that a result that equals
// its limit is never taken to be under it.

pub type Strength = Decimal(2)

// A strength that someone typed. The range has room for any concrete, even in psi.
pub type Reading = Strength where 0 <= it <= 100_000

// The strength at 28 days, divided by the strength at 7 days.
pub type Gain = Decimal(3)
