// Exact arithmetic on fractions, as the claims use it. Nothing here runs.
part proofs/fractions

pub spec data Fraction { total: Int, count: Int } where count >= 1

pub spec fn is_common_denominator(fractions: [Fraction], scale: Int) -> Bool {
  scale >= 1 and every each in fractions { scale % each.count == 0 }
}

// Their sum times `scale`, which is exact if that's a common denominator.
pub spec fn scaled_sum(fractions: [Fraction], scale: Int) -> Int {
  fractions.sum(each => each.total * (scale / each.count))
}

pub spec fn common_denominator(fractions: [Fraction]) -> Int {
  claim result >= 1

  last = fractions.last() else return 1
  common_denominator(fractions[..fractions.size - 1]) * last.count
}

// Their true average, rounded down.
pub spec fn average(fractions: [Fraction]) -> Int {
  opaque

  if fractions.size == 0 { return 0 }
  scale = common_denominator(fractions)
  scaled_sum(fractions, scale).floor_div(scale * fractions.size)
}

// The average of their whole parts, rounded down.
pub spec fn rounded_average(fractions: [Fraction]) -> Int {
  if fractions.size == 0 { return 0 }
  fractions.sum(each => each.total / each.count) / fractions.size
}
