// Lemmas about fractions.
part of fractions

pub proof fn has_common_denominator(fractions: [Fraction]) {
  claim is_common_denominator(fractions, common_denominator(fractions))

  if fractions.last() is some(last) {
    before = fractions[..fractions.size - 1]
    has_common_denominator(before)
  }
}

// Any two common denominators give the same sum.
proof fn scale_is_immaterial(fractions: [Fraction], a: Int, b: Int) {
  require is_common_denominator(fractions, a), is_common_denominator(fractions, b)
  claim scaled_sum(fractions, a) * b == scaled_sum(fractions, b) * a

  prove every each in fractions {
    b * (each.total * (a / each.count)) == a * (each.total * (b / each.count))
  }

  sum_scaled(
    fractions,
    b,
    each => each.total * (a / each.count),
    each => b * (each.total * (a / each.count)),
  )
  sum_scaled(
    fractions,
    a,
    each => each.total * (b / each.count),
    each => b * (each.total * (a / each.count)),
  )
}

// If the sum is `numerator / denominator`, then that's what the average is compared by.
proof fn compares_as(fractions: [Fraction], numerator: Int, denominator: Int, limit: Int) {
  require fractions.size > 0, denominator >= 1
  require numerator * common_denominator(fractions)
    == denominator * scaled_sum(fractions, common_denominator(fractions))
  claim (average(fractions) < limit) == (numerator < limit * fractions.size * denominator)

  scale = common_denominator(fractions)
  total = scaled_sum(fractions, scale)
  same_ratio(total, scale, numerator, denominator, limit * fractions.size)
}

proof fn same_ratio(a: Int, b: Int, c: Int, d: Int, limit: Int) {
  require b >= 1, d >= 1, c * b == d * a
  claim (a < limit * b) == (c < limit * d)
}

// Rounding the average down never moves it across a limit.
pub proof fn is_under_when_truly_under(fractions: [Fraction], scale: Int, limit: Int) {
  require fractions.size > 0, is_common_denominator(fractions, scale)
  claim (average(fractions) < limit)
    == (scaled_sum(fractions, scale) < limit * fractions.size * scale)

  has_common_denominator(fractions)
  scale_is_immaterial(fractions, scale, common_denominator(fractions))
  compares_as(fractions, scaled_sum(fractions, scale), scale, limit)
}

pub proof fn is_not_negative(fractions: [Fraction]) {
  require every each in fractions { each.total >= 0 }
  claim average(fractions) >= 0

  scale = common_denominator(fractions)
  prove scaled_sum(fractions, scale) >= 0
}

pub proof fn quotient_is_average(
  fractions: [Fraction],
  numerator: Int,
  denominator: Int,
  quotient: Int,
) {
  require fractions.size > 0, denominator >= 1
  require numerator * common_denominator(fractions)
    == denominator * scaled_sum(fractions, common_denominator(fractions))
  require 0 <= numerator - quotient * (denominator * fractions.size) < denominator * fractions.size
  claim average(fractions) == quotient

  compares_as(fractions, numerator, denominator, quotient)
  compares_as(fractions, numerator, denominator, quotient + 1)
}

// If `numerator / denominator` is `done / scale`, they're still equal with `total / count` added.
pub proof fn adds_up(
  numerator: Int,
  denominator: Int,
  done: Int,
  scale: Int,
  total: Int,
  count: Int,
) {
  require count >= 1, scale >= 1, scale % count == 0, numerator * scale == denominator * done
  claim (numerator * count + denominator * total) * scale
    == (denominator * count) * (done + total * (scale / count))
}
