// The moments of combinations. These take for granted that their arguments are independent, which
// quantity.stet sees to. A result's third or fourth moment is unknown if an argument's is.

import ./fraction { Fraction }
import ./summary { Moments, assemble }

internal fn constant(value: Fraction) -> Moments { assemble(value, Fraction(0), none, none) }

internal fn sum(a: Moments, b: Moments) -> Moments {
  claim result.mean.is_sum(a.mean, b.mean) and result.variance.is_sum(a.variance, b.variance)

  assemble(a.mean.add(b.mean), a.variance.add(b.variance), third_of_sum(a, b), fourth_of_sum(a, b))
}

fn third_of_sum(a: Moments, b: Moments) -> Fraction? { (try a.third).add(try b.third) }

fn fourth_of_sum(a: Moments, b: Moments) -> Fraction? {
  (try a.fourth).add(try b.fourth).add(a.variance.mul(b.variance).times(6))
}

internal fn negated(moments: Moments) -> Moments {
  claim result.variance == moments.variance
  claim result.mean.top() == -moments.mean.top() and result.mean.bottom() == moments.mean.bottom()

  assemble(moments.mean.neg(), moments.variance, moments.third?.neg(), moments.fourth)
}
