// How arithmetic keeps Rationals in order, and keeps them whole.

import ../../rational { Rational }

pub proof fn chain(x: Rational, y: Rational, z: Rational) {
  require x.is_at_most(y), y.is_at_most(z)
  claim x.is_at_most(z)
}

pub proof fn sums_keep_order(a: Rational, b: Rational, x: Rational, y: Rational) {
  require a.is_at_most(x), b.is_at_most(y)
  claim a.plus(b).is_at_most(x.plus(y))
}

pub proof fn sum_is_whole(x: Rational, y: Rational) {
  require x.is_whole(), y.is_whole()
  claim x.plus(y).is_whole()
}

// A negative factor turns the order around.
pub proof fn factor_keeps_order(x: Rational, y: Rational, factor: Rational) {
  require if factor.top > 0 { x.is_at_most(y) }
  require if factor.top < 0 { y.is_at_most(x) }
  claim x.times(factor).is_at_most(y.times(factor)) and factor.times(x).is_at_most(factor.times(y))

  prove (y.top * x.bottom - x.top * y.bottom) * factor.top >= 0
}
