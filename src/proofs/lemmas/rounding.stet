// Rounding a number to a whole one passes no whole number on the way. That's why a whole quantity's
// range and thresholds can be rounded. To round down, use this on the negations.

import ../../rational { Rational, whole }

pub proof fn passes_no_whole(number: Rational, ceiling: Int, x: Rational) {
  require not number.is_at_most(whole(ceiling - 1)), number.is_at_most(whole(ceiling)), x.is_whole()
  claim whole(ceiling).is_at_most(x) == number.is_at_most(x)
}
