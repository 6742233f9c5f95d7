// Approximate percentiles. Moments don't settle a percentile, so these read one off a curve that
// has the same moments. They're floats, to keep them apart from all that's exact or guaranteed.

import ./curves
import ./fraction { Fraction }
import ./problem { Problem }
import ./range { Range }
import ./summary { Moments }
import ./tails

// These use two, three and four moments.
pub table Method | title: Str {
  normal         | "normal"
  shifted_gamma  | "shifted gamma"
  cornish_fisher | "Cornish-Fisher"
}

// `is_adjusted` says that the guarantees ruled out the curve's own answer, so `value` is the
// nearest that they allow. That's a sign of a poor fit.
pub data Estimate { value: F64, method: Method, is_adjusted: Bool }

pub Estimate is Shown {
  fn text(self) -> Text {
    adjusted = if @is_adjusted { ", adjusted to the guarantees" } else { "" }
    "about {rounded(@value)} ({@method.title} approximation{adjusted})"
  }
}

// Drops the decimals after four significant digits, which would suggest an accuracy that an
// estimate lacks.
fn rounded(value: F64) -> F64 {
  (digits, exponent) = value.decimal_digits() else return value
  extra = max(min("{digits.abs()}".size - 4, -exponent), 0)
  kept = digits.mul_div(1, 10.pow(extra), :half_even) else panic("a quotient is no larger")
  F64.from_decimal(kept, exponent + extra)
}

internal fn estimate(moments: Moments, range: Range, chance: Fraction) -> Estimate fails Problem {
  if not chance.is_positive() or not chance.is_below(Fraction(1)) {
    fail Problem.chance_out_of_range
  }

  mean = moments.mean.to_float() else fail Problem.too_large_for_float
  deviation = moments.deviation() else fail Problem.too_large_for_float
  (method, score) = fitted_score(moments, chance)
  value = mean + deviation * score
  if not value.is_finite() { fail Problem.too_large_for_float }
  if is_allowed(value, moments, range, chance) {
    return Estimate { value, method, is_adjusted: false }
  }

  // The guarantees always allow the exact mean, and allow less and less on the way out from it. So
  // if they allow any float, they allow one beside the mean, though it may not be the nearest.
  beside = [mean, mean.nextafter(F64.max_value()), mean.nextafter(-F64.max_value())]
  start = beside.first_where(x => is_allowed(x, moments, range, chance)) else mean
  nearest = curves.last_where(start, value, x => is_allowed(x, moments, range, chance))
  Estimate { value: nearest, method, is_adjusted: nearest != value }
}

// Returns how many standard deviations the percentile is above the mean.
fn fitted_score(moments: Moments, chance: Fraction) -> (Method, F64) fails Problem {
  is_skewed = moments.third is some(third) and not third.is_zero()
  skewness = if is_skewed { moments.skewness() else fail Problem.too_large_for_float } else { 0.0 }
  excess = moments.kurtosis()?.sub(Fraction(3)).to_float()

  // A low percentile is a high one of the mirror image. A float keeps more digits of a small tail.
  rest = Fraction(1).sub(chance)
  side = if chance.is_below(rest) { -1.0 } else { 1.0 }
  tail = chance.min(rest).to_float() else panic("a chance fits in a float")
  if tail == 0.0 { fail Problem.chance_out_of_range }
  if excess is some(known) and curves.suits_cornish_fisher(skewness, known) {
    (:cornish_fisher, side * curves.cornish_fisher_score(tail, side * skewness, known))
  } else if is_skewed {
    (:shifted_gamma, side * curves.gamma_score(tail, side * skewness))
  } else {
    (:normal, side * curves.normal_score(tail))
  }
}

// A real percentile has at least `chance` at or below it, and at least the rest at or above it.
fn is_allowed(value: F64, moments: Moments, range: Range, chance: Fraction) -> Bool {
  point = Fraction.from_float(value) else panic("an estimate is finite")
  not tails.tightest_below(moments, range, point).at_most.is_below(chance)
    and not tails.tightest(moments, range, point).at_most.is_below(Fraction(1).sub(chance))
}
