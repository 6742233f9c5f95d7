// Approximate percentiles. Moments don't settle a percentile, so these read one off a curve that
// has the same moments. They're floats, to keep them apart from all that's exact or guaranteed.

import ./curves
import ./fraction { Fraction }
import ./problem { Problem }
import ./range { Range }
import ./summary { Moments }
import ./tails

// A normal curve fits two moments, a shifted one fits three, and Cornish-Fisher uses four.
pub table Method    | title: Str {
  normal            | "normal"
  shifted_gamma     | "shifted gamma"
  cornish_fisher    | "Cornish-Fisher"
  shifted_lognormal | "shifted lognormal"
}

// `is_adjusted` says that the guarantees ruled out the curve's own answer, so `value` is the
// nearest that they allow. That's a sign of a poor fit. `rounded` is the value as it's printed.
pub data Estimate { value: F64, rounded: Text, method: Method, is_adjusted: Bool }

pub Estimate is Shown {
  fn text(self) -> Text {
    adjusted = if @is_adjusted { ", adjusted to the guarantees" } else { "" }
    "about {@rounded} ({@method.title} approximation{adjusted})"
  }
}

internal fn estimate(moments: Moments, range: Range, chance: Fraction) -> Estimate fails Problem {
  if not chance.is_positive() or not chance.is_below(Fraction(1)) {
    fail Problem.chance_out_of_range
  }

  mean = moments.mean.to_float() else fail Problem.too_large_for_float
  deviation = moments.deviation() else fail Problem.too_large_for_float
  (method, score) = fitted_score(moments, chance)
  fitted = mean + deviation * score
  if not fitted.is_finite() { fail Problem.too_large_for_float }
  value =
    nearest_allowed(fitted, mean, moments.mean, x => is_allowed(exact(x), moments, range, chance))

  // Rounding mustn't take the value past a guarantee either.
  choices = roundings(value)
  rounded =
    choices.first_where(x => is_allowed(as_printed(x), moments, range, chance)) else choices[0]
  Estimate { value, rounded: "{rounded}", method, is_adjusted: value != fitted }
}

// What the guarantees allow has no gaps. It takes in the exact mean, or for a whole quantity, one
// of the whole numbers beside it. So if they allow any float, they allow one beside those, though
// it may not be the nearest.
fn nearest_allowed(fitted: F64, mean: F64, exact_mean: Fraction, allows: fn(F64) -> Bool) -> F64 {
  if allows(fitted) { return fitted }

  // The mean's float won't do for these, since it can be whole when the mean isn't.
  wholes = [exact_mean.floor(), exact_mean.ceil()].filter_map(whole => whole.to_float())
  start = (with_neighbors(mean) + wholes).first_where(x => allows(x)) else return mean
  curves.last_where(start, fitted, allows)
}

fn with_neighbors(value: F64) -> List<F64> {
  [value, value.nextafter(F64.max_value()), value.nextafter(-F64.max_value())]
}

// Returns the ways to round a value, with the best first. The first ones drop the decimals after
// four significant digits, which would suggest an accuracy that an estimate lacks.
fn roundings(value: F64) -> List<F64> {
  (digits, exponent) = value.decimal_digits() else panic("an estimate is finite")
  spare = min("{digits.abs()}".size - 4, -exponent)
  var choices = List<F64>()
  for dropped in reverse 1..=spare {
    for direction in [Round.half_even, :floor, :ceiling] {
      kept = digits.mul_div(1, 10.pow(dropped), direction) else panic("a quotient is no larger")
      choices.push(F64.from_decimal(kept, exponent + dropped))
    }
  }

  // Even with all its digits, a float can print as a little more or less than it is.
  choices + with_neighbors(value)
}

fn exact(value: F64) -> Fraction {
  Fraction.from_float(value) else panic("an estimate is finite")
}

// Returns the decimal that a float prints as.
fn as_printed(value: F64) -> Fraction {
  (digits, exponent) = value.decimal_digits() else panic("an estimate is finite")
  Fraction.from_decimal(digits, exponent)
}

// Returns how many standard deviations the percentile is above the mean.
fn fitted_score(moments: Moments, chance: Fraction) -> (Method, F64) fails Problem {
  is_skewed = moments.third is some(third) and not third.is_zero()
  skewness = if is_skewed { moments.skewness() else fail Problem.too_large_for_float } else { 0.0 }
  excess = moments.kurtosis()?.sub(Fraction(3)).to_float()

  // A low percentile is a high one of the mirror image. A float keeps more digits of a small tail.
  rest = Fraction(1).sub(chance)
  side = if chance.is_below(rest) { -1.0 } else { 1.0 }
  tail = chance.min(rest).to_float() else panic("a chance fits in a float")
  if tail == 0.0 { fail Problem.chance_out_of_range }
  if excess is some(known) and curves.suits_cornish_fisher(skewness, known) {
    (:cornish_fisher, side * curves.cornish_fisher_score(tail, side * skewness, known))
  } else if is_skewed and is_too_heavy_for_gamma(moments) {
    (:shifted_lognormal, side * curves.lognormal_score(tail, side * skewness))
  } else if is_skewed {
    (:shifted_gamma, side * curves.gamma_score(tail, side * skewness))
  } else {
    (:normal, side * curves.normal_score(tail))
  }
}

// Whether the kurtosis is known to be above 3 + 5/3 skewness². A gamma curve's is 3 + 3/2
// skewness², and a lognormal's is above 3 + 16/9 skewness².
fn is_too_heavy_for_gamma(moments: Moments) -> Bool {
  (some(third), some(kurtosis)) = (moments.third, moments.kurtosis()) else return false
  skewness_squared = third.div(moments.variance).squared().div(moments.variance)
  Fraction(3).add(Fraction(5, 3).mul(skewness_squared)).is_below(kurtosis)
}

// A real percentile has at least `chance` at or below it, and at least the rest at or above it.
fn is_allowed(point: Fraction, moments: Moments, range: Range, chance: Fraction) -> Bool {
  not tails.tightest_below(moments, range, point).at_most.is_below(chance)
    and not tails.tightest(moments, range, point).at_most.is_below(Fraction(1).sub(chance))
}
