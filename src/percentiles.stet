// Approximate percentiles. Moments don't settle a percentile, so these read one off a curve that
// has the same moments. They're floats, to keep them apart from all that's exact or guaranteed.

part percentiles/choosing, percentiles/adjusting, percentiles/printing

import ./curves
import ./fraction { Fraction }
import ./problem { Problem }
import ./range { Range }
import ./summary { Moments }
import ./tails

// A normal curve fits two moments, a shifted one fits three, and Cornish-Fisher uses four.
pub table Method    | title: Str {
  normal            | "normal"
  shifted_gamma     | "shifted gamma"
  cornish_fisher    | "Cornish-Fisher"
  shifted_lognormal | "shifted lognormal"
}

// `is_adjusted` says that the guarantees ruled out the curve's own answer, so `value` is the
// nearest that they allow. That's a sign of a poor fit. `rounded` is the value as it's printed.
pub data Estimate { value: F64, rounded: Text, method: Method, is_adjusted: Bool }

pub Estimate is Shown {
  fn text(self) -> Text {
    adjusted = if @is_adjusted { ", adjusted to the guarantees" } else { "" }
    "about {@rounded} ({@method.title} approximation{adjusted})"
  }
}

internal fn estimate(moments: Moments, range: Range, chance: Fraction) -> Estimate fails Problem {
  if not chance.is_positive() or not chance.is_below(Fraction(1)) {
    fail Problem.chance_out_of_range
  }

  mean = moments.mean.to_float() else fail Problem.too_large_for_float
  deviation = moments.deviation() else fail Problem.too_large_for_float
  curve = choose_curve(moments)
  fitted = mean + deviation * curve.score(chance)
  if not fitted.is_finite() { fail Problem.too_large_for_float }

  value =
    nearest_allowed(fitted, mean, moments.mean, x => is_allowed(exact(x), moments, range, chance))
  rounded = printed(value, point => is_allowed(point, moments, range, chance))
  Estimate { value, rounded, method: curve.method(), is_adjusted: value != fitted }
}
