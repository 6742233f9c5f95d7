// The rule for which curve an estimate is read from.

part of percentiles

// Cornish and Fisher's correction overshoots for tails that are heavier than this.
const most_excess_kurtosis = 3.0

// A curve, with the skewness and the excess kurtosis that it's fitted to, if it uses them.
type Curve = normal | shifted_gamma(F64) | shifted_lognormal(F64) | cornish_fisher(F64, F64)

fn choose_curve(moments: Moments) -> Curve fails Problem {
  is_skewed = moments.third is some(third) and not third.is_zero()
  skewness = if is_skewed { moments.skewness() else fail Problem.too_large_for_float } else { 0.0 }
  excess = moments.kurtosis()?.sub(Fraction(3)).to_float()
  if excess is some(known) and suits_cornish_fisher(skewness, known) {
    :cornish_fisher(skewness, known)
  } else if not is_skewed {
    :normal
  } else if is_too_heavy_for_gamma(moments) {
    :shifted_lognormal(skewness)
  } else {
    :shifted_gamma(skewness)
  }
}

// Whether the tails are light enough, and the cubic always rises. Where it doesn't, a higher
// percentile could come out lower.
fn suits_cornish_fisher(skewness: F64, excess: F64) -> Bool {
  [_, linear, square, cube] = curves.cornish_fisher_cubic(skewness, excess)
  excess <= most_excess_kurtosis and cube > 0.0 and square * square < 3.0 * linear * cube
}

// Whether the kurtosis is known to be above 3 + 5/3 skewness². A gamma curve's is 3 + 3/2
// skewness², and a lognormal's is above 3 + 16/9 skewness².
fn is_too_heavy_for_gamma(moments: Moments) -> Bool {
  (some(third), some(kurtosis)) = (moments.third, moments.kurtosis()) else return false
  skewness_squared = third.div(moments.variance).squared().div(moments.variance)
  Fraction(3).add(Fraction(5, 3).mul(skewness_squared)).is_below(kurtosis)
}

fn Curve.method(self) -> Method {
  match self {
    :normal => :normal
    :shifted_gamma(_) => :shifted_gamma
    :shifted_lognormal(_) => :shifted_lognormal
    :cornish_fisher(_, _) => :cornish_fisher
  }
}

// Returns how many standard deviations the percentile is above the mean.
fn Curve.score(self, chance: Fraction) -> F64 fails Problem {
  // A low percentile is a high one of the mirror image. A float keeps more digits of a small tail.
  rest = Fraction(1).sub(chance)
  side = if chance.is_below(rest) { -1.0 } else { 1.0 }
  tail = chance.min(rest).to_float() else panic("a chance fits in a float")
  if tail == 0.0 { fail Problem.chance_out_of_range }
  side * match self {
    :normal => curves.normal_score(tail)
    :shifted_gamma(skewness) => curves.gamma_score(tail, side * skewness)
    :shifted_lognormal(skewness) => curves.lognormal_score(tail, side * skewness)
    :cornish_fisher(skewness, excess) => curves.cornish_fisher_score(tail, side * skewness, excess)
  }
}
