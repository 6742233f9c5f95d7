// Guaranteed limits on the chance that a quantity reaches or passes a threshold. Each holds for
// every quantity that has the given moments and stays in the given range.

part proofs/guarantees, proofs/tail_bounds

import ./fraction { Fraction, order_is_transitive }
import ./proofs/lemmas/ratios {
  is_over, ratio_compare, ratio_difference, ratio_product, ratio_quotient, ratio_restate,
  ratio_rounded, ratio_sign, ratio_sum,
}
import ./proofs/lemmas/rounding
import ./proofs/lemmas/tables { Table }
import ./proofs/lemmas/tail_inequalities as inequalities
import ./range { Range }
import ./rational { Rational }
import ./summary { Moments, least_fourth }

// If two bounds are equally tight, a guarantee names the earlier one.
pub table Bound | title: Str {
  trivial       | "no bound applies"
  out_of_range  | "out of range"
  markov        | "Markov's bound"
  cantelli      | "Cantelli's bound"
  four_moments  | "the four-moment bound"
}

// The real chance is never more than `at_most`, though it may be far less.
pub data Guarantee { at_most: Fraction, bound: Bound }

pub Guarantee is Shown {
  // The percentage is rounded up, so that what's printed is still guaranteed.
  fn text(self) -> Text {
    "at most {@at_most.times(100).to_fixed(2, :ceiling)}% ({@bound.title})"
  }
}

internal fn tightest(moments: Moments, range: Range, threshold: Fraction) -> Guarantee {
  claim limit_above(result.bound, moments, range, threshold) == result.at_most
  claim every bound: Bound {
    if limit_above(bound, moments, range, threshold) is some(limit) {
      result.at_most.is_at_most(limit)
    }
  }

  // Whole values have nothing between them, so their tail starts at a whole number.
  tightest_from(moments, range, if range.is_whole { threshold.ceil() } else { threshold })
}

// The chance at or below a threshold is an upper tail of the mirror image.
internal fn tightest_below(moments: Moments, range: Range, threshold: Fraction) -> Guarantee {
  claim limit_below(result.bound, moments, range, threshold) == result.at_most
  claim every bound: Bound {
    if limit_below(bound, moments, range, threshold) is some(limit) {
      result.at_most.is_at_most(limit)
    }
  }

  tightest(moments.negated(), range.negated(), threshold.neg())
}

// The guarantee for a tail that leaves out its threshold.
internal fn more_than(moments: Moments, range: Range, threshold: Fraction) -> Guarantee {
  if range.is_whole {
    return tightest(moments, range, threshold.floor().add(Fraction(1)))
  }

  if range.high == threshold {
    return Guarantee { at_most: Fraction(0), bound: :out_of_range }
  }

  if moments.mean == threshold and moments.variance.is_zero() {
    return Guarantee { at_most: Fraction(0), bound: :cantelli }
  }

  tightest(moments, range, threshold)
}

internal fn less_than(moments: Moments, range: Range, threshold: Fraction) -> Guarantee {
  claim result == more_than(moments.negated(), range.negated(), threshold.neg())

  more_than(moments.negated(), range.negated(), threshold.neg())
}

// Whether a threshold that's high enough has a guarantee of 0. A bound that applies is either 0 or
// never gets there, and the four-moment bound is 0 just for a quantity with two outcomes.
internal fn reaches_zero(moments: Moments, range: Range) -> Bool {
  if range.high is not none or moments.variance.is_zero() { return true }
  moments.third is some(third) and moments.fourth == least_fourth(moments.variance, third)
}

fn tightest_from(moments: Moments, range: Range, threshold: Fraction) -> Guarantee {
  claim limit_by(result.bound, moments, range, threshold) == result.at_most
  claim every bound: Bound {
    if limit_by(bound, moments, range, threshold) is some(limit) {
      result.at_most.is_at_most(limit)
    }
  }

  var best = Guarantee { at_most: Fraction(1), bound: :trivial }
  for at, bound in Bound.all {
    invariant every earlier in Bound.all[..at] {
      if limit_by(earlier, moments, range, threshold) is some(limit) {
        best.at_most.is_at_most(limit)
      }
    }

    if limit_by(bound, moments, range, threshold) is some(limit) and limit.is_below(best.at_most) {
      proof order_is_transitive(limit, best.at_most)
      best = Guarantee { at_most: limit, bound }
    }
  }

  best
}

// Returns none if the bound doesn't apply.
internal fn limit_by(
  bound: Bound,
  moments: Moments,
  range: Range,
  threshold: Fraction,
) -> Fraction? {
  match bound {
    :trivial => Fraction(1)
    :out_of_range => if (try range.high).is_below(threshold) { Fraction(0) } else { none }
    :markov => markov(moments.mean, try range.low, threshold)
    :cantelli => cantelli(moments.variance, threshold.sub(moments.mean))
    :four_moments => four_moments(
      moments.variance,
      try moments.third,
      try moments.fourth,
      threshold.sub(moments.mean),
    )
  }
}

fn markov(mean: Fraction, low: Fraction, threshold: Fraction) -> Fraction? {
  reach = threshold.sub(low)
  if reach.is_positive() { mean.sub(low).div(reach) } else { none }
}

// `gap` is the threshold's distance above the mean. This is always tighter than Chebyshev's bound.
fn cantelli(variance: Fraction, gap: Fraction) -> Fraction? {
  if gap.is_positive() { variance.div(variance.add(gap.squared())) } else { none }
}

// The Chebyshev-Markov-Stieltjes bound. Where it applies, it's the best that four moments can give.
//
// With y as the distance from the mean, the polynomials 1, y and y² - (third / variance) y -
// variance are orthogonal, and the averages of their squares are 1, the variance and `slack`. The
// most chance that can sit at a point is 1 over the sum of each one's square there, divided by that
// average. Past the last polynomial's larger root, that's the most for the whole tail too.
fn four_moments(variance: Fraction, third: Fraction, fourth: Fraction, gap: Fraction) -> Fraction? {
  if variance.is_zero() or not gap.is_positive() { return none }
  height = height_at(variance, third, gap)
  if not height.is_positive() { return none }
  most_chance(variance, gap, height, fourth.sub(least_fourth(variance, third)))
}

fn height_at(variance: Fraction, third: Fraction, gap: Fraction) -> Fraction {
  gap.squared().sub(third.div(variance).mul(gap)).sub(variance)
}

// The slack is multiplied through, since it's 0 for a quantity with two outcomes.
fn most_chance(variance: Fraction, gap: Fraction, height: Fraction, slack: Fraction) -> Fraction {
  slack.div(slack.mul(variance.add(gap.squared()).div(variance)).add(height.squared()))
}

// The claims are written in terms of these definitions.

spec fn limit_above(
  bound: Bound,
  moments: Moments,
  range: Range,
  threshold: Fraction,
) -> Fraction? {
  first = if range.is_whole { threshold.ceil() } else { threshold }
  limit_by(bound, moments, range, first)
}

spec fn limit_below(
  bound: Bound,
  moments: Moments,
  range: Range,
  threshold: Fraction,
) -> Fraction? {
  last = if range.is_whole { threshold.floor() } else { threshold }
  limit_by(bound, moments.negated(), range.negated(), last.neg())
}
