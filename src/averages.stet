// Guaranteed limits on how far a quantity is above or below a capacity, averaged over all outcomes.
// In this file, `gap` is the capacity's distance above the mean.

part proofs/average_limits

import ./fraction { Fraction }
import ./multiples { is_multiple, round_up }
import ./problem { Problem }
import ./proofs/lemmas/average_inequalities as inequalities
import ./proofs/lemmas/ratios {
  is_over, larger_covers, ratio_difference, ratio_product, ratio_quotient, ratio_restate,
  ratio_sign, ratio_sum,
}
import ./proofs/lemmas/tables { Table }
import ./range { Range }
import ./summary { Moments }

// If two bounds are equally tight once they're rounded, a limit names the earlier one.
pub table AverageBound | title: Str {
  range                | "the range bound"
  scarf                | "Scarf's bound"
  fourth_power         | "the fourth-power bound"
}

// The real average is never more than `at_most`, though it may be far less.
pub data AverageLimit { at_most: Fraction, bound: AverageBound }

pub AverageLimit is Shown {
  fn text(self) -> Text {
    "at most {@at_most.to_exact_text()} on average ({@bound.title})"
  }
}

internal fn overtime(
  moments: Moments,
  range: Range,
  capacity: Fraction,
  step: Fraction,
) -> AverageLimit fails Problem {
  if not step.is_positive() { fail Problem.step_not_positive }
  gap = capacity.sub(moments.mean)

  // Scarf's bound always applies. It wins a tie with the one after it, but not the one before.
  var best = AverageLimit { at_most: scarf(moments.variance, gap, step), bound: :scarf }
  if by_range(moments.mean, range, capacity) is some(limit) {
    at_most = round_up(limit, step)
    if not best.at_most.is_below(at_most) { best = AverageLimit { at_most, bound: :range } }
  }

  if moments.fourth is some(fourth) and not gap.is_zero() {
    at_most = round_up(fourth_power(fourth, gap), step)
    if at_most.is_below(best.at_most) { best = AverageLimit { at_most, bound: :fourth_power } }
  }

  best
}

// Idle time is the mirror image's overtime. Each of its limits comes to the overtime's plus the
// gap.
internal fn idle_time(
  moments: Moments,
  range: Range,
  capacity: Fraction,
  step: Fraction,
) -> AverageLimit fails Problem {
  overtime(moments.negated(), range.negated(), capacity.neg(), step)
}

// Returns none if the range has no end.
fn by_range(mean: Fraction, range: Range, capacity: Fraction) -> Fraction? {
  is_inside = (range.low?.is_below(capacity) else true)
    and (range.high.map(high => capacity.is_below(high)) else true)
  if not is_inside { return least_overtime(capacity.sub(mean)) }
  match (range.low, range.high) {
    (some(low), some(high)) => mean.sub(low).mul(high.sub(capacity)).div(high.sub(low))
    (some(low), none) => mean.sub(low)
    (none, some(high)) => high.sub(capacity)
    (none, none) => none
  }
}

// Returns (√(variance + gap²) - gap) / 2, rounded up to a multiple of the step.
fn scarf(variance: Fraction, gap: Fraction, step: Fraction) -> Fraction {
  require step.is_positive()
  claim is_multiple(result, step)
  claim covers_scarf(result, variance, gap) returns _ and covers_scarf(result, variance, gap)

  // The root is seldom a fraction. This is less than a step under it, so the loop runs at most
  // once.
  root = variance.add(gap.squared()).div(step.squared()).floor_sqrt().mul(step)
  proof multiples.step_is_multiple(step)
  var limit = round_up(root.sub(gap).div(Fraction(2)), step)
  while not covers_scarf(limit, variance, gap) { limit = limit.add(step) }

  limit
}

// Whether the limit is at least Scarf's bound. Comparing squares settles that exactly.
fn covers_scarf(limit: Fraction, variance: Fraction, gap: Fraction) -> Bool {
  root = limit.add(limit).add(gap)
  not root.is_negative() and not root.squared().is_below(variance.add(gap.squared()))
}

// An outcome that's y from the mean is at most 27 y⁴ / (256 |gap|³) past the capacity, on the side
// that's away from the mean.
fn fourth_power(fourth: Fraction, gap: Fraction) -> Fraction {
  distance = gap.max(gap.neg())
  least_overtime(gap).add(fourth.times(27).div(gap.squared().mul(distance).times(256)))
}

// This is the average overtime if the outcomes are all on one side of the capacity.
fn least_overtime(gap: Fraction) -> Fraction { gap.neg().max(Fraction(0)) }
