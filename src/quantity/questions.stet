// What a caller can ask of a quantity, beyond its moments. Each answer is worked out in another
// module.

part of quantity

// What each input contributes to the variance.
pub fn Quantity.breakdown(self) -> Breakdown {
  claim every input in result.inputs { input.variance.top() >= 0 and input.share.top() >= 0 }

  break_down(@variance(), @sources)
}

// A guaranteed limit on the chance that the quantity is `threshold` or more.
pub fn Quantity.chance_at_least(self, threshold: Fraction) -> Guarantee {
  // This ties the method to what's proved of `tightest`.
  claim result == tails.tightest(@moments, @range, threshold)

  tails.tightest(@moments, @range, threshold)
}

// A guaranteed limit on the chance that the quantity is `threshold` or less.
pub fn Quantity.chance_at_most(self, threshold: Fraction) -> Guarantee {
  claim result == tails.tightest_below(@moments, @range, threshold)

  tails.tightest_below(@moments, @range, threshold)
}

// A guaranteed limit on the chance that the quantity is strictly more than `threshold`.
pub fn Quantity.chance_more_than(self, threshold: Fraction) -> Guarantee {
  claim result == tails.more_than(@moments, @range, threshold)

  tails.more_than(@moments, @range, threshold)
}

// A guaranteed limit on the chance that the quantity is strictly less than `threshold`.
pub fn Quantity.chance_less_than(self, threshold: Fraction) -> Guarantee {
  claim result == tails.less_than(@moments, @range, threshold)

  tails.less_than(@moments, @range, threshold)
}

// The least multiple of `step` that the quantity is guaranteed to exceed with a chance of at most
// `risk`, such as 1/20. A risk of 0 is refused if no multiple can guarantee it.
pub fn Quantity.safe_capacity(self, risk: Fraction, step: Fraction) -> SafeCapacity fails Problem {
  claim (fails :risk_out_of_range) == not is_risk(risk)
  claim (fails :step_not_positive) == (is_risk(risk) and step.top() <= 0)
  claim if is_risk(risk) and step.top() > 0 {
    succeeds or (risk.top() == 0 and fails :risk_never_zero)
  }

  claim if succeeds {
    result == capacity.safe_capacity(@moments, @range, risk, step)
  }

  capacity.safe_capacity(@moments, @range, risk, step)
}

// The greatest multiple of `step` that the quantity is guaranteed to fall short of with a chance of
// at most `risk`. A risk of 0 is refused if no multiple can guarantee it.
pub fn Quantity.safe_floor(self, risk: Fraction, step: Fraction) -> SafeFloor fails Problem {
  claim (fails :risk_out_of_range) == not is_risk(risk)
  claim (fails :step_not_positive) == (is_risk(risk) and step.top() <= 0)
  claim if is_risk(risk) and step.top() > 0 {
    succeeds or (risk.top() == 0 and fails :risk_never_zero)
  }

  claim if succeeds { result == capacity.safe_floor(@moments, @range, risk, step) }

  capacity.safe_floor(@moments, @range, risk, step)
}

// A guaranteed limit on how far the quantity is above `capacity`, averaged over all outcomes, with
// 0 for those that aren't above it. The limit is rounded up to a multiple of `step`.
pub fn Quantity.average_overtime(self, capacity: Fraction, step: Fraction) -> AverageLimit
    fails Problem {
  claim if step.top() > 0 {
    succeeds and is_multiple(result.at_most, step)
  } else {
    fails :step_not_positive
  }

  claim if succeeds {
    result == averages.overtime(@moments, @range, capacity, step)
  }

  averages.overtime(@moments, @range, capacity, step)
}

// The same for how far the quantity is below `capacity`.
pub fn Quantity.average_idle_time(self, capacity: Fraction, step: Fraction) -> AverageLimit
    fails Problem {
  claim if step.top() > 0 {
    succeeds and is_multiple(result.at_most, step)
  } else {
    fails :step_not_positive
  }

  claim if succeeds {
    result == averages.idle_time(@moments, @range, capacity, step)
  }

  averages.idle_time(@moments, @range, capacity, step)
}

// Estimates the value that the quantity stays at or below with this chance, such as 95/100. It's no
// guarantee, and can be far off for a quantity with few outcomes, several peaks or a strong skew.
pub fn Quantity.approximate_percentile(self, chance: Fraction) -> Estimate fails Problem {
  percentiles.estimate(@moments, @range, chance)
}
