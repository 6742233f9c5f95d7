// The levels that a quantity is guaranteed to pass with no more than a given risk.

import ./fraction { Fraction }
import ./multiples { least_multiple }
import ./problem { Problem }
import ./range { Range }
import ./summary { Moments }
import ./tails { Guarantee }

// The guarantee is for the chance of being strictly more than `value`.
pub data SafeCapacity { value: Fraction, guarantee: Guarantee }

// The guarantee is for the chance of being strictly less than `value`.
pub data SafeFloor { value: Fraction, guarantee: Guarantee }

pub SafeCapacity is Shown {
  fn text(self) -> Text {
    "{@value.to_exact_text()}, exceeded with a chance of {@guarantee}"
  }
}

pub SafeFloor is Shown {
  fn text(self) -> Text {
    "{@value.to_exact_text()}, missed with a chance of {@guarantee}"
  }
}

internal fn safe_capacity(
  moments: Moments,
  range: Range,
  risk: Fraction,
  step: Fraction,
) -> SafeCapacity fails Problem {
  if risk.is_negative() or not risk.is_below(Fraction(1)) { fail Problem.risk_out_of_range }
  if not step.is_positive() { fail Problem.step_not_positive }
  if risk.is_zero() and not tails.reaches_zero(moments, range) { fail Problem.risk_never_zero }

  // A guarantee is 1 well below the mean. From there it only falls, to 0 or toward it.
  value = least_multiple(step, moments.mean, level => {
    not risk.is_below(tails.more_than(moments, range, level).at_most)
  })

  SafeCapacity { value, guarantee: tails.more_than(moments, range, value) }
}

// A floor is a capacity of the mirror image.
internal fn safe_floor(moments: Moments, range: Range, risk: Fraction, step: Fraction) -> SafeFloor
    fails Problem {
  mirrored = safe_capacity(moments.negated(), range.negated(), risk, step)
  SafeFloor { value: mirrored.value.neg(), guarantee: mirrored.guarantee }
}
