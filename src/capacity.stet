// The levels that a quantity is guaranteed to pass with no more than a given risk.

part proofs/safe_levels

import ./fraction { Fraction, negation_distributes, negation_undoes }
import ./multiples { is_multiple, least_multiple, negation_is_multiple }
import ./problem { Problem }
import ./proofs/lemmas/ratios { is_over, larger_covers }
import ./proofs/lemmas/tables { Table }
import ./range { Range }
import ./summary { Moments }
import ./tails { Guarantee }

// The guarantee is for the chance of being strictly more than `value`.
pub data SafeCapacity { value: Fraction, guarantee: Guarantee }

// The guarantee is for the chance of being strictly less than `value`.
pub data SafeFloor { value: Fraction, guarantee: Guarantee }

pub SafeCapacity is Shown {
  fn text(self) -> Text {
    "{@value.to_exact_text()}, exceeded with a chance of {@guarantee}"
  }
}

pub SafeFloor is Shown {
  fn text(self) -> Text {
    "{@value.to_exact_text()}, missed with a chance of {@guarantee}"
  }
}

internal fn safe_capacity(
  moments: Moments,
  range: Range,
  risk: Fraction,
  step: Fraction,
) -> SafeCapacity fails Problem {
  claim if succeeds { is_multiple(result.value, step) }
  claim if succeeds {
    result.guarantee == tails.more_than(moments, range, result.value)
  }

  claim if succeeds { not risk.is_below(result.guarantee.at_most) }
  claim if succeeds {
    risk.is_below(tails.more_than(moments, range, result.value.sub(step)).at_most)
  }

  if risk.is_negative() or not risk.is_below(Fraction(1)) { fail Problem.risk_out_of_range }
  if not step.is_positive() { fail Problem.step_not_positive }
  if risk.is_zero() and not tails.reaches_zero(moments, range) { fail Problem.risk_never_zero }

  // A guarantee is 1 well below the mean. From there it only falls, to 0 or toward it.
  value = least_multiple(step, moments.mean, level => {
    not risk.is_below(tails.more_than(moments, range, level).at_most)
  })

  SafeCapacity { value, guarantee: tails.more_than(moments, range, value) }
}

// A floor is a capacity of the mirror image.
internal fn safe_floor(moments: Moments, range: Range, risk: Fraction, step: Fraction) -> SafeFloor
    fails Problem {
  claim if succeeds { is_multiple(result.value, step) }
  claim if succeeds and tails.less_than(moments, range, result.value) returns guarantee {
    result.guarantee == guarantee
  }

  claim if succeeds { not risk.is_below(result.guarantee.at_most) }
  claim if succeeds and tails.less_than(moments, range, result.value.add(step)) returns tighter {
    not tighter.at_most.is_at_most(risk)
  }

  mirrored = safe_capacity(moments.negated(), range.negated(), risk, step)
  value = mirrored.value.neg()
  proof negation_is_multiple(value, mirrored.value, step)
  proof negation_undoes(mirrored.value, value)
  proof negation_distributes(mirrored.value, value, step)
  SafeFloor { value, guarantee: mirrored.guarantee }
}

// The claims are written in terms of this definition.

pub spec fn is_risk(risk: Fraction) -> Bool { 0 <= risk.top() < risk.bottom() }
