// How arithmetic keeps to the multiples of a step.

part of multiples

spec fn count_of(multiple: Fraction, step: Fraction) -> Int {
  require is_multiple(multiple, step)
  claim multiple.is_ratio(result * step.top(), step.bottom())

  multiple.top() * step.bottom() / (multiple.bottom() * step.top())
}

internal proof fn step_is_multiple(step: Fraction) {
  require step.top() > 0
  claim is_multiple(step, step)
}

proof fn sum_is_multiple(sum: Fraction, a: Fraction, b: Fraction, step: Fraction) {
  require sum.is_sum(a, b), is_multiple(a, step), is_multiple(b, step)

  about sum.is_sum(a, b), is_multiple(a, step), is_multiple(b, step)
  claim is_multiple(sum, step)

  (of_a, of_b) = (count_of(a, step), count_of(b, step))
  ratio_sum(sum, a, b, of_a * step.top(), of_b * step.top(), step.bottom())
}

internal proof fn negation_is_multiple(negation: Fraction, a: Fraction, step: Fraction) {
  require negation.top() == -a.top(), negation.bottom() == a.bottom(), is_multiple(a, step)
  claim is_multiple(negation, step)
}

proof fn rounding_is_upward(
  number: Fraction,
  step: Fraction,
  steps: Fraction,
  count: Fraction,
  multiple: Fraction,
) {
  require step.top() > 0, steps.is_quotient(number, step), count.is_ceiling_of(steps)
  require multiple.is_product(count, step)
  claim number.is_at_most(multiple)

  (top, bottom) = (number.top() * step.bottom(), number.bottom() * step.top())
  ratio_compare(steps, top, bottom, count.top(), 1)
  ratio_compare(multiple, count.top() * step.top(), step.bottom(), number.top(), number.bottom())
}
