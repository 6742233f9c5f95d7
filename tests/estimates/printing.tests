// How an estimate is rounded for printing.

import moments { Fraction, Moments, Outcome, Quantity, Range }
import ../model { Descriptions, Rows, Steps, Weight, build }
import ./helpers { exact, number_in, percentile, rules_out }

type Doublings = Int where -70 <= it <= 70

test "a printed estimate keeps its whole part, and shows no rounding error" {
  large = Quantity.from_moments("x", Moments(Fraction(1_000_000), Fraction(100)))
  expect "{percentile(large, 95)}" == "about 1000016 (normal approximation)"
  centered = Quantity.from_moments("x", Moments(Fraction(0), Fraction(100)))
  expect "{percentile(centered, 50)}" == "about 0 (normal approximation)"
}

test "a constant that a decimal can hold is printed in full" {
  text = each("12345.6", "-0.123456", "0.1")
  fixed = Quantity.constant(Fraction.parse(text) else panic("it's a decimal"))
  expect percentile(fixed, each(1, 50, 99)).rounded == text
}

test "a printed estimate isn't rounded past a guarantee" {
  shape = Moments(Fraction(1, 2), Fraction(1, 20))
  share = Quantity.from_moments("share", shape, Range { high: Fraction(2, 3) })
  expect "{percentile(share, 99)}"
    == "about 0.6666 (normal approximation, adjusted to the guarantees)"

  // It's guaranteed to be above 1000 more than 99 times in 100.
  steady = Quantity.from_moments("steady", Moments(Fraction(10_004, 10), Fraction(1, 10_000)))
  expect "{percentile(steady, 99)}" == "about 1000.4 (normal approximation)"
}

test "a printed estimate is rounded the other way before it's given more digits" {
  mostly_a_third = Quantity.from_outcomes("x", [
    Outcome { value: Fraction(1, 3), chance: Fraction(9, 10) },
    Outcome { value: Fraction(1), chance: Fraction(1, 10) },
  ])

  expect "{percentile(mostly_a_third, 5)}"
    == "about 0.3334 (shifted gamma approximation, adjusted to the guarantees)"
  expect "{percentile(mostly_a_third.neg(), 95)}"
    == "about -0.3334 (shifted gamma approximation, adjusted to the guarantees)"
}

test "a float that prints as more than a limit gives way to its neighbor" {
  // The limit is 1152921504606846976, which as a float prints as 1152921504606847000.
  shape = Moments(Fraction(1 << 59), Fraction(1 << 59).squared())
  huge = Quantity.from_moments("huge", shape, Range { high: Fraction(1 << 60) })
  expect percentile(huge, 99).rounded == "1152921504606846800"
}

test "the printed estimates rise, are near the values, and never contradict a guarantee" (
  start: Rows,
  steps: Steps,
  descriptions: Descriptions,
  divisor: Weight,
  offset: i16,
  doublings: Doublings,
) {
  model = build(start, steps, descriptions[..each(0, 4)]).quantity
  if model.variance().is_zero() { return }
  quantity = model.add(Quantity.constant(Fraction(offset)))
    .scaled(exact(2.0.powi(doublings)).div(Fraction(divisor)))

  var last: Fraction? = none
  for percent in [1, 30, 50, 90, 99] {
    estimate = percentile(quantity, percent)
    printed = number_in(estimate)
    expect not rules_out(quantity, printed, Fraction(percent, 100))
    expect not printed.is_below(last else printed)
    expect printed.to_float() is some(near)
      and near.is_near(estimate.value, estimate.value.abs() / 1000.0)
    last = printed
  }
}
