// How an estimate is moved if the guarantees rule it out.

import moments { Estimate, Fraction, Quantity, Range }
import ../model { Descriptions, Rows, Steps, Value, Weight, build }
import ../samples { coin }
import ./helpers { exact, is_too_high, is_too_low, number_in, percentile, rules_out, shaped }

type Percent = Int where 1 <= it <= 99
type Rarity = Int where 10 <= it <= 40
type Digits = Int where 1 <= it <= 30
type Bits = Int where 0 <= it <= 56

// Expects the allowed float that's nearest to the curve's answer, or else the mean.
fn expect_nearest_allowed(quantity: Quantity, chance: Fraction) {
  estimate = quantity.approximate_percentile(chance)
  value = estimate.value
  if rules_out(quantity, exact(value), chance) {
    // No float is allowed if one is too low and the next is too high.
    below = if is_too_low(quantity, exact(value), chance) { value } else { value.nextafter(-1e300) }
    expect is_too_low(quantity, exact(below), chance)
    expect is_too_high(quantity, exact(below.nextafter(1e300)), chance)
    expect quantity.mean().to_float() == value
    return
  }

  // With no range, the same moments have the same curve, and guarantees that allow no less.
  free = Quantity.from_moments("free", quantity.moments).approximate_percentile(chance)
  expect estimate.is_adjusted == (free.is_adjusted or value != free.value)
  expect value == free.value or rules_out(quantity, exact(value.nextafter(free.value)), chance)

  // A larger whole number can be a float, and yet print as another number.
  if quantity.range.is_whole and value.abs() <= 2.0.powi(53) {
    expect not rules_out(quantity, number_in(estimate), chance)
  }
}

test "an estimate that's ruled out is adjusted, and says so" {
  low = percentile(shaped(none, none, range: Range.non_negative()), 5)
  expect "{low}" == "about 0 (normal approximation, adjusted to the guarantees)"
}

test "estimates rise with the chance, and never contradict a guarantee" (
  start: Rows,
  steps: Steps,
  descriptions: Descriptions,
) {
  quantity = build(start, steps, descriptions[..each(0, 4)]).quantity
  var last = -F64.infinity()
  for percent in [1, 30, 50, 90, 99] {
    value = percentile(quantity, percent).value
    expect value >= last
    last = value
    expect not rules_out(quantity, exact(value), Fraction(percent, 100))
  }
}

test "an estimate is moved only if it's ruled out, and no further than it has to be" (
  start: Rows,
  steps: Steps,
  descriptions: Descriptions,
  percent: Percent,
) {
  quantity = build(start, steps, descriptions[..each(0, 4)]).quantity
  expect_nearest_allowed(quantity, Fraction(percent, 100))
}

test "an extreme skew still gives an estimate in the range" {
  rare = Quantity.poisson("rare", exact(each(1e-3, 1e-20, 1e-300)))
  expect 0.0 <= percentile(rare, each(1, 50, 99)).value <= 0.1
}

// Quantities whose guarantees leave room for few floats, or none.

test "every percentile of a constant is the nearest float" {
  third = percentile(Quantity.constant(Fraction(1, 3)), each(1, 50, 99))
  expect third
    == Estimate { value: 1.0 / 3.0, rounded: "0.3333", method: :normal, is_adjusted: false }
}

test "an estimate is allowed even if the float nearest to the mean isn't" {
  // The nearest float is just below a third, and so it's out of the range.
  rare = Quantity.poisson("rare", exact(1e-18)).add(Quantity.constant(Fraction(1, 3)))
  (quantity, percent) = if each(true, false) { (rare, 99) } else { (rare.neg(), 1) }
  estimate = percentile(quantity, percent)
  expect not rules_out(quantity, exact(estimate.value), Fraction(percent, 100))
  expect estimate.is_adjusted
}

test "a rare event's estimate is allowed, unless no float is" (
  top: Value,
  bottom: Weight,
  rarity: Rarity,
) {
  rare = Quantity.poisson("rare", exact(0.1.powi(rarity))).scaled(Fraction(each(-1, 1)))
  quantity = rare.add(Quantity.constant(Fraction(top, bottom)))
  mean = quantity.mean().to_float() else panic("the mean is small")
  for percent in [1, 50, 99] {
    (value, chance) = (percentile(quantity, percent).value, Fraction(percent, 100))
    if not rules_out(quantity, exact(value), chance) { continue }
    expect value == mean
    expect [-100.0, 100.0].all(side => rules_out(quantity, exact(mean.nextafter(side)), chance))
  }
}

// Quantities that are known to be whole.

test "a count's estimate is adjusted if the guarantee for the next whole number rules it out" {
  // There's at most one chance in ten of 1 or more, so even the mean is ruled out.
  rare = Quantity.poisson("rare", Fraction(1, 10))
  estimate = if each(true, false) { percentile(rare, 80) } else { percentile(rare.neg(), 20) }
  expect estimate.value == 0.0
  expect "{estimate}" == "about 0 (shifted gamma approximation, adjusted to the guarantees)"
}

test "a fair coin's estimate is 0 below the middle, and 1 above it" {
  (percent, value, is_adjusted) = each((40, 0.0, true), (50, 0.5, false), (60, 1.0, true))
  estimate = percentile(coin(), percent)
  expect estimate.value == value and estimate.is_adjusted == is_adjusted
}

test "a count's estimate needn't be whole if the guarantees allow it" {
  expect "{percentile(Quantity.poisson("rare", Fraction(1, 10)), 90)}"
    == "about 0.4649 (shifted gamma approximation)"
  expect "{percentile(Quantity.poisson("jobs", Fraction(3)), 50)}"
    == "about 2.834 (shifted gamma approximation)"
}

// The mean can be nearer to a whole number than floats can tell, or where they skip whole numbers.
test "a count's estimate is the nearest that's allowed, however rare or large the count is" (
  rarity: Digits,
  reach: Digits,
  bits: Bits,
  offset: Value,
) {
  rare = Quantity.poisson("rare", exact(0.1.powi(rarity))).scaled(Fraction(each(-1, 1)))
  quantity = rare.add(Quantity.constant(Fraction((1 << bits) + offset)))
  tail = exact(0.1.powi(reach))
  for chance in [tail, Fraction(1).sub(tail)] { expect_nearest_allowed(quantity, chance) }
}

test "a count's estimate is found even if its mean is a whole number as a float" {
  // The mean is a hair above 5, and at this chance the guarantees allow only 6.
  rare = Quantity.poisson("rare", exact(1e-30)).add(Quantity.constant(Fraction(5)))
  expect rare.approximate_percentile(Fraction(1).sub(exact(1e-31))).value == 6.0
}

test "a count that no float can hold has the float nearest to its mean" {
  odd = Quantity.poisson("rare", Fraction(1, 10)).add(Quantity.constant(Fraction((1 << 53) + 1)))
  expect percentile(odd, 80).value == 2.0.powi(53) + 2.0
}
