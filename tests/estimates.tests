import moments { Estimate, Fraction, Moments, Outcome, Quantity, Range }
import ./model { Descriptions, Rows, Steps, Value, Weight, build }
import ./samples { coin, day, power }

fn shaped(skewness: Fraction?, kurtosis: Fraction?, range: Range = Range {}) -> Quantity {
  Quantity.from_moments(
    "x",
    Moments.from_shape(Fraction(10), Fraction(10), skewness, kurtosis),
    range,
  )
}

fn percentile(quantity: Quantity, percent: Int) -> Estimate {
  quantity.approximate_percentile(Fraction(percent, 100))
}

fn exact(value: F64) -> Fraction {
  Fraction.from_float(value) else panic("an estimate is finite")
}

fn is_too_low(quantity: Quantity, point: Fraction, chance: Fraction) -> Bool {
  quantity.chance_at_most(point).at_most.is_below(chance)
}

fn is_too_high(quantity: Quantity, point: Fraction, chance: Fraction) -> Bool {
  quantity.chance_at_least(point).at_most.is_below(Fraction(1).sub(chance))
}

fn rules_out(quantity: Quantity, point: Fraction, chance: Fraction) -> Bool {
  is_too_low(quantity, point, chance) or is_too_high(quantity, point, chance)
}

fn allows(quantity: Quantity, point: Fraction, percent: Int) -> Bool {
  not rules_out(quantity, point, Fraction(percent, 100))
}

fn is_allowed(quantity: Quantity, value: F64, percent: Int) -> Bool {
  allows(quantity, exact(value), percent)
}

test "an estimate says which curve it came from" {
  expect "{percentile(shaped(none, none), 95)}" == "about 26.45 (normal approximation)"
  expect "{percentile(shaped(Fraction(0), Fraction(3)), 5)}"
    == "about -6.449 (normal approximation)"
  expect "{percentile(shaped(Fraction(2), Fraction(9)), 99)}"
    == "about 46.05 (shifted gamma approximation)"
  expect "{percentile(shaped(Fraction(2), none), 10)}"
    == "about 1.054 (shifted gamma approximation)"
  expect "{percentile(shaped(Fraction(0), Fraction(4)), 99)}"
    == "about 35.6 (Cornish-Fisher approximation)"
}

test "Cornish-Fisher is used up to a kurtosis of 6" {
  expect percentile(shaped(Fraction(1), Fraction(6)), 99).method == :cornish_fisher
  expect percentile(shaped(Fraction(1), Fraction(601, 100)), 99).method == :shifted_lognormal
  expect percentile(shaped(Fraction(0), Fraction(601, 100)), 99).method == :normal
}

test "a printed estimate keeps its whole part, and shows no rounding error" {
  large = Quantity.from_moments("x", Moments(Fraction(1_000_000), Fraction(100)))
  expect "{percentile(large, 95)}" == "about 1000016 (normal approximation)"
  centered = Quantity.from_moments("x", Moments(Fraction(0), Fraction(100)))
  expect "{percentile(centered, 50)}" == "about 0 (normal approximation)"
}

test "an estimate that's ruled out is adjusted, and says so" {
  low = percentile(shaped(none, none, Range.non_negative()), 5)
  expect "{low}" == "about 0 (normal approximation, adjusted to the guarantees)"
}

test "estimates rise with the chance, and never contradict a guarantee" (
  start: Rows,
  steps: Steps,
  descriptions: Descriptions,
) {
  quantity = build(start, steps, descriptions[..each(0, 4)]).quantity
  var last = -F64.infinity()
  for percent in [1, 30, 50, 90, 99] {
    value = percentile(quantity, percent).value
    expect value >= last
    last = value
    expect is_allowed(quantity, value, percent)
  }
}

test "a low percentile mirrors a high one" {
  quantity = shaped(Fraction(1), Fraction(each(4, 5)))
  expect percentile(quantity, 5).value == -percentile(quantity.neg(), 95).value
}

test "a Poisson count's estimates are within one of its real percentiles" {
  jobs = Quantity.poisson("jobs", Fraction(20))
  (percent, real) = each((1, 10.0), (5, 13.0), (50, 20.0), (95, 28.0), (99, 31.0))
  expect percentile(jobs, percent).value.is_near(real, 1.0)
}

test "every percentile of a constant is the nearest float" {
  third = percentile(Quantity.constant(Fraction(1, 3)), each(1, 50, 99))
  expect third
    == Estimate { value: 1.0 / 3.0, rounded: "0.3333", method: :normal, is_adjusted: false }
}

test "an extreme skew still gives an estimate in the range" {
  rare = Quantity.poisson("rare", exact(each(1e-3, 1e-20, 1e-300)))
  expect 0.0 <= percentile(rare, each(1, 50, 99)).value <= 0.1
}

test "what can't be estimated is refused" {
  quantity = shaped(none, none)
  expect percentile(quantity, each(-1, 0, 100, 101, 9500)) fails :chance_out_of_range
  expect quantity.approximate_percentile(exact(1e-200).squared()) fails :chance_out_of_range
  expect percentile(quantity.scaled(exact(each(1e307, 1e308))), 99) fails :too_large_for_float

  huge = exact(1e200).squared()
  wide = Quantity.from_moments("wide", Moments.from_shape(Fraction(0), huge))
  expect percentile(wide, 99) fails :too_large_for_float
  expect percentile(shaped(huge, none), 99) fails :too_large_for_float
}

test "an estimate is allowed even if the float nearest to the mean isn't" {
  // The nearest float is just below a third, and so it's out of the range.
  rare = Quantity.poisson("rare", exact(1e-18)).add(Quantity.constant(Fraction(1, 3)))
  (quantity, percent) = if each(true, false) { (rare, 99) } else { (rare.neg(), 1) }
  estimate = percentile(quantity, percent)
  expect is_allowed(quantity, estimate.value, percent) and estimate.is_adjusted
}

type Rarity = Int where 10 <= it <= 40

test "a rare event's estimate is allowed, unless no float is" (
  top: Value,
  bottom: Weight,
  rarity: Rarity,
) {
  rare = Quantity.poisson("rare", exact(0.1.powi(rarity))).scaled(Fraction(each(-1, 1)))
  quantity = rare.add(Quantity.constant(Fraction(top, bottom)))
  mean = quantity.mean().to_float() else panic("the mean is small")
  for percent in [1, 50, 99] {
    value = percentile(quantity, percent).value
    if is_allowed(quantity, value, percent) { continue }
    expect value == mean
    expect [-100.0, 100.0].all(side => not is_allowed(quantity, mean.nextafter(side), percent))
  }
}

test "a printed estimate isn't rounded past a guarantee" {
  shape = Moments(Fraction(1, 2), Fraction(1, 20))
  share = Quantity.from_moments("share", shape, Range { high: Fraction(2, 3) })
  expect "{percentile(share, 99)}"
    == "about 0.6666 (normal approximation, adjusted to the guarantees)"

  // It's guaranteed to be above 1000 more than 99 times in 100.
  steady = Quantity.from_moments("steady", Moments(Fraction(10_004, 10), Fraction(1, 10_000)))
  expect "{percentile(steady, 99)}" == "about 1000.4 (normal approximation)"
}

test "a printed estimate is rounded the other way before it's given more digits" {
  mostly_a_third = Quantity.from_outcomes("x", [
    Outcome { value: Fraction(1, 3), chance: Fraction(9, 10) },
    Outcome { value: Fraction(1), chance: Fraction(1, 10) },
  ])

  expect "{percentile(mostly_a_third, 5)}"
    == "about 0.3334 (shifted gamma approximation, adjusted to the guarantees)"
  expect "{percentile(mostly_a_third.neg(), 95)}"
    == "about -0.3334 (shifted gamma approximation, adjusted to the guarantees)"
}

// The exact number in an estimate's text, which may have an exponent.
fn number_in(estimate: Estimate) -> Fraction {
  text = "{estimate}"
  (digits, exponent) = (text.words().get(1) else panic("a number follows \"about\"")).cut('e')
  power = exponent?.to_int() else 0
  scale = Fraction.parse("1{"0".repeat(power.abs())}") else panic("it's all digits")
  number = Fraction.parse(digits) else panic("it's a decimal")
  if power < 0 { number.div(scale) } else { number.mul(scale) }
}

test "a constant that a decimal can hold is printed in full" {
  text = each("12345.6", "-0.123456", "0.1")
  fixed = Quantity.constant(Fraction.parse(text) else panic("it's a decimal"))
  expect percentile(fixed, each(1, 50, 99)).rounded == text
}

test "a float that prints as more than a limit gives way to its neighbor" {
  // The limit is 1152921504606846976, which as a float prints as 1152921504606847000.
  shape = Moments(Fraction(1 << 59), Fraction(1 << 59).squared())
  huge = Quantity.from_moments("huge", shape, Range { high: Fraction(1 << 60) })
  expect percentile(huge, 99).rounded == "1152921504606846800"
}

type Doublings = Int where -70 <= it <= 70

test "the printed estimates rise, are near the values, and never contradict a guarantee" (
  start: Rows,
  steps: Steps,
  descriptions: Descriptions,
  divisor: Weight,
  offset: i16,
  doublings: Doublings,
) {
  model = build(start, steps, descriptions[..each(0, 4)]).quantity
  if model.variance().is_zero() { return }
  quantity = model.add(Quantity.constant(Fraction(offset)))
    .scaled(exact(2.0.powi(doublings)).div(Fraction(divisor)))

  var last: Fraction? = none
  for percent in [1, 30, 50, 90, 99] {
    estimate = percentile(quantity, percent)
    printed = number_in(estimate)
    expect allows(quantity, printed, percent)
    expect not printed.is_below(last else printed)
    expect printed.to_float() is some(near)
      and near.is_near(estimate.value, estimate.value.abs() / 1000.0)
    last = printed
  }
}

test "a very rare event's far percentile is on the curve that it names" {
  rarity = Fraction(1, 10.pow(18))
  estimate = Quantity.poisson("rare", rarity).approximate_percentile(Fraction(1).sub(rarity))
  expect "{estimate}" == "about 0.4615 (shifted gamma approximation)"
}

test "a count's estimate is adjusted if the guarantee for the next whole number rules it out" {
  // There's at most one chance in ten of 1 or more, so even the mean is ruled out.
  rare = Quantity.poisson("rare", Fraction(1, 10))
  estimate = if each(true, false) { percentile(rare, 80) } else { percentile(rare.neg(), 20) }
  expect estimate.value == 0.0
  expect "{estimate}" == "about 0 (shifted gamma approximation, adjusted to the guarantees)"
}

test "a fair coin's estimate is 0 below the middle, and 1 above it" {
  (percent, value, is_adjusted) = each((40, 0.0, true), (50, 0.5, false), (60, 1.0, true))
  estimate = percentile(coin(), percent)
  expect estimate.value == value and estimate.is_adjusted == is_adjusted
}

test "a count's estimate needn't be whole if the guarantees allow it" {
  expect "{percentile(Quantity.poisson("rare", Fraction(1, 10)), 90)}"
    == "about 0.4649 (shifted gamma approximation)"
  expect "{percentile(Quantity.poisson("jobs", Fraction(3)), 50)}"
    == "about 2.834 (shifted gamma approximation)"
}

// Expects the allowed float that's nearest to the curve's answer, or else the mean.
fn expect_nearest_allowed(quantity: Quantity, chance: Fraction) {
  estimate = quantity.approximate_percentile(chance)
  value = estimate.value
  if rules_out(quantity, exact(value), chance) {
    // No float is allowed if one is too low and the next is too high.
    below = if is_too_low(quantity, exact(value), chance) { value } else { value.nextafter(-1e300) }
    expect is_too_low(quantity, exact(below), chance)
    expect is_too_high(quantity, exact(below.nextafter(1e300)), chance)
    expect quantity.mean().to_float() == value
    return
  }

  // With no range, the same moments have the same curve, and guarantees that allow no less.
  free = Quantity.from_moments("free", quantity.moments).approximate_percentile(chance)
  expect estimate.is_adjusted == (free.is_adjusted or value != free.value)
  expect value == free.value or rules_out(quantity, exact(value.nextafter(free.value)), chance)

  // A larger whole number can be a float, and yet print as another number.
  if quantity.range.is_whole and value.abs() <= 2.0.powi(53) {
    expect not rules_out(quantity, number_in(estimate), chance)
  }
}

type Percent = Int where 1 <= it <= 99

test "an estimate is moved only if it's ruled out, and no further than it has to be" (
  start: Rows,
  steps: Steps,
  descriptions: Descriptions,
  percent: Percent,
) {
  quantity = build(start, steps, descriptions[..each(0, 4)]).quantity
  expect_nearest_allowed(quantity, Fraction(percent, 100))
}

type Digits = Int where 1 <= it <= 30
type Bits = Int where 0 <= it <= 56

// The mean can be nearer to a whole number than floats can tell, or where they skip whole numbers.
test "a count's estimate is the nearest that's allowed, however rare or large the count is" (
  rarity: Digits,
  reach: Digits,
  bits: Bits,
  offset: Value,
) {
  rare = Quantity.poisson("rare", exact(0.1.powi(rarity))).scaled(Fraction(each(-1, 1)))
  quantity = rare.add(Quantity.constant(Fraction((1 << bits) + offset)))
  tail = exact(0.1.powi(reach))
  for chance in [tail, Fraction(1).sub(tail)] { expect_nearest_allowed(quantity, chance) }
}

test "a count's estimate is found even if its mean is a whole number as a float" {
  // The mean is a hair above 5, and at this chance the guarantees allow only 6.
  rare = Quantity.poisson("rare", exact(1e-30)).add(Quantity.constant(Fraction(5)))
  expect rare.approximate_percentile(Fraction(1).sub(exact(1e-31))).value == 6.0
}

test "a count that no float can hold has the float nearest to its mean" {
  odd = Quantity.poisson("rare", Fraction(1, 10)).add(Quantity.constant(Fraction((1 << 53) + 1)))
  expect percentile(odd, 80).value == 2.0.powi(53) + 2.0
}

// The product of fair tables that each grow to `low` or `high` percent. Its moments are worked out
// directly, since multiplying hundreds of tables is too slow for a test that isn't optimized.
fn growth(periods: Size, low: Int, high: Int) -> Quantity {
  averages =
    [1, 2, 3, 4].map(k => power(Fraction(low.pow(k) + high.pow(k), 2 * 100.pow(k)), periods))
  Quantity.from_moments("growth", Moments.from_powers(averages), Range {
    low: power(Fraction(low, 100), periods),
    high: power(Fraction(high, 100), periods),
  })
}

test "thirty years of growth are read from a shifted lognormal" {
  total = growth(360, 96, 105)
  for (per_mille, number) in [
    (1, "0.2772"),
    (10, "0.5588"),
    (50, "1.02"),
    (500, "4.201"),
    (950, "16.99"),
  ] {
    expect "{total.approximate_percentile(Fraction(per_mille, 1000))}"
      == "about {number} (shifted lognormal approximation)"
  }
}

test "a shifted lognormal's estimate is adjusted if it's below the least value" {
  total = growth(30, 90, 125)
  expect "{percentile(total, 50)}" == "about 5.945 (shifted lognormal approximation)"
  expect "{total.approximate_percentile(Fraction(1, 1000))}"
    == "about 0.0424 (shifted lognormal approximation, adjusted to the guarantees)"
}

fn around_100(skewness: Int, kurtosis: Fraction?) -> Quantity {
  shape = Moments.from_shape(Fraction(100), Fraction(10), Fraction(skewness), kurtosis)
  Quantity.from_moments("x", shape)
}

test "a shifted lognormal is mirrored if the skewness is negative" {
  (skewness, percent, number) = each(
    (3, 1, "89.56"),
    (3, 50, "97.24"),
    (3, 99, "137.8"),
    (-3, 1, "62.21"),
    (-3, 50, "102.8"),
    (-3, 99, "110.4"),
  )
  expect "{percentile(around_100(skewness, Fraction(19)), percent)}"
    == "about {number} (shifted lognormal approximation)"
}

test "a kurtosis that's unknown, or just at the limit, keeps the shifted gamma" {
  quantity = around_100(3, if each(true, false) { Fraction(18) } else { none })
  (percent, number) = each((1, "93.33"), (50, "96.04"), (99, "140.5"))
  expect "{percentile(quantity, percent)}" == "about {number} (shifted gamma approximation)"
}

type Sevenths = Int where 10 <= it <= 1000

test "the kurtosis is compared with its limit exactly" (sevenths: Sevenths) {
  skewness = Fraction(each(sevenths, -sevenths), 7)
  limit = Fraction(3).add(Fraction(5 * sevenths * sevenths, 3 * 49))
  expect percentile(shaped(skewness, limit), 50).method == :shifted_gamma
  expect percentile(shaped(skewness, limit.add(exact(1e-40))), 50).method == :shifted_lognormal
}

test "a kurtosis may be too large for a float, and a skewness too small" {
  (huge, tiny) = (exact(1e200).squared(), exact(1e-200).squared())
  expect "{percentile(around_100(3, huge), 99)}" == "about 137.8 (shifted lognormal approximation)"
  expect "{percentile(shaped(tiny, huge), 95)}" == "about 26.45 (shifted lognormal approximation)"
  expect percentile(shaped(huge, huge.squared().times(2)), 99) fails :too_large_for_float
}

test "a shifted lognormal takes the place of no other curve" {
  expect "{percentile(around_100(0, Fraction(19)), 99)}" == "about 123.3 (normal approximation)"
  expect "{percentile(growth(60, 96, 105), 5)}" == "about 0.7377 (Cornish-Fisher approximation)"
  expect "{percentile(day(), 95)}" == "about 402.6 (shifted gamma approximation)"
}

// Finds the real percentile of `growth`, by adding up its outcomes' chances from the least.
fn real_growth(periods: Size, low: Int, high: Int, chance: F64) -> F64 {
  var rises = 0, of_outcome = 0.5.powi(periods), so_far = of_outcome
  while so_far < chance {
    of_outcome *= F64(periods - rises) / F64(rises + 1)
    so_far += of_outcome
    rises += 1
  }

  (F64(low) / 100.0).powi(periods - rises) * (F64(high) / 100.0).powi(rises)
}

type Years = Int where 5 <= it <= 30
type Swing = Int where 1 <= it <= 5

test "an estimate of long-run growth is within a fifth of the real percentile" (
  years: Years,
  fall: Swing,
  rise: Swing,
) {
  (months, low, high) = (12 * years, 100 - fall, 100 + rise)
  total = growth(months, low, high)
  for per_mille in [1, 50, 500, 999] {
    real = real_growth(months, low, high, F64(per_mille) / 1000.0)
    expect total.approximate_percentile(Fraction(per_mille, 1000)).value.is_near(real, real / 5.0)
  }
}
