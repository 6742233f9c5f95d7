// Which curve an estimate is read from, and what that curve gives.

import moments { Fraction, Moments, Quantity }
import ./helpers { exact, percentile, shaped }

type Sevenths = Int where 10 <= it <= 1000

test "an estimate says which curve it came from" {
  expect "{percentile(shaped(none, none), 95)}" == "about 26.45 (normal approximation)"
  expect "{percentile(shaped(Fraction(0), Fraction(3)), 5)}"
    == "about -6.449 (normal approximation)"
  expect "{percentile(shaped(Fraction(2), Fraction(9)), 99)}"
    == "about 46.05 (shifted gamma approximation)"
  expect "{percentile(shaped(Fraction(2), none), 10)}"
    == "about 1.054 (shifted gamma approximation)"
  expect "{percentile(shaped(Fraction(0), Fraction(4)), 99)}"
    == "about 35.6 (Cornish-Fisher approximation)"
}

test "Cornish-Fisher is used up to a kurtosis of 6" {
  expect percentile(shaped(Fraction(1), Fraction(6)), 99).method == :cornish_fisher
  expect percentile(shaped(Fraction(1), Fraction(601, 100)), 99).method == :shifted_lognormal
  expect percentile(shaped(Fraction(0), Fraction(601, 100)), 99).method == :normal
}

test "a kurtosis that's unknown, or just at the limit, keeps the shifted gamma" {
  quantity = shaped(Fraction(3), if each(true, false) { Fraction(18) } else { none }, mean: 100)
  (percent, number) = each((1, "93.33"), (50, "96.04"), (99, "140.5"))
  expect "{percentile(quantity, percent)}" == "about {number} (shifted gamma approximation)"
}

test "the kurtosis is compared with its limit exactly" (sevenths: Sevenths) {
  skewness = Fraction(each(sevenths, -sevenths), 7)
  limit = Fraction(3).add(Fraction(5 * sevenths * sevenths, 3 * 49))
  expect percentile(shaped(skewness, limit), 50).method == :shifted_gamma
  expect percentile(shaped(skewness, limit.add(exact(1e-40))), 50).method == :shifted_lognormal
}

test "a shifted lognormal is mirrored if the skewness is negative" {
  (skewness, percent, number) = each(
    (3, 1, "89.56"),
    (3, 50, "97.24"),
    (3, 99, "137.8"),
    (-3, 1, "62.21"),
    (-3, 50, "102.8"),
    (-3, 99, "110.4"),
  )
  expect "{percentile(shaped(Fraction(skewness), Fraction(19), mean: 100), percent)}"
    == "about {number} (shifted lognormal approximation)"
}

test "a low percentile mirrors a high one" {
  quantity = shaped(Fraction(1), Fraction(each(4, 5)))
  expect percentile(quantity, 5).value == -percentile(quantity.neg(), 95).value
}

test "a Poisson count's estimates are within one of its real percentiles" {
  jobs = Quantity.poisson("jobs", Fraction(20))
  (percent, real) = each((1, 10.0), (5, 13.0), (50, 20.0), (95, 28.0), (99, 31.0))
  expect percentile(jobs, percent).value.is_near(real, 1.0)
}

test "a very rare event's far percentile is on the curve that it names" {
  rarity = Fraction(1, 10.pow(18))
  estimate = Quantity.poisson("rare", rarity).approximate_percentile(Fraction(1).sub(rarity))
  expect "{estimate}" == "about 0.4615 (shifted gamma approximation)"
}

test "a kurtosis may be too large for a float, and a skewness too small" {
  (huge, tiny) = (exact(1e200).squared(), exact(1e-200).squared())
  heavy = shaped(Fraction(3), huge, mean: 100)
  expect "{percentile(heavy, 99)}" == "about 137.8 (shifted lognormal approximation)"
  expect "{percentile(shaped(tiny, huge), 95)}" == "about 26.45 (shifted lognormal approximation)"
  expect percentile(shaped(huge, huge.squared().times(2)), 99) fails :too_large_for_float
}

test "what can't be estimated is refused" {
  quantity = shaped(none, none)
  expect percentile(quantity, each(-1, 0, 100, 101, 9500)) fails :chance_out_of_range
  expect quantity.approximate_percentile(exact(1e-200).squared()) fails :chance_out_of_range
  expect percentile(quantity.scaled(exact(each(1e307, 1e308))), 99) fails :too_large_for_float

  huge = exact(1e200).squared()
  wide = Quantity.from_moments("wide", Moments.from_shape(Fraction(0), huge))
  expect percentile(wide, 99) fails :too_large_for_float
  expect percentile(shaped(huge, none), 99) fails :too_large_for_float
}
