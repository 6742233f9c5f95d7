// Long-run growth, which is what the shifted lognormal is for.

import moments { Fraction, Moments, Quantity, Range }
import ../samples { day, power }
import ./helpers { percentile, shaped }

type Years = Int where 5 <= it <= 30
type Swing = Int where 1 <= it <= 5

// The product of fair tables that each grow to `low` or `high` percent. Its moments are worked out
// directly, since multiplying hundreds of tables is too slow for a test that isn't optimized.
fn growth(periods: Size, low: Int, high: Int) -> Quantity {
  averages =
    [1, 2, 3, 4].map(k => power(Fraction(low.pow(k) + high.pow(k), 2 * 100.pow(k)), periods))
  Quantity.from_moments("growth", Moments.from_powers(averages), Range {
    low: power(Fraction(low, 100), periods),
    high: power(Fraction(high, 100), periods),
  })
}

// Finds the real percentile of `growth`, by adding up its outcomes' chances from the least.
fn real_growth(periods: Size, low: Int, high: Int, chance: F64) -> F64 {
  var rises = 0, of_outcome = 0.5.powi(periods), so_far = of_outcome
  while so_far < chance {
    of_outcome *= F64(periods - rises) / F64(rises + 1)
    so_far += of_outcome
    rises += 1
  }

  (F64(low) / 100.0).powi(periods - rises) * (F64(high) / 100.0).powi(rises)
}

test "thirty years of growth are read from a shifted lognormal" {
  total = growth(360, 96, 105)
  for (per_mille, number) in [
    (1, "0.2772"),
    (10, "0.5588"),
    (50, "1.02"),
    (500, "4.201"),
    (950, "16.99"),
  ] {
    expect "{total.approximate_percentile(Fraction(per_mille, 1000))}"
      == "about {number} (shifted lognormal approximation)"
  }
}

test "a shifted lognormal's estimate is adjusted if it's below the least value" {
  total = growth(30, 90, 125)
  expect "{percentile(total, 50)}" == "about 5.945 (shifted lognormal approximation)"
  expect "{total.approximate_percentile(Fraction(1, 1000))}"
    == "about 0.0424 (shifted lognormal approximation, adjusted to the guarantees)"
}

test "a shifted lognormal takes the place of no other curve" {
  even = shaped(Fraction(0), Fraction(19), mean: 100)
  expect "{percentile(even, 99)}" == "about 123.3 (normal approximation)"
  expect "{percentile(growth(60, 96, 105), 5)}" == "about 0.7377 (Cornish-Fisher approximation)"
  expect "{percentile(day(), 95)}" == "about 402.6 (shifted gamma approximation)"
}

test "an estimate of long-run growth is within a fifth of the real percentile" (
  years: Years,
  fall: Swing,
  rise: Swing,
) {
  (months, low, high) = (12 * years, 100 - fall, 100 + rise)
  total = growth(months, low, high)
  for per_mille in [1, 50, 500, 999] {
    real = real_growth(months, low, high, F64(per_mille) / 1000.0)
    expect total.approximate_percentile(Fraction(per_mille, 1000)).value.is_near(real, real / 5.0)
  }
}
