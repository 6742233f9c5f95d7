import math { tau }

test "normal scores match the published ones" {
  expect normal_score(0.5).is_near(0.0, 1e-12)
  expect normal_score(0.025).is_near(1.959963984540054, 1e-12)
  expect normal_score(1e-9).is_near(5.997807015007687, 1e-12)
}

test "a gamma curve with a skewness of 2 is an exponential" {
  tail = each(0.5, 0.2, 0.01, 1e-12, 1e-200)
  expect gamma_score(tail, 2.0).is_near(-tail.ln() - 1.0, 1e-9)
  expect gamma_score(tail, -2.0).is_near(1.0 + (-tail).log1p(), 1e-9)
}

// A chi-square curve is a gamma, whose mean is its degrees of freedom.
fn chi_square(tail: F64, degrees: F64) -> F64 {
  degrees + (2.0 * degrees).sqrt() * gamma_score(tail, (8.0 / degrees).sqrt())
}

test "gamma scores match the published chi-square ones" {
  expect chi_square(0.5, 1.0).is_near(0.455, 0.001)
  expect chi_square(0.05, 1.0).is_near(3.841, 0.001)
  expect chi_square(0.01, 10.0).is_near(23.209, 0.001)
  expect chi_square(0.05, 100.0).is_near(124.342, 0.001)
}

test "the two ways to find a gamma score agree where they meet" {
  tail = each(0.5, 0.48, 0.1, 0.001)
  skewness = each(slight_skewness, -slight_skewness)
  expect gamma_score(tail, skewness).is_near(gamma_score(tail, skewness * 0.999999), 0.001)
}

test "Cornish and Fisher's correction matches its usual form" {
  (z, skewness, excess) = (normal_score(0.01), 0.5, 1.0)
  usual = z
    + skewness * (z * z - 1.0) / 6.0
    + excess * (z * z * z - 3.0 * z) / 24.0
    - skewness * skewness * (2.0 * z * z * z - 5.0 * z) / 36.0
  expect cornish_fisher_score(0.01, skewness, excess).is_near(usual, 1e-12)
}

test "a slight skew moves a normal score by its first correction" {
  skewness = each(1e-3, -1e-3, 1e-9, 1e-200)
  z = normal_score(0.01)
  expect gamma_score(0.01, skewness).is_near(z + skewness * (z * z - 1.0) / 6.0, 1e-6)
}

test "Wilson and Hilferty's cube matches its usual form" {
  (z, skewness) = (3.0, 0.04)
  usual = 2.0 / skewness * ((1.0 + skewness * z / 6.0 - skewness * skewness / 36.0).powi(3) - 1.0)
  expect wilson_hilferty(z, skewness).is_near(usual, 1e-12)
}

// A gamma curve's chance above a point, by Simpson's rule on the logarithm.
fn integrated_tail(shape: F64, point: F64) -> F64 {
  steps = 1000
  width = (1.0 + 40.0 * max(shape.sqrt(), 1.0) / point).ln() / F64(steps)
  var sum = 0.0
  for step in 0..=steps {
    u = point.ln() + F64(step) * width
    weight = if step == 0 or step == steps { 1.0 } else if step % 2 == 1 { 4.0 } else { 2.0 }
    sum += weight * (shape * u - u.exp() - shape.ln_gamma()).exp()
  }

  sum * width / 3.0
}

// This takes the skewness up to 1e148, where the tails are about the smallest that a float holds.
type Doublings = Int where 0 <= it <= 497
type Sixteenths = Int where 1 <= it <= 160

test "a gamma score has its tail above it, whatever the skewness" (
  doublings: Doublings,
  reach: Sixteenths,
) {
  skewness = slight_skewness * 2.0.powi(doublings)
  shape = 4.0 / (skewness * skewness)
  distance = F64(reach) / 16.0 * max(shape.sqrt(), 1.0)
  score = distance / shape.sqrt()
  expect gamma_score(integrated_tail(shape, shape + distance), skewness)
    .is_near(score, score * 1e-5)
}

test "a lognormal curve has the mean, the variance and the skewness that it's fitted to" {
  skewness = each(0.01, 0.5, 3.0, 40.0) * each(1.0, -1.0)

  // This is the trapezoid rule, over the normal curve that the scores are made from.
  var averages = [0.0; 4]
  for step in -80..=80 {
    z = F64(step) / 4.0
    side = 1.0.copysign(z)
    score = side * lognormal_score((z.abs() / 2.0.sqrt()).erfc() / 2.0, side * skewness)
    weight = (-z * z / 2.0).exp() / tau.sqrt() / 4.0
    for k in 0..4 { averages[k] += weight * score.powi(k) }
  }

  for k, expected in [1.0, 0.0, 1.0, skewness] { expect averages[k].is_near(expected, 1e-9) }
}

test "a slight skew moves a lognormal score by its first correction" {
  skewness = each(1e-4, 1e-12, faint_skewness, 1e-160, 1e-300, 0.0) * each(1.0, -1.0)
  z = normal_score(0.01)
  expect lognormal_score(0.01, skewness).is_near(z + skewness * (z * z - 1.0) / 6.0, 1e-8)
  expect lognormal_score(0.5, skewness).is_near(-skewness / 6.0, skewness.abs() * 1e-8)
}

// This takes the skewness up to 1.5e308, which is nearly the largest float.
type Hundredths = Int where 1 <= it <= 2175

test "a lognormal score matches its usual form, whatever the skewness" (hundredths: Hundredths) {
  (spread, tail) = (F64(hundredths) / 100.0, each(0.5, 0.01, 1e-300))
  mean = (spread * spread / 2.0).exp()
  ratio = (mean * mean - 1.0).sqrt()
  side = each(1.0, -1.0)
  usual = side * ((side * spread * normal_score(tail) - mean.ln()).exp() - 1.0) / ratio
  expect lognormal_score(tail, side * (mean * mean + 2.0) * ratio)
    .is_near(usual, usual.abs() * 1e-8)
}
