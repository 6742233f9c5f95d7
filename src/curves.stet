// Smooth curves with a mean of 0 and a variance of 1, in floating point. A curve's *score* for a
// tail is the point that has that chance above it. percentiles/choosing.stet says which curve is
// used.

// Below this skewness, a gamma curve is so close to normal that a cubic corrects the difference.
const slight_skewness = 0.05

// The series and the continued fraction converge in fewer terms than this for any shape up to 1600,
// which is that of the slight skewness.
const gamma_terms = 400

// Below this shape, a gamma curve's upper tail is in proportion to the shape. It's found by scaling
// this shape's, since taking the lower tail from 1 would leave too few digits.
const tiny_shape = 1e-8

// Below this skewness, no float can tell a lognormal curve's score from a gamma curve's.
const faint_skewness = 1e-20

// No tail that a float can hold has a normal score outside this.
const normal_reach = 40.0

internal fn normal_score(tail: F64) -> F64 {
  if tail == 0.5 { return 0.0 }  // A search would end a rounding error away.
  last_where(-normal_reach, normal_reach, score => (score / 2.0.sqrt()).erfc() / 2.0 >= tail)
}

// A gamma curve, shifted and scaled, and mirrored if the skewness is negative.
internal fn gamma_score(tail: F64, skewness: F64) -> F64 {
  if skewness.abs() < slight_skewness { return wilson_hilferty(normal_score(tail), skewness) }
  shape = (2.0 / skewness).powi(2)
  point = last_where(0.0, F64.max_value(), x => {
    (below, above) = gamma_tails(max(shape, tiny_shape), x)
    if skewness > 0.0 { above * min(shape / tiny_shape, 1.0) >= tail } else { below <= tail }
  })

  (point - shape) * skewness / 2.0
}

// The cube is multiplied out, so that a tiny skewness loses no digits.
fn wilson_hilferty(score: F64, skewness: F64) -> F64 {
  centered = score - skewness / 6.0
  bend = centered * skewness / 6.0
  centered * (1.0 + bend + bend * bend / 3.0)
}

// Returns the chances below and above x. The one on x's side of shape + 1 is found directly, to
// keep its digits.
fn gamma_tails(shape: F64, x: F64) -> (F64, F64) {
  scale = (shape * x.ln() - x - (shape + 1.0).ln_gamma()).exp()
  if x < shape + 1.0 {
    var series = 1.0
    for n in reverse 1..gamma_terms { series = 1.0 + series * x / (shape + F64(n)) }
    return (scale * series, 1.0 - scale * series)
  }

  var rest = 0.0
  for n in reverse 1..gamma_terms {
    rest = F64(n) * (shape - F64(n)) / (x - shape + F64(2 * n + 1) + rest)
  }

  above = scale * shape / (x - shape + 1.0 + rest)
  (1.0 - above, above)
}

// A lognormal curve, shifted and scaled, and mirrored if the skewness is negative.
internal fn lognormal_score(tail: F64, skewness: F64) -> F64 {
  // The square of a faint skewness could round to 0.
  if skewness.abs() < faint_skewness { return gamma_score(tail, skewness) }

  // Before the shift, the curve's deviation is `ratio` times its mean, and its skewness is ratio³ +
  // 3 ratio. `spread` is the deviation of its logarithm. Negating both mirrors the curve.
  ratio = 2.0 * ((skewness / 2.0).asinh() / 3.0).sinh()
  spread = (ratio * ratio).log1p().sqrt().copysign(ratio)
  (spread * (normal_score(tail) - spread / 2.0)).expm1() / ratio
}

// Cornish and Fisher's correction to a normal score, which is a cubic with these coefficients.
internal fn cornish_fisher_cubic(skewness: F64, excess: F64) -> [F64; 4] {
  square = skewness * skewness
  [
    -skewness / 6.0,
    1.0 - excess / 8.0 + 5.0 * square / 36.0,
    skewness / 6.0,
    excess / 24.0 - square / 18.0,
  ]
}

internal fn cornish_fisher_score(tail: F64, skewness: F64, excess: F64) -> F64 {
  [constant, linear, square, cube] = cornish_fisher_cubic(skewness, excess)
  score = normal_score(tail)
  constant + score * (linear + score * (square + score * cube))
}

// Returns the last float on the way from `start` to `end` that passes the test, by bisection. The
// test is taken to pass at `start` and to fail at `end`, which may be in either direction.
internal fn last_where(start: F64, end: F64, passes: fn(F64) -> Bool) -> F64 {
  var inside = i128(start.ordered_bits()), outside = i128(end.ordered_bits())
  while max(inside - outside, outside - inside) > 1 {
    decreases max(inside - outside, outside - inside)

    middle = (inside + outside) / 2
    if passes(F64.from_ordered_bits(u64(middle))) { inside = middle } else { outside = middle }
  }

  F64.from_ordered_bits(u64(inside))
}
