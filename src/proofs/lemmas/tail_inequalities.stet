// The inequalities behind the tail bounds, for any table of whole numbers.

import ./tables { Row, has_central, has_weights, square, sum0, sum1, sum2, sum3, sum4, tail }

pub proof fn tail_is_a_part(rows: [Row], gap: Int) {
  require has_weights(rows)
  claim 0 <= tail(rows, gap) <= sum0(rows)
  claim if every row in rows { row.distance < gap } { tail(rows, gap) == 0 }
}

pub proof fn tail_shrinks(rows: [Row], gap: Int) {
  require has_weights(rows)
  claim tail(rows, gap + 1) <= tail(rows, gap)
}

pub proof fn markov_holds(rows: [Row], low: Int, gap: Int) {
  require has_weights(rows), every row in rows { row.distance >= low }
  claim tail(rows, gap) * (gap - low) <= sum1(rows) - low * sum0(rows)
  decreases rows.size

  if rows.size > 0 { markov_holds(rows[..rows.size - 1], low, gap) }
}

spec fn quadratic(a: Int, b: Int, c: Int, y: Int) -> Int { a + b * y + c * y * y }

// The weighted sum of a quadratic's squares, multiplied out.
spec fn squares(rows: [Row], a: Int, b: Int, c: Int) -> Int {
  a * a * sum0(rows)
    + 2 * a * b * sum1(rows)
    + (b * b + 2 * a * c) * sum2(rows)
    + 2 * b * c * sum3(rows)
    + c * c * sum4(rows)
}

// Both bounds below come from this, each with a quadratic that's large all through the tail.
proof fn squares_cover_tail(rows: [Row], a: Int, b: Int, c: Int, gap: Int, least: Int) {
  require has_weights(rows), least >= 0
  require least == 0 or every row in rows {
    if row.distance >= gap { quadratic(a, b, c, row.distance) >= least }
  }

  claim tail(rows, gap) * square(least) <= squares(rows, a, b, c)
  decreases rows.size

  if rows.size == 0 { return }
  earlier = rows[..rows.size - 1]
  row = rows[rows.size - 1]
  squares_cover_tail(earlier, a, b, c, gap, least)
  height = quadratic(a, b, c, row.distance)
  squares_grow(rows, a, b, c)
  prove if row.distance >= gap { row.weight * square(height) >= row.weight * square(least) }
}

proof fn squares_grow(rows: [Row], a: Int, b: Int, c: Int) {
  require rows.size > 0

  spec row = rows[rows.size - 1]
  claim squares(rows, a, b, c)
    == squares(rows[..rows.size - 1], a, b, c)
      + row.weight * square(quadratic(a, b, c, row.distance))
}

// In the rest, v, t and f are the variance and the third and fourth central moments.

pub proof fn cantelli_holds(rows: [Row], v: Int, gap: Int) {
  require has_weights(rows), gap > 0, v >= 0, sum1(rows) == 0, sum2(rows) == v * sum0(rows)
  claim tail(rows, gap) * (v + gap * gap) <= v * sum0(rows)

  squares_cover_tail(rows, v, gap, 0, gap, v + gap * gap)
}

// These two are the code's `height` and `slack`, times the variance.
pub spec fn height_at(v: Int, t: Int, y: Int) -> Int { v * y * y - t * y - v * v }

pub spec fn slack_of(v: Int, t: Int, f: Int) -> Int { f * v - v * v * v - t * t }

pub proof fn pearson_holds(rows: [Row], v: Int, t: Int, f: Int) {
  require has_weights(rows), sum0(rows) > 0, v > 0, has_central(rows, v, t, f)
  claim slack_of(v, t, f) >= 0

  squares_cover_tail(rows, -v * v, -t, v, 0, 0)
  prove squares(rows, -v * v, -t, v) == sum0(rows) * v * slack_of(v, t, f)
}

proof fn height_rises(v: Int, t: Int, gap: Int, y: Int) {
  require v > 0, 0 < gap <= y, height_at(v, t, gap) > 0
  claim height_at(v, t, y) >= height_at(v, t, gap)

  // The difference of the two heights factors into these, and neither is negative.
  prove (y - gap) * (v * y + v * gap - t) >= 0
}

proof fn kernel_rises(v: Int, t: Int, slack: Int, height: Int, gap: Int, y: Int) {
  require v > 0, gap > 0, slack >= 0, height == height_at(v, t, gap), height > 0
  claim if y >= gap {
    quadratic(slack * v - height * v * v, slack * gap - height * t, height * v, y)
      >= slack * (v + gap * gap) + height * height
  }

  if y < gap { return }
  height_rises(v, t, gap, y)
}

proof fn kernel_squares(rows: [Row], v: Int, t: Int, f: Int, slack: Int, height: Int, gap: Int) {
  require has_central(rows, v, t, f), slack == slack_of(v, t, f)
  claim squares(rows, slack * v - height * v * v, slack * gap - height * t, height * v)
    == sum0(rows) * slack * v * (slack * (v + gap * gap) + height * height)
}

proof fn cancel(part: Int, most: Int, factor: Int) {
  require factor > 0, part * square(factor) <= most * factor
  claim part * factor <= most
}

pub proof fn four_moments_hold(
  rows: [Row],
  v: Int,
  t: Int,
  f: Int,
  slack: Int,
  height: Int,
  gap: Int,
) {
  require has_weights(rows), v > 0, gap > 0, has_central(rows, v, t, f)
  require slack == slack_of(v, t, f), slack >= 0, height == height_at(v, t, gap), height > 0

  spec least = slack * (v + gap * gap) + height * height
  claim least > 0 and tail(rows, gap) * least <= sum0(rows) * slack * v

  a = slack * v - height * v * v
  b = slack * gap - height * t
  prove every row in rows {
    if row.distance >= gap { quadratic(a, b, height * v, row.distance) >= least }
  } by {
    kernel_rises(v, t, slack, height, gap, row.distance)
  }

  squares_cover_tail(rows, a, b, height * v, gap, least)
  kernel_squares(rows, v, t, f, slack, height, gap)
  cancel(tail(rows, gap), sum0(rows) * slack * v, least)
}
