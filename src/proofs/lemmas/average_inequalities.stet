// The inequalities behind the limits on an average, for any table of whole numbers. In them, v and
// f are the variance and the fourth central moment.

import ./tables { Row, has_weights, mirrored, square, sum0, sum1, sum2, sum4 }

// The weighted sum of how far the outcomes are past a capacity that's `gap` above the mean.
pub spec fn overtime(rows: [Row], gap: Int) -> Int {
  rows.sum(row => row.weight * max(row.distance - gap, 0))
}

// The same for how far they're short of it.
pub spec fn idle_time(rows: [Row], gap: Int) -> Int {
  rows.sum(row => row.weight * max(gap - row.distance, 0))
}

pub proof fn mirrored_overtime(rows: [Row], gap: Int) {
  claim overtime(mirrored(rows), -gap) == idle_time(rows, gap)
}

proof fn idle_time_differs(rows: [Row], gap: Int) {
  claim overtime(rows, gap) == idle_time(rows, gap) + sum1(rows) - gap * sum0(rows)
  decreases rows.size

  if rows.size > 0 { idle_time_differs(rows[..rows.size - 1], gap) }
}

pub proof fn low_end_holds(rows: [Row], low: Int, gap: Int) {
  require has_weights(rows), every row in rows { row.distance >= low }
  claim overtime(rows, gap) <= sum1(rows) - min(low, gap) * sum0(rows)
  decreases rows.size

  if rows.size > 0 { low_end_holds(rows[..rows.size - 1], low, gap) }
}

pub proof fn high_end_holds(rows: [Row], high: Int, gap: Int) {
  require has_weights(rows), every row in rows { row.distance <= high }
  claim overtime(rows, gap) <= max(high - gap, 0) * sum0(rows)
  decreases rows.size

  if rows.size > 0 { high_end_holds(rows[..rows.size - 1], high, gap) }
}

// Each outcome's overtime is under the straight line between those of the two ends.
pub proof fn both_ends_hold(rows: [Row], low: Int, high: Int, gap: Int) {
  require has_weights(rows), low < gap < high, every row in rows { low <= row.distance <= high }
  claim overtime(rows, gap) * (high - low) <= (high - gap) * (sum1(rows) - low * sum0(rows))
  decreases rows.size

  if rows.size == 0 { return }
  both_ends_hold(rows[..rows.size - 1], low, high, gap)
  Row { distance, weight } = rows[rows.size - 1]
  weigh(weight, max(distance - gap, 0) * (high - low), (high - gap) * (distance - low))
}

proof fn weigh(weight: Int, less: Int, more: Int) {
  require weight >= 0, less <= more
  claim weight * less <= weight * more
}

// Each outcome's overtime is under a parabola, since (a + b)² is at least 4ab.
proof fn parabola_holds(rows: [Row], gap: Int, top: Int, bottom: Int) {
  spec shift = top - bottom * gap

  require has_weights(rows)

  claim 4 * top * bottom * overtime(rows, gap)
    <= square(bottom) * sum2(rows) + 2 * bottom * shift * sum1(rows) + square(shift) * sum0(rows)

  decreases rows.size

  if rows.size == 0 { return }
  parabola_holds(rows[..rows.size - 1], gap, top, bottom)
  Row { distance, weight } = rows[rows.size - 1]
  prove square(bottom * (distance - gap) - top) >= 0
  weigh(weight, 4 * top * bottom * max(distance - gap, 0), square(bottom * distance + shift))
}

// Any top / bottom that's at least Scarf's bound is a limit.
pub proof fn scarf_holds(rows: [Row], v: Int, gap: Int, top: Int, bottom: Int) {
  spec root = 2 * top + gap * bottom

  require has_weights(rows), sum0(rows) > 0, sum1(rows) == 0, sum2(rows) == v * sum0(rows), v >= 0
  require bottom > 0, root >= 0, square(root) >= (v + square(gap)) * square(bottom)

  claim overtime(rows, gap) * bottom <= top * sum0(rows)

  if root == 0 {
    prove v == 0 and gap == 0
    return
  }

  parabola_holds(rows, gap, root, bottom)
  weigh(sum0(rows), square(bottom) * v + square(root - bottom * gap), 4 * root * top)
}

pub spec fn cube(x: Int) -> Int { x * x * x }

proof fn quartic_covers(y: Int, gap: Int) {
  require gap > 0
  claim 256 * cube(gap) * max(y - gap, 0) <= 27 * square(square(y))

  // The difference of the two sides factors into these.
  prove square(3 * y - 4 * gap) * (2 * square(y) + square(y + 4 * gap)) >= 0
}

proof fn quartic_holds(rows: [Row], gap: Int) {
  require has_weights(rows), gap > 0
  claim 256 * cube(gap) * overtime(rows, gap) <= 27 * sum4(rows)
  decreases rows.size

  if rows.size == 0 { return }
  quartic_holds(rows[..rows.size - 1], gap)
  Row { distance, weight } = rows[rows.size - 1]
  quartic_covers(distance, gap)
  weigh(weight, 256 * cube(gap) * max(distance - gap, 0), 27 * square(square(distance)))
}

pub proof fn fourth_power_holds(rows: [Row], f: Int, gap: Int) {
  spec divisor = 256 * cube(gap.abs())

  require has_weights(rows), gap != 0, sum1(rows) == 0, sum4(rows) == f * sum0(rows)

  claim overtime(rows, gap) * divisor <= (max(-gap, 0) * divisor + 27 * f) * sum0(rows)

  // Below the mean, the quartic limits the idle time, and the overtime is that minus the gap.
  if gap > 0 {
    quartic_holds(rows, gap)
  } else {
    tables.mirrored_sums(rows, gap)
    mirrored_overtime(rows, gap)
    quartic_holds(mirrored(rows), -gap)
    idle_time_differs(rows, gap)
  }
}
