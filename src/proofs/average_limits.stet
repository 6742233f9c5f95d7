// The proof that an average's limit holds for every table of outcomes. In it, s is the table's
// scale, m its mean, d the capacity's distance above that, and v and f its central moments.

part of averages

// Whether the average overtime, at a capacity that's `gap` above the mean, is at most `limit`.
pub spec fn overtime_is_within(table: Table, gap: Int, limit: Fraction) -> Bool {
  inequalities.overtime(table.rows, gap) * limit.bottom()
    <= limit.top() * (tables.sum0(table.rows) * table.scale)
}

pub spec fn idle_time_is_within(table: Table, gap: Int, limit: Fraction) -> Bool {
  inequalities.idle_time(table.rows, gap) * limit.bottom()
    <= limit.top() * (tables.sum0(table.rows) * table.scale)
}

// The limit is top / bottom of the table's units.
proof fn limit_covers(table: Table, d: Int, limit: Fraction, top: Int, bottom: Int) {
  require table.scale > 0, is_over(limit, top, bottom * table.scale)
  require inequalities.overtime(table.rows, d) * bottom <= top * tables.sum0(table.rows)
  claim overtime_is_within(table, d, limit)
}

proof fn least_overtime_value(gap: Fraction, d: Int, s: Int) {
  require is_over(gap, d, s), least_overtime(gap) returns _
  claim is_over(least_overtime(gap), max(-d, 0), s)

  ratio_sign(gap, d, s)
}

proof fn range_is_sound(
  table: Table,
  moments: Moments,
  range: Range,
  capacity: Fraction,
  d: Int,
  limit: Fraction,
) {
  require table.fits(moments, range), is_over(capacity, table.mean + d, table.scale)
  require by_range(moments.mean, range, capacity) returns _,
    by_range(moments.mean, range, capacity) == limit
  claim overtime_is_within(table, d, limit)

  (m, s, l, h) = (table.mean, table.scale, table.low, table.high)
  ratio_sign(capacity, m + d, s)
  if range.low is some(low) {
    ratios.ratio_order(low, capacity, m + l, m + d, s)
    inequalities.low_end_holds(table.rows, l, d)
  }

  if range.high is some(high) {
    ratios.ratio_order(capacity, high, m + d, m + h, s)
    inequalities.high_end_holds(table.rows, h, d)
  }

  if (range.low is not none and d <= l) or (range.high is not none and d >= h) {
    gap = capacity.sub(moments.mean)
    ratio_difference(gap, capacity, moments.mean, m + d, m, s)
    least_overtime_value(gap, d, s)
    limit_covers(table, d, limit, max(-d, 0), 1)
    return
  }

  match (range.low, range.high) {
    (some(low), some(high)) => {
      (room, reach, width) = (moments.mean.sub(low), high.sub(capacity), high.sub(low))
      ratio_difference(room, moments.mean, low, m, m + l, s)
      ratio_difference(reach, high, capacity, m + h, m + d, s)
      ratio_difference(width, high, low, m + h, m + l, s)
      ratio_product(room.mul(reach), room, -l, s, reach, h - d, s)
      ratio_quotient(limit, room.mul(reach), -l * (h - d), s * s, width, h - l, s)
      ratio_restate(limit, -l * (h - d) * s, s * s * (h - l), -l * (h - d), (h - l) * s)
      inequalities.both_ends_hold(table.rows, l, h, d)
      limit_covers(table, d, limit, -l * (h - d), h - l)
    }
    (some(low), none) => {
      ratio_difference(limit, moments.mean, low, m, m + l, s)
      limit_covers(table, d, limit, -l, 1)
    }
    (none, some(high)) => {
      ratio_difference(limit, high, capacity, m + h, m + d, s)
      limit_covers(table, d, limit, h - d, 1)
    }
    (none, none) => {}
  }
}

proof fn scarf_is_sound(table: Table, limit: Fraction, variance: Fraction, gap: Fraction, d: Int) {
  spec s = table.scale

  require covers_scarf(limit, variance, gap) returns _, covers_scarf(limit, variance, gap)
  require table.is_consistent(),
    variance.top() >= 0,
    is_over(variance, table.variance, s * s),
    is_over(gap, d, s)

  claim overtime_is_within(table, d, limit)

  // The limit is top / bottom of the table's units, and the rest are put over the same bottom.
  (v, top, bottom) = (table.variance, limit.top() * s, limit.bottom())
  unit = bottom * s
  ratio_sign(variance, v, s * s)
  ratio_restate(gap, d, s, d * bottom, unit)
  twice = limit.add(limit)
  (root, r) = (twice.add(gap), 2 * top + d * bottom)
  ratio_sum(root, twice, gap, 2 * top, d * bottom, unit)
  ratio_sign(root, r, unit)
  ratio_product(root.squared(), root, r, unit, root, r, unit)
  ratio_product(gap.squared(), gap, d, s, gap, d, s)
  square = variance.add(gap.squared())
  ratio_sum(square, variance, gap.squared(), v, d * d, s * s)
  ratios.ratio_order(root.squared(), square, r * r, (v + d * d) * bottom * bottom, unit * unit)
  inequalities.scarf_holds(table.rows, v, d, top, bottom)
}

proof fn fourth_power_is_sound(table: Table, fourth: Fraction, gap: Fraction, d: Int) {
  spec s = table.scale

  require fourth_power(fourth, gap) returns _, table.is_consistent()
  require is_over(fourth, table.fourth, s * s * s * s), is_over(gap, d, s), gap.top() != 0

  claim overtime_is_within(table, d, fourth_power(fourth, gap))

  (f, size) = (table.fourth, d.abs())
  k = 256 * inequalities.cube(size)
  ratio_sign(gap, d, s)
  distance = gap.max(gap.neg())
  prove is_over(distance, size, s)
  ratio_product(gap.squared(), gap, d, s, gap, d, s)
  cube = gap.squared().mul(distance)
  ratio_product(cube, gap.squared(), d * d, s * s, distance, size, s)
  ratio_product(cube.times(256), cube, d * d * size, s * s * s, Fraction(256), 256, 1)
  ratio_product(fourth.times(27), fourth, f, s * s * s * s, Fraction(27), 27, 1)
  extra = fourth.times(27).div(cube.times(256))
  ratio_quotient(extra, fourth.times(27), 27 * f, s * s * s * s, cube.times(256), k, s * s * s)
  ratio_restate(extra, 27 * f * s * s * s, s * s * s * s * k, 27 * f, k * s)
  least = least_overtime(gap)
  least_overtime_value(gap, d, s)
  ratio_sum(least.add(extra), least, extra, max(-d, 0) * k, 27 * f, k * s)
  inequalities.fourth_power_holds(table.rows, f, d)
  limit_covers(table, d, least.add(extra), max(-d, 0) * k + 27 * f, k)
}

// No table that has a quantity's moments and stays in its range has more overtime than the limit.
pub proof fn overtime_is_sound(
  table: Table,
  moments: Moments,
  range: Range,
  capacity: Fraction,
  step: Fraction,
  gap: Int,
) {
  require table.fits(moments, range), is_over(capacity, table.mean + gap, table.scale)
  require overtime(moments, range, capacity, step) returns _
  claim overtime_is_within(table, gap, overtime(moments, range, capacity, step).at_most)

  best = overtime(moments, range, capacity, step)
  exact_gap = capacity.sub(moments.mean)
  ratio_difference(exact_gap, capacity, moments.mean, table.mean + gap, table.mean, table.scale)
  ratio_sign(exact_gap, gap, table.scale)
  (part, whole) = (inequalities.overtime(table.rows, gap), tables.sum0(table.rows) * table.scale)
  match best.bound {
    :range => if by_range(moments.mean, range, capacity) is some(limit) {
      range_is_sound(table, moments, range, capacity, gap, limit)
      larger_covers(limit, best.at_most, part, whole)
    }
    :scarf => scarf_is_sound(table, best.at_most, moments.variance, exact_gap, gap)
    :fourth_power => if moments.fourth is some(fourth) {
      fourth_power_is_sound(table, fourth, exact_gap, gap)
      larger_covers(fourth_power(fourth, exact_gap), best.at_most, part, whole)
    }
  }
}

// The same holds for the idle time.
pub proof fn idle_time_is_sound(
  table: Table,
  moments: Moments,
  range: Range,
  capacity: Fraction,
  step: Fraction,
  gap: Int,
) {
  require table.fits(moments, range), is_over(capacity, table.mean + gap, table.scale)
  require idle_time(moments, range, capacity, step) returns _
  claim idle_time_is_within(table, gap, idle_time(moments, range, capacity, step).at_most)

  tables.mirrored_sums(table.rows, gap)
  inequalities.mirrored_overtime(table.rows, gap)
  tables.mirror_fits(table, moments, range)
  overtime_is_sound(
    table.mirrored(),
    moments.negated(),
    range.negated(),
    capacity.neg(),
    step,
    -gap,
  )
}
