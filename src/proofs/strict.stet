// The proof that a guarantee for "more than" or "less than" holds for every table of outcomes.

part of tails

// Whether the chance of being more than `gap` above the mean is at most `limit`. A table's
// distances are whole, so the next one is `gap + 1`.
pub spec fn Table.more_than_is_within(self, gap: Int, limit: Fraction) -> Bool {
  tables.tail(@rows, gap + 1) * limit.bottom() <= limit.top() * tables.sum0(@rows)
}

pub spec fn Table.less_than_is_within(self, gap: Int, limit: Fraction) -> Bool {
  tables.lower_tail(@rows, gap - 1) * limit.bottom() <= limit.top() * tables.sum0(@rows)
}

// No whole value is between a threshold and the one after its floor.
proof fn next_passes_no_value(threshold: Fraction, floor: Fraction, at: Int, s: Int, value: Int) {
  require floor.is_floor_of(threshold), is_over(threshold, at, s), s > 0, value % s == 0
  claim (value > at) == (value >= (floor.top() + 1) * s)

  ratio_sign(threshold, at, s)
  prove floor.top() * s <= at < (floor.top() + 1) * s
}

proof fn next_keeps_tail(table: Table, threshold: Fraction, floor: Fraction, gap: Int) {
  spec next_gap = (floor.top() + 1) * table.scale - table.mean

  require floor.is_floor_of(threshold), is_over(threshold, table.mean + gap, table.scale)
  require table.has_whole_values()

  claim tables.tail(table.rows, next_gap) == tables.tail(table.rows, gap + 1)

  prove every row in table.rows { (row.distance >= gap + 1) == (row.distance >= next_gap) } by {
    next_passes_no_value(threshold, floor, table.mean + gap, table.scale, table.mean + row.distance)
  }
}

// No table that has a quantity's moments and stays in its range beats the guarantee.
pub proof fn more_than_is_sound(
  table: Table,
  moments: Moments,
  range: Range,
  threshold: Fraction,
  gap: Int,
) {
  require table.fits(moments, range), is_over(threshold, table.mean + gap, table.scale)
  require more_than(moments, range, threshold) returns _
  claim table.more_than_is_within(gap, more_than(moments, range, threshold).at_most)

  (m, s) = (table.mean, table.scale)
  if range.is_whole {
    floor = threshold.floor()
    next = floor.add(Fraction(1))
    next_keeps_tail(table, threshold, floor, gap)
    prove is_over(next, (floor.top() + 1) * s, s)
    guarantee_is_sound(table, moments, range, next, (floor.top() + 1) * s - m)
  } else if range.high == threshold {
    ratios.ratio_is_unique(threshold, m + table.high, m + gap, s)
    tables.tail_is_a_part(table.rows, gap + 1)
  } else if moments.mean == threshold and moments.variance.is_zero() {
    ratios.ratio_is_unique(threshold, m, m + gap, s)
    ratio_sign(moments.variance, table.variance, s * s)
    tables.cantelli_holds(table.rows, 0, 1)
  } else {
    guarantee_is_sound(table, moments, range, threshold, gap)
    tables.tail_shrinks(table.rows, gap)
  }
}

pub proof fn less_than_is_sound(
  table: Table,
  moments: Moments,
  range: Range,
  threshold: Fraction,
  gap: Int,
) {
  require table.fits(moments, range), is_over(threshold, table.mean + gap, table.scale)
  require less_than(moments, range, threshold) returns _
  claim table.less_than_is_within(gap, less_than(moments, range, threshold).at_most)

  mirror_fits(table, moments, range)
  more_than_is_sound(table.mirrored(), moments.negated(), range.negated(), threshold.neg(), -gap)
}
