// No table that has a quantity's moments and stays in its range beats a guarantee, for "at least",
// "at most", "more than" or "less than". tail_bounds.stet proves each bound, and this file covers
// the choice among them.

part of tails

pub proof fn at_least_is_sound(
  table: Table,
  moments: Moments,
  range: Range,
  threshold: Fraction,
  gap: Int,
) {
  require table.fits(moments, range), is_over(threshold, table.mean + gap, table.scale)
  require tightest(moments, range, threshold) returns _
  claim table.tail_is_within(gap, tightest(moments, range, threshold).at_most)

  guarantee = tightest(moments, range, threshold)
  if range.is_whole {
    first = threshold.ceil()
    first_gap = first.top() * table.scale - table.mean
    ratio_rounded(threshold, table.mean + gap, table.scale, first)
    rounding_keeps_tail(table, gap, first.top())
    bound_is_sound(table, guarantee.bound, moments, range, first, first_gap, guarantee.at_most)
  } else {
    bound_is_sound(table, guarantee.bound, moments, range, threshold, gap, guarantee.at_most)
  }
}

pub proof fn at_most_is_sound(
  table: Table,
  moments: Moments,
  range: Range,
  threshold: Fraction,
  gap: Int,
) {
  require table.fits(moments, range), is_over(threshold, table.mean + gap, table.scale)
  require tightest_below(moments, range, threshold) returns _

  spec limit = tightest_below(moments, range, threshold).at_most
  claim tables.lower_tail(table.rows, gap) * limit.bottom() <= limit.top() * tables.sum0(table.rows)

  tables.mirrored_sums(table.rows, gap)
  tables.mirror_fits(table, moments, range)
  at_least_is_sound(table.mirrored(), moments.negated(), range.negated(), threshold.neg(), -gap)
}

pub proof fn more_than_is_sound(
  table: Table,
  moments: Moments,
  range: Range,
  threshold: Fraction,
  gap: Int,
) {
  require table.fits(moments, range), is_over(threshold, table.mean + gap, table.scale)
  require more_than(moments, range, threshold) returns _
  claim table.more_than_is_within(gap, more_than(moments, range, threshold).at_most)

  (m, s) = (table.mean, table.scale)
  if range.is_whole {
    floor = threshold.floor()
    next = floor.add(Fraction(1))
    ratio_rounded(threshold, m + gap, s, floor)
    rounding_keeps_tail(table, gap + 1, floor.top() + 1)
    prove is_over(next, (floor.top() + 1) * s, s)
    at_least_is_sound(table, moments, range, next, (floor.top() + 1) * s - m)
  } else if range.high == threshold {
    ratios.ratio_is_unique(threshold, m + table.high, m + gap, s)
    inequalities.tail_is_a_part(table.rows, gap + 1)
  } else if moments.mean == threshold and moments.variance.is_zero() {
    ratios.ratio_is_unique(threshold, m, m + gap, s)
    ratio_sign(moments.variance, table.variance, s * s)
    inequalities.cantelli_holds(table.rows, 0, 1)
  } else {
    at_least_is_sound(table, moments, range, threshold, gap)
    inequalities.tail_shrinks(table.rows, gap)
  }
}

pub proof fn less_than_is_sound(
  table: Table,
  moments: Moments,
  range: Range,
  threshold: Fraction,
  gap: Int,
) {
  require table.fits(moments, range), is_over(threshold, table.mean + gap, table.scale)
  require less_than(moments, range, threshold) returns _
  claim table.less_than_is_within(gap, less_than(moments, range, threshold).at_most)

  tables.mirror_fits(table, moments, range)
  more_than_is_sound(table.mirrored(), moments.negated(), range.negated(), threshold.neg(), -gap)
}

// Among whole values, the tail that starts `gap` above the mean also starts at the whole number
// `first`.
proof fn rounding_keeps_tail(table: Table, gap: Int, first: Int) {
  spec first_gap = first * table.scale - table.mean

  require table.has_whole_values()
  require (first - 1) * table.scale < table.mean + gap <= first * table.scale

  claim tables.tail(table.rows, first_gap) == tables.tail(table.rows, gap)

  // Rounding the start of the tail passes no row, since each has a whole value.
  prove every row in table.rows { (row.distance >= gap) == (row.distance >= first_gap) } by {
    start = Rational { top: table.mean + gap, bottom: table.scale }
    rounding.passes_no_whole(start, first, Rational { ..start, top: table.mean + row.distance })
  }
}
