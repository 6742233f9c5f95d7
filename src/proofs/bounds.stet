// The proof that a guarantee holds for every table of outcomes. Each `_value` lemma follows one
// function of tails.stet, to find its result as a ratio of the table's whole numbers. In them, s is
// the scale, m the mean, d the threshold's distance above it, and v, t and f the central moments.

part of tails

// A table of outcomes, in which every number is a whole number of some small unit, 1 / scale. The
// variance and the higher moments are in that unit's powers, and `low` and `high` are distances
// above the mean. Any finite table of fractions can be written this way, with a large enough scale.
pub spec data Table {
  rows: List<Row>,
  scale: Int,
  mean: Int,
  variance: Int,
  third: Int,
  fourth: Int,
  low: Int,
  high: Int,
}

// Whether the rows have the table's mean, variance, third and fourth.
pub spec fn Table.is_consistent(self) -> Bool {
  tables.has_weights(@rows)
    and tables.sum0(@rows) > 0
    and tables.has_central(@rows, @variance, @third, @fourth)
}

// Whether the table has these moments, and stays in this range.
pub spec fn Table.fits(self, moments: Moments, range: Range) -> Bool {
  @is_consistent()
    and is_over(moments.mean, @mean, @scale)
    and is_over(moments.variance, @variance, @scale * @scale)
    and (if moments.third is some(third) { is_over(third, @third, @scale * @scale * @scale) })
    and (if moments.fourth is some(fourth) {
      is_over(fourth, @fourth, @scale * @scale * @scale * @scale)
    })
    and (if range.low is some(low) {
      is_over(low, @mean + @low, @scale) and every row in @rows { row.distance >= @low }
    })
    and (if range.high is some(high) {
      is_over(high, @mean + @high, @scale) and every row in @rows { row.distance <= @high }
    })
    and (if range.is_whole { @has_whole_values() })
}

pub spec fn Table.has_whole_values(self) -> Bool {
  @scale > 0 and every row in @rows { (@mean + row.distance) % @scale == 0 }
}

// Whether the chance of being at least `gap` above the mean is at most `limit`.
pub spec fn Table.tail_is_within(self, gap: Int, limit: Fraction) -> Bool {
  tables.tail(@rows, gap) * limit.bottom() <= limit.top() * tables.sum0(@rows)
}

proof fn cantelli_value(
  limit: Fraction,
  variance: Fraction,
  gap: Fraction,
  v: Int,
  d: Int,
  s: Int,
) {
  require cantelli(variance, gap) returns _, cantelli(variance, gap) == limit
  require is_over(variance, v, s * s), is_over(gap, d, s), v >= 0
  claim d > 0 and is_over(limit, v, v + d * d)

  ratio_sign(gap, d, s)
  square = gap.squared()
  total = variance.add(square)
  ratio_sum(total, variance, square, v, d * d, s * s)
  ratio_quotient(limit, variance, v, s * s, total, v + d * d, s * s)
}

proof fn markov_value(
  limit: Fraction,
  mean: Fraction,
  low: Fraction,
  threshold: Fraction,
  m: Int,
  l: Int,
  d: Int,
  s: Int,
) {
  require markov(mean, low, threshold) returns _, markov(mean, low, threshold) == limit
  require is_over(mean, m, s), is_over(low, m + l, s), is_over(threshold, m + d, s)
  claim d > l and is_over(limit, -l, d - l)

  reach = threshold.sub(low)
  ratio_difference(reach, threshold, low, m + d, m + l, s)
  ratio_sign(reach, d - l, s)
  room = mean.sub(low)
  ratio_difference(room, mean, low, m, m + l, s)
  ratio_quotient(limit, room, -l, s, reach, d - l, s)
}

proof fn height_value(
  variance: Fraction,
  third: Fraction,
  gap: Fraction,
  v: Int,
  t: Int,
  d: Int,
  s: Int,
) {
  require v > 0, is_over(variance, v, s * s), is_over(third, t, s * s * s), is_over(gap, d, s)
  require variance.top() > 0, height_at(variance, third, gap) returns _
  claim is_over(height_at(variance, third, gap), tables.height_at(v, t, d), v * s * s)

  square = gap.squared()
  same_ratio(square, d * d, s * s, v * d * d, v * s * s)
  slope = third.div(variance)
  ratio_quotient(slope, third, t, s * s * s, variance, v, s * s)
  same_ratio(slope, t * s * s, s * s * s * v, t, v * s)  // This cancels s².
  lean = slope.mul(gap)

  // The prover doesn't reliably find this step by itself.
  ratio_product(lean, slope, t, v * s, gap, d, s)
  rest = square.sub(lean)
  ratio_difference(rest, square, lean, v * d * d, t * d, v * s * s)
  ratio_difference(rest.sub(variance), rest, variance, v * d * d - t * d, v * v, v * s * s)
}

proof fn least_fourth_value(variance: Fraction, third: Fraction, v: Int, t: Int, s: Int) {
  require v > 0, s > 0, is_over(variance, v, s * s), is_over(third, t, s * s * s)
  require variance.top() > 0, least_fourth(variance, third) returns _
  claim is_over(least_fourth(variance, third), v * v * v + t * t, v * s * s * s * s)

  unit = s * s * s * s
  square = variance.squared()
  ratio_product(square, variance, v, s * s, variance, v, s * s)
  same_ratio(square, v * v, unit, v * v * v, v * unit)
  skew = third.squared()
  ratio_product(skew, third, t, s * s * s, third, t, s * s * s)
  extra = skew.div(variance)
  ratio_quotient(extra, skew, t * t, unit * s * s, variance, v, s * s)
  ratio_sum(square.add(extra), square, extra, v * v * v, t * t, v * unit)
}

proof fn most_chance_value(
  variance: Fraction,
  gap: Fraction,
  height: Fraction,
  slack: Fraction,
  v: Int,
  d: Int,
  h: Int,
  k: Int,
  s: Int,
) {
  require v > 0, h > 0, k >= 0, is_over(variance, v, s * s), is_over(gap, d, s)
  require is_over(height, h, v * s * s), is_over(slack, k, v * s * s * s * s)
  require most_chance(variance, gap, height, slack) returns _
  claim is_over(most_chance(variance, gap, height, slack), k * v, k * (v + d * d) + h * h)

  unit = v * s * s * s * s
  least = k * (v + d * d) + h * h
  square = gap.squared()
  ratio_product(square, gap, d, s, gap, d, s)
  total = variance.add(square)
  ratio_sum(total, variance, square, v, d * d, s * s)
  spread = total.div(variance)
  ratio_quotient(spread, total, v + d * d, s * s, variance, v, s * s)
  first = slack.mul(spread)
  ratio_product(first, slack, k, unit, spread, v + d * d, v)
  second = height.squared()
  ratio_product(second, height, h, v * s * s, height, h, v * s * s)
  divisor = first.add(second)
  ratio_sum(divisor, first, second, k * (v + d * d), h * h, unit * v)
  limit = slack.div(divisor)
  ratio_quotient(limit, slack, k, unit, divisor, least, unit * v)
  same_ratio(limit, k * unit * v, unit * least, k * v, least)
}

proof fn four_moments_is_sound(
  table: Table,
  limit: Fraction,
  variance: Fraction,
  third: Fraction,
  fourth: Fraction,
  gap: Fraction,
  d: Int,
) {
  spec s = table.scale

  require four_moments(variance, third, fourth, gap) returns _,
    four_moments(variance, third, fourth, gap) == limit
  require table.is_consistent(),
    table.variance >= 0,
    is_over(variance, table.variance, s * s),
    is_over(gap, d, s)
  require is_over(third, table.third, s * s * s), is_over(fourth, table.fourth, s * s * s * s)

  claim table.tail_is_within(d, limit)

  (v, t, f) = (table.variance, table.third, table.fourth)
  (h, k) = (tables.height_at(v, t, d), tables.slack_of(v, t, f))
  ratio_sign(gap, d, s)
  height = height_at(variance, third, gap)
  height_value(variance, third, gap, v, t, d, s)
  ratio_sign(height, h, v * s * s)
  least = least_fourth(variance, third)
  least_fourth_value(variance, third, v, t, s)
  same_ratio(fourth, f, s * s * s * s, f * v, v * s * s * s * s)
  slack = fourth.sub(least)
  ratio_difference(slack, fourth, least, f * v, v * v * v + t * t, v * s * s * s * s)
  tables.pearson_holds(table.rows, v, t, f)
  most_chance_value(variance, gap, height, slack, v, d, h, k, s)
  tables.four_moments_hold(table.rows, v, t, f, k, h, d)
  ratio_covers(
    limit,
    k * v,
    k * (v + d * d) + h * h,
    tables.tail(table.rows, d),
    tables.sum0(table.rows),
  )
}

proof fn bound_is_sound(
  table: Table,
  bound: Bound,
  moments: Moments,
  range: Range,
  threshold: Fraction,
  d: Int,
  limit: Fraction,
) {
  require table.fits(moments, range), is_over(threshold, table.mean + d, table.scale)
  require limit_by(bound, moments, range, threshold) returns _,
    limit_by(bound, moments, range, threshold) == limit
  claim table.tail_is_within(d, limit)

  (m, v, s) = (table.mean, table.variance, table.scale)
  (part, whole) = (tables.tail(table.rows, d), tables.sum0(table.rows))
  tables.tail_is_a_part(table.rows, d)
  ratio_sign(moments.variance, v, s * s)
  match bound {
    :trivial => {}
    :out_of_range => if range.high is some(high) {
      ratios.ratio_order(high, threshold, m + table.high, m + d, s)
    }
    :markov => if range.low is some(low) {
      markov_value(limit, moments.mean, low, threshold, m, table.low, d, s)
      tables.markov_holds(table.rows, table.low, d)
      ratio_covers(limit, -table.low, d - table.low, part, whole)
    }
    :cantelli => {
      gap = threshold.sub(moments.mean)
      ratio_difference(gap, threshold, moments.mean, m + d, m, s)
      cantelli_value(limit, moments.variance, gap, v, d, s)
      tables.cantelli_holds(table.rows, v, d)
      ratio_covers(limit, v, v + d * d, part, whole)
    }
    :four_moments => if (moments.third, moments.fourth) is (some(third), some(fourth)) {
      gap = threshold.sub(moments.mean)
      ratio_difference(gap, threshold, moments.mean, m + d, m, s)
      four_moments_is_sound(table, limit, moments.variance, third, fourth, gap, d)
    }
  }
}

// No whole value is between a threshold and its ceiling.
proof fn rounding_passes_no_value(
  threshold: Fraction,
  first: Fraction,
  at: Int,
  s: Int,
  value: Int,
) {
  require first.is_ceiling_of(threshold), is_over(threshold, at, s), s > 0, value % s == 0
  claim (value >= at) == (value >= first.top() * s)

  ratio_sign(threshold, at, s)
  prove (first.top() - 1) * s < at <= first.top() * s
}

proof fn rounding_keeps_tail(table: Table, threshold: Fraction, first: Fraction, gap: Int) {
  spec first_gap = first.top() * table.scale - table.mean

  require first.is_ceiling_of(threshold), is_over(threshold, table.mean + gap, table.scale)
  require table.has_whole_values()

  claim is_over(first, table.mean + first_gap, table.scale)
  claim tables.tail(table.rows, first_gap) == tables.tail(table.rows, gap)

  prove every row in table.rows { (row.distance >= gap) == (row.distance >= first_gap) } by {
    rounding_passes_no_value(
      threshold,
      first,
      table.mean + gap,
      table.scale,
      table.mean + row.distance,
    )
  }
}

// No table that has a quantity's moments and stays in its range beats the guarantee.
pub proof fn guarantee_is_sound(
  table: Table,
  moments: Moments,
  range: Range,
  threshold: Fraction,
  gap: Int,
) {
  require table.fits(moments, range), is_over(threshold, table.mean + gap, table.scale)
  require tightest(moments, range, threshold) returns _
  claim table.tail_is_within(gap, tightest(moments, range, threshold).at_most)

  guarantee = tightest(moments, range, threshold)
  if range.is_whole {
    first = threshold.ceil()
    first_gap = first.top() * table.scale - table.mean
    rounding_keeps_tail(table, threshold, first, gap)
    bound_is_sound(table, guarantee.bound, moments, range, first, first_gap, guarantee.at_most)
  } else {
    bound_is_sound(table, guarantee.bound, moments, range, threshold, gap, guarantee.at_most)
  }
}

internal spec fn Table.mirrored(self) -> Table {
  Table {
    ..self,
    rows: tables.mirrored(@rows),
    mean: -@mean,
    third: -@third,
    low: -@high,
    high: -@low,
  }
}

internal proof fn mirror_fits(table: Table, moments: Moments, range: Range) {
  require table.fits(moments, range), moments.negated() returns _, range.negated() returns _
  claim table.mirrored().fits(moments.negated(), range.negated())

  tables.mirrored_sums(table.rows, 0)
}

// The same holds for the chance at or below a threshold.
pub proof fn lower_guarantee_is_sound(
  table: Table,
  moments: Moments,
  range: Range,
  threshold: Fraction,
  gap: Int,
) {
  require table.fits(moments, range), is_over(threshold, table.mean + gap, table.scale)
  require tightest_below(moments, range, threshold) returns _

  spec limit = tightest_below(moments, range, threshold).at_most
  claim tables.lower_tail(table.rows, gap) * limit.bottom() <= limit.top() * tables.sum0(table.rows)

  tables.mirrored_sums(table.rows, gap)
  mirror_fits(table, moments, range)
  guarantee_is_sound(table.mirrored(), moments.negated(), range.negated(), threshold.neg(), -gap)
}
