// Each bound of tails.stet holds for every table of outcomes. A `_value` lemma follows one function
// there, to find its result as a ratio of the table's whole numbers. In them, s is the scale, m the
// mean, d the threshold's distance above it, and v, t and f the central moments.

part of tails

proof fn cantelli_value(
  limit: Fraction,
  variance: Fraction,
  gap: Fraction,
  v: Int,
  d: Int,
  s: Int,
) {
  require cantelli(variance, gap) returns _, cantelli(variance, gap) == limit
  require is_over(variance, v, s * s), is_over(gap, d, s), v >= 0
  claim d > 0 and is_over(limit, v, v + d * d)

  ratio_sign(gap, d, s)
  square = gap.squared()
  total = variance.add(square)
  ratio_sum(total, variance, square, v, d * d, s * s)
  ratio_quotient(limit, variance, v, s * s, total, v + d * d, s * s)
}

proof fn markov_value(
  limit: Fraction,
  mean: Fraction,
  low: Fraction,
  threshold: Fraction,
  m: Int,
  l: Int,
  d: Int,
  s: Int,
) {
  require markov(mean, low, threshold) returns _, markov(mean, low, threshold) == limit
  require is_over(mean, m, s), is_over(low, m + l, s), is_over(threshold, m + d, s)
  claim d > l and is_over(limit, -l, d - l)

  reach = threshold.sub(low)
  ratio_difference(reach, threshold, low, m + d, m + l, s)
  ratio_sign(reach, d - l, s)
  room = mean.sub(low)
  ratio_difference(room, mean, low, m, m + l, s)
  ratio_quotient(limit, room, -l, s, reach, d - l, s)
}

proof fn height_value(
  variance: Fraction,
  third: Fraction,
  gap: Fraction,
  v: Int,
  t: Int,
  d: Int,
  s: Int,
) {
  require v > 0, is_over(variance, v, s * s), is_over(third, t, s * s * s), is_over(gap, d, s)
  require variance.top() > 0, height_at(variance, third, gap) returns _
  claim is_over(height_at(variance, third, gap), inequalities.height_at(v, t, d), v * s * s)

  square = gap.squared()
  ratio_restate(square, d * d, s * s, v * d * d, v * s * s)
  slope = third.div(variance)
  ratio_quotient(slope, third, t, s * s * s, variance, v, s * s)
  ratio_restate(slope, t * s * s, s * s * s * v, t, v * s)  // This cancels s².
  lean = slope.mul(gap)

  // The prover doesn't reliably find this step by itself.
  ratio_product(lean, slope, t, v * s, gap, d, s)
  rest = square.sub(lean)
  ratio_difference(rest, square, lean, v * d * d, t * d, v * s * s)
  ratio_difference(rest.sub(variance), rest, variance, v * d * d - t * d, v * v, v * s * s)
}

proof fn least_fourth_value(variance: Fraction, third: Fraction, v: Int, t: Int, s: Int) {
  require v > 0, s > 0, is_over(variance, v, s * s), is_over(third, t, s * s * s)
  require variance.top() > 0, least_fourth(variance, third) returns _
  claim is_over(least_fourth(variance, third), v * v * v + t * t, v * s * s * s * s)

  unit = s * s * s * s
  square = variance.squared()
  ratio_product(square, variance, v, s * s, variance, v, s * s)
  ratio_restate(square, v * v, unit, v * v * v, v * unit)
  skew = third.squared()
  ratio_product(skew, third, t, s * s * s, third, t, s * s * s)
  extra = skew.div(variance)
  ratio_quotient(extra, skew, t * t, unit * s * s, variance, v, s * s)
  ratio_sum(square.add(extra), square, extra, v * v * v, t * t, v * unit)
}

proof fn most_chance_value(
  variance: Fraction,
  gap: Fraction,
  height: Fraction,
  slack: Fraction,
  v: Int,
  d: Int,
  h: Int,
  k: Int,
  s: Int,
) {
  require v > 0, h > 0, k >= 0, is_over(variance, v, s * s), is_over(gap, d, s)
  require is_over(height, h, v * s * s), is_over(slack, k, v * s * s * s * s)
  require most_chance(variance, gap, height, slack) returns _
  claim is_over(most_chance(variance, gap, height, slack), k * v, k * (v + d * d) + h * h)

  unit = v * s * s * s * s
  least = k * (v + d * d) + h * h
  square = gap.squared()
  ratio_product(square, gap, d, s, gap, d, s)
  total = variance.add(square)
  ratio_sum(total, variance, square, v, d * d, s * s)
  spread = total.div(variance)
  ratio_quotient(spread, total, v + d * d, s * s, variance, v, s * s)
  first = slack.mul(spread)
  ratio_product(first, slack, k, unit, spread, v + d * d, v)
  second = height.squared()
  ratio_product(second, height, h, v * s * s, height, h, v * s * s)
  divisor = first.add(second)
  ratio_sum(divisor, first, second, k * (v + d * d), h * h, unit * v)
  limit = slack.div(divisor)
  ratio_quotient(limit, slack, k, unit, divisor, least, unit * v)
  ratio_restate(limit, k * unit * v, unit * least, k * v, least)
}

proof fn four_moments_is_sound(
  table: Table,
  limit: Fraction,
  variance: Fraction,
  third: Fraction,
  fourth: Fraction,
  gap: Fraction,
  d: Int,
) {
  spec s = table.scale

  require four_moments(variance, third, fourth, gap) returns _,
    four_moments(variance, third, fourth, gap) == limit
  require table.is_consistent(),
    table.variance >= 0,
    is_over(variance, table.variance, s * s),
    is_over(gap, d, s)
  require is_over(third, table.third, s * s * s), is_over(fourth, table.fourth, s * s * s * s)

  claim table.tail_is_within(d, limit)

  (v, t, f) = (table.variance, table.third, table.fourth)
  (h, k) = (inequalities.height_at(v, t, d), inequalities.slack_of(v, t, f))
  ratio_sign(gap, d, s)
  height = height_at(variance, third, gap)
  height_value(variance, third, gap, v, t, d, s)
  ratio_sign(height, h, v * s * s)
  least = least_fourth(variance, third)
  least_fourth_value(variance, third, v, t, s)
  ratio_restate(fourth, f, s * s * s * s, f * v, v * s * s * s * s)
  slack = fourth.sub(least)
  ratio_difference(slack, fourth, least, f * v, v * v * v + t * t, v * s * s * s * s)
  inequalities.pearson_holds(table.rows, v, t, f)
  most_chance_value(variance, gap, height, slack, v, d, h, k, s)
  inequalities.four_moments_hold(table.rows, v, t, f, k, h, d)
  ratio_compare(
    limit,
    k * v,
    k * (v + d * d) + h * h,
    tables.tail(table.rows, d),
    tables.sum0(table.rows),
  )
}

proof fn bound_is_sound(
  table: Table,
  bound: Bound,
  moments: Moments,
  range: Range,
  threshold: Fraction,
  d: Int,
  limit: Fraction,
) {
  require table.fits(moments, range), is_over(threshold, table.mean + d, table.scale)
  require limit_by(bound, moments, range, threshold) returns _,
    limit_by(bound, moments, range, threshold) == limit
  claim table.tail_is_within(d, limit)

  (m, v, s) = (table.mean, table.variance, table.scale)
  (part, whole) = (tables.tail(table.rows, d), tables.sum0(table.rows))
  inequalities.tail_is_a_part(table.rows, d)
  ratio_sign(moments.variance, v, s * s)
  match bound {
    :trivial => {}
    :out_of_range => if range.high is some(high) {
      ratios.ratio_order(high, threshold, m + table.high, m + d, s)
    }
    :markov => if range.low is some(low) {
      markov_value(limit, moments.mean, low, threshold, m, table.low, d, s)
      inequalities.markov_holds(table.rows, table.low, d)
      ratio_compare(limit, -table.low, d - table.low, part, whole)
    }
    :cantelli => {
      gap = threshold.sub(moments.mean)
      ratio_difference(gap, threshold, moments.mean, m + d, m, s)
      cantelli_value(limit, moments.variance, gap, v, d, s)
      inequalities.cantelli_holds(table.rows, v, d)
      ratio_compare(limit, v, v + d * d, part, whole)
    }
    :four_moments => if (moments.third, moments.fourth) is (some(third), some(fourth)) {
      gap = threshold.sub(moments.mean)
      ratio_difference(gap, threshold, moments.mean, m + d, m, s)
      four_moments_is_sound(table, limit, moments.variance, third, fourth, gap, d)
    }
  }
}
