// What the claims mean by a "real" chance or average: that of a finite table of outcomes, which has
// a quantity's moments and stays in its range. For the tables that users give as inputs, see
// ../input_tables.stet.

import ../../fraction { Fraction }
import ../../range { Range }
import ../../summary { Moments }
import ./ratios { is_over, ratio_negation }

// A table of outcomes, in which every number is a whole number of some small unit, 1 / scale. The
// variance and the higher moments are in that unit's powers, and `low` and `high` are distances
// above the mean. Any finite table of fractions can be written this way, with a large enough scale.
pub spec data Table {
  rows: List<Row>,
  scale: Int,
  mean: Int,
  variance: Int,
  third: Int,
  fourth: Int,
  low: Int,
  high: Int,
}

// An outcome's distance above the mean, and its weight.
pub spec data Row { distance: Int, weight: Int }

// Whether the table has these moments, and stays in this range.
pub spec fn Table.fits(self, moments: Moments, range: Range) -> Bool {
  @is_consistent()
    and is_over(moments.mean, @mean, @scale)
    and is_over(moments.variance, @variance, @scale * @scale)
    and (if moments.third is some(third) { is_over(third, @third, @scale * @scale * @scale) })
    and (if moments.fourth is some(fourth) {
      is_over(fourth, @fourth, @scale * @scale * @scale * @scale)
    })
    and (if range.low is some(low) {
      is_over(low, @mean + @low, @scale) and every row in @rows { row.distance >= @low }
    })
    and (if range.high is some(high) {
      is_over(high, @mean + @high, @scale) and every row in @rows { row.distance <= @high }
    })
    and (if range.is_whole { @has_whole_values() })
}

// Whether the rows have the table's mean, variance, third and fourth.
pub spec fn Table.is_consistent(self) -> Bool {
  has_weights(@rows) and sum0(@rows) > 0 and has_central(@rows, @variance, @third, @fourth)
}

pub spec fn Table.has_whole_values(self) -> Bool {
  @scale > 0 and every row in @rows { (@mean + row.distance) % @scale == 0 }
}

pub spec fn has_weights(rows: [Row]) -> Bool {
  every row in rows { row.weight >= 0 }
}

pub spec fn has_central(rows: [Row], v: Int, t: Int, f: Int) -> Bool {
  sum1(rows) == 0
    and sum2(rows) == v * sum0(rows)
    and sum3(rows) == t * sum0(rows)
    and sum4(rows) == f * sum0(rows)
}

// The weighted sums of the distances' powers, from 0 to 4.
pub spec fn sum0(rows: [Row]) -> Int { rows.sum(row => row.weight) }

pub spec fn sum1(rows: [Row]) -> Int { rows.sum(row => row.weight * row.distance) }

pub spec fn sum2(rows: [Row]) -> Int { rows.sum(row => row.weight * square(row.distance)) }

pub spec fn sum3(rows: [Row]) -> Int {
  rows.sum(row => row.weight * square(row.distance) * row.distance)
}

pub spec fn sum4(rows: [Row]) -> Int { rows.sum(row => row.weight * square(square(row.distance))) }

pub spec fn square(x: Int) -> Int { x * x }

// The weight of the outcomes that are at least `gap` above the mean.
pub spec fn tail(rows: [Row], gap: Int) -> Int {
  rows.sum(row => if row.distance >= gap { row.weight } else { 0 })
}

// The weight of the outcomes that are at most `gap` above the mean.
pub spec fn lower_tail(rows: [Row], gap: Int) -> Int {
  rows.sum(row => if row.distance <= gap { row.weight } else { 0 })
}

// Whether the chance of being at least `gap` above the mean is at most `limit`.
pub spec fn Table.tail_is_within(self, gap: Int, limit: Fraction) -> Bool {
  tail(@rows, gap) * limit.bottom() <= limit.top() * sum0(@rows)
}

// Whether the chance of being more than `gap` above the mean is at most `limit`. A table's
// distances are whole, so the next one is `gap + 1`.
pub spec fn Table.more_than_is_within(self, gap: Int, limit: Fraction) -> Bool {
  tail(@rows, gap + 1) * limit.bottom() <= limit.top() * sum0(@rows)
}

pub spec fn Table.less_than_is_within(self, gap: Int, limit: Fraction) -> Bool {
  lower_tail(@rows, gap - 1) * limit.bottom() <= limit.top() * sum0(@rows)
}

// A lower tail is an upper tail of the mirror image, so each proof is only needed on one side.

pub spec fn Table.mirrored(self) -> Table {
  Table { ..self, rows: mirrored(@rows), mean: -@mean, third: -@third, low: -@high, high: -@low }
}

pub spec fn mirrored(rows: [Row]) -> [Row] {
  rows.map(row => Row { ..row, distance: -row.distance })
}

pub proof fn mirrored_sums(rows: [Row], gap: Int) {
  claim tail(mirrored(rows), -gap) == lower_tail(rows, gap)
  claim sum0(mirrored(rows)) == sum0(rows)
  claim sum1(mirrored(rows)) == -sum1(rows)
  claim sum2(mirrored(rows)) == sum2(rows)
  claim sum3(mirrored(rows)) == -sum3(rows)
  claim sum4(mirrored(rows)) == sum4(rows)
}

pub proof fn mirror_fits(table: Table, moments: Moments, range: Range) {
  require table.fits(moments, range), moments.negated() returns _, range.negated() returns _
  claim table.mirrored().fits(moments.negated(), range.negated())

  (m, s) = (table.mean, table.scale)
  mirrored_sums(table.rows, 0)
  if moments.third is some(third) { ratio_negation(third.neg(), third, table.third, s * s * s) }
  if range.low is some(low) { ratio_negation(low.neg(), low, m + table.low, s) }
  if range.high is some(high) { ratio_negation(high.neg(), high, m + table.high, s) }
}
