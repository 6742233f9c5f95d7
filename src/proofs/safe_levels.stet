// No table that has a quantity's moments and stays in its range passes a safe capacity, or a safe
// floor, with more than the risk.

part of capacity

pub proof fn capacity_is_safe(
  table: Table,
  moments: Moments,
  range: Range,
  risk: Fraction,
  step: Fraction,
  found: SafeCapacity,
  gap: Int,
) {
  require safe_capacity(moments, range, risk, step) returns answer and answer == found
  require risk.is_below(found.guarantee.at_most) returns _
  require table.fits(moments, range), is_over(found.value, table.mean + gap, table.scale)
  claim table.more_than_is_within(gap, risk)

  tails.more_than_is_sound(table, moments, range, found.value, gap)
  larger_covers(
    found.guarantee.at_most,
    risk,
    tables.tail(table.rows, gap + 1),
    tables.sum0(table.rows),
  )
}

pub proof fn floor_is_safe(
  table: Table,
  moments: Moments,
  range: Range,
  risk: Fraction,
  step: Fraction,
  found: SafeFloor,
  gap: Int,
) {
  require safe_floor(moments, range, risk, step) returns answer and answer == found
  require tails.less_than(moments, range, found.value) returns _
  require risk.is_below(found.guarantee.at_most) returns _
  require table.fits(moments, range), is_over(found.value, table.mean + gap, table.scale)
  claim table.less_than_is_within(gap, risk)

  tails.less_than_is_sound(table, moments, range, found.value, gap)
  larger_covers(
    found.guarantee.at_most,
    risk,
    tables.lower_tail(table.rows, gap - 1),
    tables.sum0(table.rows),
  )
}
