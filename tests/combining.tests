// Generated models that use every combination, compared with the one that lists their outcomes.

import moments { Quantity }
import ./model { Descriptions, Rows, Steps, build, powers_of }

test "every combination has the moments and the limits of its outcomes" (
  start: Rows,
  steps: Steps,
) {
  both = build(start, steps)
  expect both.quantity.moments.powers() == powers_of(both.chances)

  var values = both.chances.keys()
  values.sort_with((a, b) => a.is_below(b))
  range = both.quantity.range
  expect range.low == values.first() and range.high == values.last()
  expect not range.is_whole or values.all(value => value.is_whole())

  // A result can be given again as an input.
  expect Quantity.from_moments("again", both.quantity.moments, range).range == range
}

test "a combination of partly known inputs has all that follows from them, and no more" (
  start: Rows,
  steps: Steps,
  descriptions: Descriptions,
) {
  both = build(start, steps, descriptions)
  moments = both.quantity.moments
  expect moments.powers() == powers_of(both.chances)[..both.known]
  expect (moments.third is none) == (both.known < 3)
  expect (moments.fourth is none) == (both.known < 4)

  range = both.quantity.range
  expect range == both.range()
  for value, _ in both.chances {
    expect not value.is_below(range.low else value) and not (range.high else value).is_below(value)
    expect value.is_whole() or not range.is_whole
  }

  expect Quantity.from_moments("again", moments, range).range == range
}
