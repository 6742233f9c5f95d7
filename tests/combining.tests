import moments { Branch, Fraction, Outcome, Quantity, Range }
import ./model { Counts, Descriptions, Rows, Step, Steps, Table, Weight, average, build, powers_of }

test "every combination has the moments and the limits of its outcomes" (
  start: Rows,
  steps: Steps,
) {
  both = build(start, steps)
  expect both.quantity.moments.powers() == powers_of(both.chances)

  var values = both.chances.keys()
  values.sort_with((a, b) => a.is_below(b))
  range = both.quantity.range
  expect range.low == values.first() and range.high == values.last()
  expect not range.is_whole or values.all(value => value.is_whole())

  // A result can be given again as an input.
  expect Quantity.from_moments("again", both.quantity.moments, range).range == range
}

test "a combination of partly known inputs has all that follows from them, and no more" (
  start: Rows,
  steps: Steps,
  descriptions: Descriptions,
) {
  both = build(start, steps, descriptions)
  moments = both.quantity.moments
  expect moments.powers() == powers_of(both.chances)[..both.known]
  expect (moments.third is none) == (both.known < 3)
  expect (moments.fourth is none) == (both.known < 4)

  range = both.quantity.range
  expect range == both.range()
  for value, _ in both.chances {
    expect not value.is_below(range.low else value) and not (range.high else value).is_below(value)
    expect value.is_whole() or not range.is_whole
  }

  expect Quantity.from_moments("again", moments, range).range == range
}

// The model's counts stop at 3, where a count's fourth moment follows from its first three.
test "a random sum of many terms is a mixture of plain sums" (rows: Rows, weights: [Weight; 8]) {
  term = build(rows, []).quantity
  total_weight = weights.sum(weight => Int(weight))
  var counts = List<Outcome>(), sums = List<Branch>(), sum = Quantity.constant(Fraction(0))
  for terms, weight in weights {
    chance = Fraction(weight, total_weight)
    counts.push(Outcome { value: Fraction(terms), chance })
    sums.push(Branch { quantity: sum, chance })
    sum = sum.add(Quantity.from_moments("term {terms}", term.moments, term.range))
  }

  total = Quantity.random_sum(Quantity.from_outcomes("count", counts), term)
  listed = Quantity.mixture("count", sums)
  expect total.moments == listed.moments and total.range == listed.range
}

test "the contributions add up to the variance, and none is negative" (
  start: Rows,
  steps: Steps,
  descriptions: Descriptions,
) {
  quantity = build(start, steps, descriptions[..each(0, 4)]).quantity
  split = quantity.breakdown()
  var total = split.joint_variance, shares = split.joint_share
  for part in split.inputs {
    expect not part.variance.is_negative()
    total = total.add(part.variance)
    shares = shares.add(part.share)
  }

  expect total == quantity.variance() and not split.joint_variance.is_negative()
  expect shares == Fraction(if total.is_zero() { 0 } else { 1 })
  expect split.joint_variance.is_zero() or steps.any(step => step is :mul(_))
}

test "in sums and products, an input contributes the variance that knowing it would remove" (
  start: Rows,
  all_steps: Steps,
) {
  steps = all_steps.filter(step => step is :add(_) | :sub(_) | :mul(_) | :scale_by_half_of(_))
  both = build(start, steps)
  mean = average(both.chances, x => x)
  total_weight = start.sum(((_, weight)) => Int(weight))
  var explained = Fraction(0)
  for row in start {
    mean_if_known = average(build([row], steps).chances, x => x)
    explained = explained.add(mean_if_known.sub(mean).squared().mul(Fraction(row.1, total_weight)))
  }

  expect part_of(both.quantity, "start") == explained
}

fn part_of(quantity: Quantity, name: Str) -> Fraction? {
  quantity.breakdown().inputs.first_where(part => part.source == name)?.variance
}

fn variance_of(chances: Table) -> Fraction {
  mean = average(chances, x => x)
  average(chances, x => x.sub(mean).mul(x.sub(mean)))
}

test "a count contributes the variance that knowing it would remove, and its terms the rest" (
  start: Rows,
  counts: Counts,
) {
  both = build(start, [:repeat(counts)])
  total_weight = counts.sum(((_, weight)) => Int(weight))
  var left = Fraction(0)
  for row in counts {
    left = left.add(
      variance_of(build(start, [:repeat([row])]).chances).mul(Fraction(row.1, total_weight))
    )
  }

  expect part_of(both.quantity, "input 0") == variance_of(both.chances).sub(left)
  expect part_of(both.quantity, "start") == left
}

test "a choice contributes the variance that knowing it would remove, and its branches the rest" (
  first: Rows,
  second: Rows,
  weight: Weight,
) {
  both = build(first, [:mix_with(second, weight)])
  of_first = variance_of(build(first, []).chances).mul(Fraction(weight, 21))
  of_second = variance_of(build(second, []).chances).mul(Fraction(21 - weight, 21))
  expect part_of(both.quantity, "input 0 choice")
    == variance_of(both.chances).sub(of_first).sub(of_second)
  expect part_of(both.quantity, "start") == of_first
    and part_of(both.quantity, "input 0") == of_second
}
