// What each input contributes to a variance.

import moments { Fraction, Quantity, Range }
import ./model { Counts, Descriptions, Rows, Steps, Table, Weight, average, build }
import ./samples { either, input, lines, spike }

test "a sum's terms contribute their variances, largest first" {
  total = input("c", 1, 4).sub(input("b", 1, 1).scaled(Fraction(3))).add(input("a", 1, 4))
  expect lines(total) == "b 9, a 4, c 4; 0"
  expect total.breakdown().inputs[0].share == Fraction(9, 17)
}

test "a product has a joint part, whatever the order of its factors" {
  (a, b, c) = (input("a", 1, 1), input("b", 2, 3), input("c", 3, 5))
  expect lines(a.mul(b).mul(c)) == "a 36, b 27, c 20; 77"
  expect lines(c.mul(b).mul(a)) == "a 36, b 27, c 20; 77"
  expect a.mul(b).mul(c).breakdown().joint_share == Fraction(77, 160)
}

test "a mixture's choice contributes the gap between its branches" {
  base = input("base", 10, 4)
  mixed = either("day", base, base.add(input("rush", 10, 6)))
  expect lines(mixed) == "day 25, base 4, rush 3; 0"
}

test "a random sum's count and terms contribute separately" {
  total = Quantity.random_sum(input("jobs", 20, 30, Range.count()), input("size", 5, 4))
  expect lines(total) == "jobs 750, size 80; 0"
}

test "with no variance, every share is 0" {
  split = spike("a").scaled(Fraction(0)).breakdown()
  expect split.inputs.map(part => part.share) == [Fraction(0)] and split.joint_share == Fraction(0)
}

// The rest compare generated models with the one that lists their outcomes.

fn part_of(quantity: Quantity, name: Str) -> Fraction? {
  quantity.breakdown().inputs.first_where(part => part.source == name)?.variance
}

fn variance_of(chances: Table) -> Fraction {
  mean = average(chances, x => x)
  average(chances, x => x.sub(mean).mul(x.sub(mean)))
}

test "the contributions add up to the variance, and none is negative" (
  start: Rows,
  steps: Steps,
  descriptions: Descriptions,
) {
  quantity = build(start, steps, descriptions[..each(0, 4)]).quantity
  split = quantity.breakdown()
  var total = split.joint_variance, shares = split.joint_share
  for part in split.inputs {
    expect not part.variance.is_negative()
    total = total.add(part.variance)
    shares = shares.add(part.share)
  }

  expect total == quantity.variance() and not split.joint_variance.is_negative()
  expect shares == Fraction(if total.is_zero() { 0 } else { 1 })
  expect split.joint_variance.is_zero() or steps.any(step => step is :mul(_))
}

test "in sums and products, an input contributes the variance that knowing it would remove" (
  start: Rows,
  all_steps: Steps,
) {
  steps = all_steps.filter(step => step is :add(_) | :sub(_) | :mul(_) | :scale_by_half_of(_))
  both = build(start, steps)
  mean = average(both.chances, x => x)
  total_weight = start.sum(((_, weight)) => Int(weight))
  var explained = Fraction(0)
  for row in start {
    mean_if_known = average(build([row], steps).chances, x => x)
    explained = explained.add(mean_if_known.sub(mean).squared().mul(Fraction(row.1, total_weight)))
  }

  expect part_of(both.quantity, "start") == explained
}

test "a count contributes the variance that knowing it would remove, and its terms the rest" (
  start: Rows,
  counts: Counts,
) {
  both = build(start, [:repeat(counts)])
  total_weight = counts.sum(((_, weight)) => Int(weight))
  var left = Fraction(0)
  for row in counts {
    left = left.add(
      variance_of(build(start, [:repeat([row])]).chances).mul(Fraction(row.1, total_weight))
    )
  }

  expect part_of(both.quantity, "input 0") == variance_of(both.chances).sub(left)
  expect part_of(both.quantity, "start") == left
}

test "a choice contributes the variance that knowing it would remove, and its branches the rest" (
  first: Rows,
  second: Rows,
  weight: Weight,
) {
  both = build(first, [:mix_with(second, weight)])
  of_first = variance_of(build(first, []).chances).mul(Fraction(weight, 21))
  of_second = variance_of(build(second, []).chances).mul(Fraction(21 - weight, 21))
  expect part_of(both.quantity, "input 0 choice")
    == variance_of(both.chances).sub(of_first).sub(of_second)
  expect part_of(both.quantity, "start") == of_first
    and part_of(both.quantity, "input 0") == of_second
}
