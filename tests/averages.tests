import moments { AverageBound, AverageLimit, Fraction, Moments, Quantity, Range }
import ./model { Descriptions, Rows, Steps, average, build }
import ./samples { coin, day }

type Quarters = Int where -60 <= it <= 60
type Twelfths = Int where 1 <= it <= 30

fn limit(bound: AverageBound, top: Int, bottom: Int = 1) -> AverageLimit {
  AverageLimit { at_most: Fraction(top, bottom), bound }
}

fn overtime(quantity: Quantity, capacity: Int) -> AverageLimit {
  quantity.average_overtime(Fraction(capacity), Fraction(1, 100))
}

fn idle_time(quantity: Quantity, capacity: Int) -> AverageLimit {
  quantity.average_idle_time(Fraction(capacity), Fraction(1, 100))
}

test "each bound is used for the day where it's the tightest" {
  expect overtime(day(), 480).at_most == Fraction(44, 25)
  expect "{overtime(day(), 480)}" == "at most 1.76 on average (the fourth-power bound)"
  expect "{idle_time(day(), 480)}" == "at most 241.76 on average (the fourth-power bound)"
  expect "{overtime(day(), 300)}" == "at most 24.78 on average (Scarf's bound)"
  expect "{idle_time(day(), 300)}" == "at most 84.78 on average (Scarf's bound)"
  expect overtime(day(), 240) == limit(:scarf, 4583, 100)
  expect idle_time(day(), 240) == limit(:scarf, 4583, 100)
  expect "{overtime(day(), 0)}" == "at most 240 on average (the range bound)"
  expect "{idle_time(day(), 0)}" == "at most 0 on average (the range bound)"
}

test "the range bound is exact for a coin, and wins a tie" {
  step = Fraction(1, 1000)
  expect coin().average_overtime(Fraction(1, 4), step) == limit(:range, 3, 8)
  expect coin().average_idle_time(Fraction(1, 4), step) == limit(:range, 1, 8)
  expect coin().average_overtime(Fraction(1, 2), step) == limit(:range, 1, 4)
  expect coin().average_overtime(Fraction(2), step) == limit(:range, 0)
  expect coin().average_idle_time(Fraction(2), step) == limit(:range, 3, 2)
}

test "Scarf's bound isn't rounded up if it's a multiple of the step" {
  load = Quantity.from_moments("load", Moments(Fraction(100), Fraction(100)))
  expect overtime(load, 124) == limit(:scarf, 1)
  expect idle_time(load, 124) == limit(:scarf, 25)
}

test "the range bound needs only one end" {
  load = Quantity.from_moments("load", Moments(Fraction(10), Fraction(100)), Range.non_negative())
  expect overtime(load, 1) == limit(:range, 10)
  expect idle_time(load, 1) == limit(:range, 1)
}

test "bounds are compared after they're rounded" {
  expect "{day().average_overtime(Fraction(480), Fraction(28, 3))}"
    == "at most 28/3 on average (Scarf's bound)"
  expect day().average_overtime(Fraction(480), Fraction(240)) == limit(:range, 240)
}

test "an average's step has to be positive" {
  step = each(Fraction(0), Fraction(-15))
  expect day().average_overtime(Fraction(480), step) fails :step_not_positive
  expect day().average_idle_time(Fraction(480), step) fails :step_not_positive
}

// Some capacities around the mean, and at the ends of the range.
fn capacities(quantity: Quantity, quarters: Int) -> List<Fraction> {
  mean = quantity.mean()
  ends = [quantity.range.low, quantity.range.high].filter_map(end => end)
  ends + [mean, mean.floor().add(Fraction(quarters, 4))]
}

test "a real average is never above its limit" (
  start: Rows,
  steps: Steps,
  descriptions: Descriptions,
  quarters: Quarters,
) {
  both = build(start, steps, descriptions[..each(0, 4)])
  step = Fraction(1, 1_000_000)
  for capacity in capacities(both.quantity, quarters) {
    over = average(both.chances, x => x.sub(capacity).max(Fraction(0)))
    idle = average(both.chances, x => capacity.sub(x).max(Fraction(0)))
    expect not both.quantity.average_overtime(capacity, step).at_most.is_below(over)
    expect not both.quantity.average_idle_time(capacity, step).at_most.is_below(idle)
  }
}

test "an average's limit is the least that the three formulas give" (
  start: Rows,
  steps: Steps,
  descriptions: Descriptions,
  quarters: Quarters,
  twelfths: Twelfths,
) {
  quantity = build(start, steps, descriptions[..each(0, 4)]).quantity
  step = Fraction(twelfths, each(12, 12_000))
  for capacity in capacities(quantity, quarters) {
    gap = capacity.sub(quantity.mean())
    expect quantity.average_overtime(capacity, step)
      == plain_limit(quantity, capacity, step, Fraction(0))
    expect quantity.average_idle_time(capacity, step) == plain_limit(quantity, capacity, step, gap)
  }
}

// The least of the overtime's limits, once each has `extra` added and is rounded up.
fn plain_limit(
  quantity: Quantity,
  capacity: Fraction,
  step: Fraction,
  extra: Fraction,
) -> AverageLimit {
  gap = capacity.sub(quantity.mean())
  var limits = List<AverageLimit>()
  if plain_range_bound(quantity, capacity) is some(exact) {
    limits.push(AverageLimit {
      at_most: exact.add(extra).div(step).ceil().mul(step),
      bound: :range,
    })
  }

  limits.push(AverageLimit {
    at_most: plain_scarf(quantity.variance(), gap, step, extra),
    bound: :scarf,
  })

  if quantity.moments.fourth is some(fourth) and not gap.is_zero() {
    size = if gap.is_negative() { gap.neg() } else { gap }
    exact =
      Fraction(0).max(gap.neg()).add(Fraction(27, 256).mul(fourth).div(size).div(size).div(size))
    limits.push(AverageLimit {
      at_most: exact.add(extra).div(step).ceil().mul(step),
      bound: :fourth_power,
    })
  }

  limits.sort_with((a, b) => a.at_most.is_below(b.at_most))
  limits[0]
}

fn plain_range_bound(quantity: Quantity, capacity: Fraction) -> Fraction? {
  mean = quantity.mean()
  beyond = Fraction(0).max(mean.sub(capacity))
  match (quantity.range.low, quantity.range.high) {
    (some(low), _) if not low.is_below(capacity) => beyond
    (_, some(high)) if not capacity.is_below(high) => beyond
    (some(low), some(high)) => mean.sub(low).div(high.sub(low)).mul(high.sub(capacity))
    (some(low), none) => mean.sub(low)
    (none, some(high)) => high.sub(capacity)
    (none, none) => none
  }
}

// Counts up in steps from a little under the answer in floats.
fn plain_scarf(variance: Fraction, gap: Fraction, step: Fraction, extra: Fraction) -> Fraction {
  square = variance.add(gap.squared())
  rough = Fraction.from_float((square.to_float() else panic("it's small")).sqrt())
    else panic("it's finite")
  var multiple =
    rough.sub(gap).div(Fraction(2)).add(extra).div(step).floor().sub(Fraction(1)).mul(step)
  loop {
    root = multiple.sub(extra).times(2).add(gap)
    if not root.is_negative() and not root.squared().is_below(square) { return multiple }
    multiple = multiple.add(step)
  }
}
