import moments { Fraction, Guarantee, Moments, Quantity, Range, SafeCapacity, SafeFloor }
import ./model { Descriptions, Rows, Steps, build, chance_that }
import ./samples { coin, day }

type Percent = Int where 0 <= it <= 99
type Sixths = Int where 1 <= it <= 30

fn exactly(text: Str) -> Fraction { Fraction.parse(text) else panic("that isn't a number") }

test "a day is staffed to be overrun on at most one day in twenty" {
  risk = Fraction(1, 20)
  capacity = day().safe_capacity(risk, Fraction(15))
  expect capacity.value == Fraction(495)
  expect capacity.guarantee.at_most == Fraction(1_198_125, 27_912_601)
  expect "{capacity}" == "495, exceeded with a chance of at most 4.30% (the four-moment bound)"
  expect "{day().safe_floor(risk, Fraction(15))}"
    == "30, missed with a chance of at most 4.76% (the four-moment bound)"

  expect day().safe_capacity(risk, Fraction(1)).value == Fraction(486)
  expect day().safe_floor(risk, Fraction(1)).value == Fraction(32)
  expect day().neg().safe_capacity(risk, Fraction(15)).value == Fraction(-30)
}

test "a guarantee that just equals the risk meets it" {
  load = Quantity.from_moments("load", Moments(Fraction(100), Fraction(100)))
  (risk, step) = (Fraction(1, 10), Fraction(1, 2))
  guarantee = Guarantee { at_most: risk, bound: :cantelli }
  expect load.safe_capacity(risk, step) == SafeCapacity { value: Fraction(130), guarantee }
  expect load.safe_floor(risk, step) == SafeFloor { value: Fraction(70), guarantee }
}

test "a capacity and a floor print exactly" {
  load = Quantity.from_moments("load", Moments(Fraction(100), Fraction(100)))
  risk = Fraction(1, 20)
  expect "{load.safe_capacity(risk, Fraction(1, 10))}".starts_with("143.6, exceeded")
  expect "{load.safe_capacity(risk, Fraction(1, 3))}".starts_with("431/3, exceeded")
  expect "{load.safe_floor(risk, Fraction(1, 10))}".starts_with("56.4, missed")
  expect "{load.safe_floor(risk, Fraction(1, 3))}".starts_with("169/3, missed")
}

test "a guarantee that meets a tiny risk can print as more than it" {
  risk = Fraction(1, 1_000_000)
  capacity = day().safe_capacity(risk, Fraction(15))
  expect "{capacity}" == "3720, exceeded with a chance of at most 0.01% (the four-moment bound)"
  expect capacity.guarantee.at_most == Fraction(996_840_000, 1_001_027_968_883_707)
  expect capacity.guarantee.at_most.is_below(risk)
}

test "a tiny risk and a tiny step lose no digits" {
  load = Quantity.from_moments("load", Moments(Fraction(100), Fraction(100)))
  capacity = load.safe_capacity(exactly("1/1{"0".repeat(30)}"), Fraction(1, 1_000_000_000))
  expect capacity.value == Fraction(10_000_000_000_000_100)
}

test "a coin's capacity is below its floor at a risk of a half" {
  risk = each(Fraction(49, 100), Fraction(0))
  expect coin().safe_capacity(risk, Fraction(1)).value == Fraction(1)
  expect coin().safe_floor(risk, Fraction(1)).value == Fraction(0)
  expect coin().safe_capacity(Fraction(1, 2), Fraction(1)).value == Fraction(0)
  expect coin().safe_floor(Fraction(1, 2), Fraction(1)).value == Fraction(1)
}

test "a risk of 0 is answered only on a side that has an end" {
  expect day().safe_floor(Fraction(0), Fraction(15)).value == Fraction(0)
  expect day().safe_capacity(Fraction(0), Fraction(15)) fails :risk_never_zero
  expect day().neg().safe_floor(Fraction(0), Fraction(15)) fails :risk_never_zero
}

test "the moments alone can guarantee a risk of 0" {
  fixed = Quantity.from_moments("fixed", Moments(Fraction(5), Fraction(0)))
  expect fixed.safe_capacity(Fraction(0), Fraction(1)).value == Fraction(5)
  expect fixed.safe_floor(Fraction(0), Fraction(2)).value == Fraction(4)

  // Only -1 and 1 have these moments. The four-moment bound applies past them, but not at them.
  moments = Moments(Fraction(0), Fraction(1), Fraction(0), Fraction(1))
  sign = Quantity.from_moments("sign", moments)
  guarantee = Guarantee { at_most: Fraction(0), bound: :four_moments }
  expect sign.safe_capacity(Fraction(0), Fraction(1, 10))
    == SafeCapacity { value: Fraction(11, 10), guarantee }

  whole_sign = Quantity.from_moments("sign", moments, Range { is_whole: true })
  expect whole_sign.safe_floor(Fraction(0), Fraction(1, 10))
    == SafeFloor { value: Fraction(-1), guarantee }
}

test "a bad risk is refused, whatever the step" {
  (risk, step) = (each(Fraction(1), Fraction(-1, 10)), each(Fraction(15), Fraction(0)))
  expect day().safe_capacity(risk, step) fails :risk_out_of_range
  expect day().safe_floor(risk, step) fails :risk_out_of_range
}

test "a bad step is refused, even at a risk of 0 that can't be guaranteed" {
  step = each(Fraction(0), Fraction(-15))
  expect day().safe_capacity(Fraction(0), step) fails :step_not_positive
  expect day().safe_floor(Fraction(0), step) fails :step_not_positive
}

test "a safe capacity or floor is never really passed with more than the risk" (
  start: Rows,
  steps: Steps,
  descriptions: Descriptions,
  percent: Percent,
  sixths: Sixths,
) {
  both = build(start, steps, descriptions[..each(0, 4)])
  (risk, step) = (Fraction(2 * percent + 1, 200), Fraction(sixths, 6))
  capacity = both.quantity.safe_capacity(risk, step).value
  floor = both.quantity.safe_floor(risk, step).value
  above = chance_that(both.chances, x => capacity.is_below(x))
  below = chance_that(both.chances, x => x.is_below(floor))
  expect not risk.is_below(above) and not risk.is_below(below)
}

test "a safe capacity or floor is the tightest multiple that's guaranteed" (
  start: Rows,
  steps: Steps,
  descriptions: Descriptions,
  percent: Percent,
  sixths: Sixths,
) {
  quantity = build(start, steps, descriptions[..each(0, 4)]).quantity
  (risk, step) = (Fraction(each(0, percent), 100), Fraction(sixths, 6))

  // No drawn quantity gets near this, so a guarantee that misses the risk here always does.
  far = Fraction(Int.max_value())
  if risk.is_below(quantity.chance_more_than(far).at_most) {
    expect quantity.safe_capacity(risk, step) fails :risk_never_zero
  } else {
    SafeCapacity { value, guarantee } = quantity.safe_capacity(risk, step)
    expect value.div(step).is_whole() and guarantee == quantity.chance_more_than(value)
    expect not risk.is_below(guarantee.at_most)
    for tighter in [1, 2, 3, 10, 100] {
      expect risk.is_below(quantity.chance_more_than(value.sub(step.times(tighter))).at_most)
    }
  }

  if risk.is_below(quantity.chance_less_than(far.neg()).at_most) {
    expect quantity.safe_floor(risk, step) fails :risk_never_zero
  } else {
    SafeFloor { value, guarantee } = quantity.safe_floor(risk, step)
    expect value.div(step).is_whole() and guarantee == quantity.chance_less_than(value)
    expect not risk.is_below(guarantee.at_most)
    for tighter in [1, 2, 3, 10, 100] {
      expect risk.is_below(quantity.chance_less_than(value.add(step.times(tighter))).at_most)
    }
  }
}
