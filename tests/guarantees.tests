// Guaranteed limits on the chance of a tail.

import moments { Bound, Fraction, Guarantee, Moments, Quantity, Range }
import ./model { Descriptions, Rows, Steps, build, chance_that }
import ./samples { coin }

type Quarters = Int where 1 <= it <= 120
type Tenths = Int where -300 <= it <= 300

fn limit(bound: Bound, top: Int, bottom: Int = 1) -> Guarantee {
  Guarantee { at_most: Fraction(top, bottom), bound }
}

// No guarantee is below the real chance.

test "the real chance of a tail is never above its guarantee, with or without its threshold" (
  start: Rows,
  steps: Steps,
  descriptions: Descriptions,
  pick: u16,
) {
  both = build(start, steps, descriptions[..each(0, 4)])
  (quantity, values) = (both.quantity, both.chances.keys())

  // A bound comes closest to the real chance right at an outcome.
  for nudge in [Fraction(-1, 3), Fraction(-1, 1000), Fraction(0), Fraction(1, 1000)] {
    threshold = values[Int(pick) % values.size].add(nudge)
    at_least = chance_that(both.chances, x => not x.is_below(threshold))
    at_most = chance_that(both.chances, x => not threshold.is_below(x))
    more_than = chance_that(both.chances, x => threshold.is_below(x))
    less_than = chance_that(both.chances, x => x.is_below(threshold))
    expect not quantity.chance_at_least(threshold).at_most.is_below(at_least)
    expect not quantity.chance_at_most(threshold).at_most.is_below(at_most)
    expect not quantity.chance_more_than(threshold).at_most.is_below(more_than)
    expect not quantity.chance_less_than(threshold).at_most.is_below(less_than)
  }
}

// The proof of the guarantees is only for finite tables.
test "the real chance of a Poisson count's tail is never above its guarantee" (quarters: Quarters) {
  jobs = Quantity.poisson("jobs", Fraction(quarters, 4))
  mean = F64(quarters) / 4.0
  chances = List.filled_by(200, k => (F64(k) * mean.ln() - mean - F64(k + 1).ln_gamma()).exp())
  for count in 0..60 {
    expect covers(jobs.chance_at_least(Fraction(count)), chances[count..].sum())
    expect covers(jobs.chance_at_most(Fraction(count)), chances[..count + 1].sum())
  }
}

// The chance is a sum of floats, which can be a rounding error too large.
fn covers(guarantee: Guarantee, chance: F64) -> Bool {
  guarantee.at_most.to_float() is some(at_most) and chance <= at_most * (1.0 + 1e-12)
}

test "a printed guarantee is rounded up" {
  expect "{limit(:markov, 1, 3)}" == "at most 33.34% (Markov's bound)"
  expect "{limit(:cantelli, 1, 1_000_000)}" == "at most 0.01% (Cantelli's bound)"
}

// Which bound is used, and how tight it is.

test "each bound is used where it's the tightest" {
  // These are the moments of an exponential with a mean of 1.
  moments = Moments(Fraction(1), Fraction(1), Fraction(2), Fraction(9))
  wait = Quantity.from_moments("wait", moments, Range { low: Fraction(0), high: Fraction(50) })
  expect wait.chance_at_least(Fraction(1)) == limit(:trivial, 1)
  expect wait.chance_at_least(Fraction(3, 2)) == limit(:markov, 2, 3)
  expect wait.chance_at_least(Fraction(3)) == limit(:cantelli, 1, 5)
  expect wait.chance_at_least(Fraction(6)) == limit(:four_moments, 1, 75)
  expect wait.chance_at_least(Fraction(51)) == limit(:out_of_range, 0)
  expect wait.chance_at_most(Fraction(3, 4)) == limit(:cantelli, 16, 17)
  expect wait.chance_at_most(Fraction(1, 2)) == limit(:four_moments, 64, 81)
  expect wait.chance_at_most(Fraction(-1, 1000)) == limit(:out_of_range, 0)
}

test "a bound isn't used without what it needs" {
  wait = Quantity.from_moments("wait", Moments(Fraction(1), Fraction(1), Fraction(2)))
  expect wait.chance_at_least(Fraction(3, 2)) == limit(:cantelli, 4, 5)
  expect wait.chance_at_least(Fraction(6)) == limit(:cantelli, 1, 26)
}

test "a quantity that doesn't vary reaches its mean, and nothing more" {
  fixed = Quantity.from_moments("fixed", Moments(Fraction(2), Fraction(0)))
  expect fixed.chance_at_least(Fraction(2)) == limit(:trivial, 1)
  expect fixed.chance_at_most(Fraction(2)) == limit(:trivial, 1)
  expect fixed.chance_at_least(Fraction(2001, 1000)) == limit(:cantelli, 0)
}

test "the guarantee is exact at the highest of three outcomes" (rows: Rows) {
  both = build(rows, [])
  highest = both.quantity.range.high else panic("a table has limits")
  expect both.quantity.chance_at_least(highest).at_most == both.chances.get(highest)
}

test "a further threshold never has a looser guarantee" (start: Rows, steps: Steps) {
  quantity = build(start, steps).quantity
  var last = Fraction(1)
  for step in -4..40 {
    next = quantity.chance_at_least(quantity.mean().add(Fraction(step * step.abs(), 8))).at_most
    expect not last.is_below(next) and not next.is_negative()
    last = next
  }
}

// Quantities that are known to be whole.

test "a count's threshold is rounded to the first whole number in its tail" {
  breakdowns = Quantity.poisson("breakdowns", Fraction(3, 10))
  guarantee = breakdowns.chance_at_least(each(Fraction(6, 5), Fraction(2)))
  expect guarantee == limit(:four_moments, 1800, 27_061)
  expect "{guarantee}" == "at most 6.66% (the four-moment bound)"

  jobs = Quantity.poisson("jobs", Fraction(3))
  expect jobs.chance_at_most(Fraction(9, 10)) == limit(:four_moments, 2, 17)
  expect jobs.neg().chance_at_most(Fraction(-31, 10)) == limit(:markov, 3, 4)
}

test "a fair coin has nothing between 0 and 1" {
  expect coin().chance_at_least(Fraction(6, 10)) == limit(:markov, 1, 2)
  expect coin().chance_at_most(Fraction(4, 10)) == limit(:markov, 1, 2)
  expect coin().chance_at_least(Fraction(12, 10)) == limit(:out_of_range, 0)
  expect coin().chance_at_least(Fraction(-1, 2)) == limit(:trivial, 1)
}

test "a threshold is only rounded for a quantity that's known to be whole" {
  moments = Moments(Fraction(3), Fraction(2))
  count = Quantity.from_moments("count", moments, Range.count())
  size = Quantity.from_moments("size", moments, Range.non_negative())
  expect count.chance_at_least(Fraction(9, 2)) == limit(:cantelli, 1, 3)
  expect size.chance_at_least(Fraction(9, 2)) == limit(:cantelli, 8, 17)

  halves = Quantity.poisson("jobs", Fraction(3)).scaled(Fraction(1, 2))
  expect halves.chance_at_least(Fraction(155, 100)) == limit(:markov, 30, 31)
}

test "wholeness rounds a threshold into its tail, and changes nothing else" (
  start: Rows,
  steps: Steps,
  descriptions: Descriptions,
  tenths: Tenths,
) {
  quantity = build(start, steps, descriptions[..each(0, 4)]).quantity
  if not quantity.range.is_whole { return }
  plain =
    Quantity.from_moments("plain", quantity.moments, Range { ..quantity.range, is_whole: false })
  threshold = quantity.mean().floor().add(Fraction(tenths, 10))
  expect quantity.chance_at_least(threshold) == plain.chance_at_least(threshold.ceil())
  expect quantity.chance_at_most(threshold) == plain.chance_at_most(threshold.floor())
}

// Tails that leave out their threshold.

test "more than a count's threshold starts at the next whole number" {
  breakdowns = Quantity.poisson("breakdowns", Fraction(3, 10))
  expect breakdowns.chance_more_than(each(Fraction(1), Fraction(19, 10)))
    == limit(:four_moments, 1800, 27_061)
  expect breakdowns.chance_less_than(Fraction(0)) == limit(:out_of_range, 0)
}

test "nothing is past the end of a range, though something may be at it" {
  halves = coin().add(Quantity.constant(Fraction(1, 2)))
  expect halves.chance_more_than(Fraction(3, 2)) == limit(:out_of_range, 0)
  expect halves.chance_less_than(Fraction(1, 2)) == limit(:out_of_range, 0)
  expect halves.chance_at_least(Fraction(3, 2)).at_most == Fraction(1, 2)
}

test "a quantity that doesn't vary is never more or less than its mean" {
  fixed = Quantity.from_moments("fixed", Moments(Fraction(5), Fraction(0)))
  expect fixed.chance_more_than(Fraction(5)) == limit(:cantelli, 0)
  expect fixed.chance_less_than(Fraction(5)) == limit(:cantelli, 0)
  expect fixed.chance_more_than(Fraction(49, 10)) == limit(:trivial, 1)

  // The end of a range is looked at first.
  half = Fraction(1, 2)
  expect Quantity.constant(half).chance_more_than(half) == limit(:out_of_range, 0)
  expect Quantity.constant(half).chance_less_than(half) == limit(:out_of_range, 0)
}

test "leaving out a threshold changes its guarantee only where that's known to matter" (
  start: Rows,
  steps: Steps,
  descriptions: Descriptions,
  tenths: Tenths,
) {
  quantity = build(start, steps, descriptions[..each(0, 4)]).quantity
  Range { low, high, is_whole } = quantity.range
  mean = quantity.mean()
  for x in [mean, mean.floor().add(Fraction(tenths, 10)), low else mean, high else mean] {
    is_certain = x == mean and quantity.variance().is_zero()
    expect quantity.chance_more_than(x)
      == if is_whole {
        quantity.chance_at_least(if x.is_whole() { x.add(Fraction(1)) } else { x })
      } else if x == high {
        limit(:out_of_range, 0)
      } else if is_certain {
        limit(:cantelli, 0)
      } else {
        quantity.chance_at_least(x)
      }

    expect quantity.chance_less_than(x)
      == if is_whole {
        quantity.chance_at_most(if x.is_whole() { x.sub(Fraction(1)) } else { x })
      } else if x == low {
        limit(:out_of_range, 0)
      } else if is_certain {
        limit(:cantelli, 0)
      } else {
        quantity.chance_at_most(x)
      }
  }
}
