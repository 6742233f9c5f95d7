import /tests/samples { either, lines, wholes }

fn input(name: Str, mean: Int, variance: Int, range: Range = Range {}) -> Quantity {
  Quantity.from_moments(name, Moments(Fraction(mean), Fraction(variance)), range)
}

// This is 0 three times in four, and otherwise 4.
fn spike(name: Str) -> Quantity {
  moments = Moments(Fraction(1), Fraction(3), Fraction(6), Fraction(21))
  Quantity.from_moments(name, moments, Range {
    low: Fraction(0),
    high: Fraction(4),
    is_whole: true,
  })
}

test "an input's moments have to fit its range" {
  expect input("size", 0, 1, Range.non_negative()) fails :moments_outside_range
}

test "means and variances add" {
  expect input("a", 10, 4).add(input("b", 5, 9)).moments == Moments(Fraction(15), Fraction(13))
  expect input("a", 10, 4).sub(input("b", 5, 9)).moments == Moments(Fraction(5), Fraction(13))
}

test "a sum has the moments and the range of its outcomes" {
  // Out of 16, the sum is 0 nine times, 4 six times and 8 once.
  sum = spike("a").add(spike("b"))
  expect sum.moments.powers() == wholes([2, 10, 56, 352])
  expect sum.range == Range { low: Fraction(0), high: Fraction(8), is_whole: true }

  difference = spike("a").sub(spike("b"))
  expect difference.moments.powers() == wholes([0, 6, 0, 96])
  expect difference.range == Range { low: Fraction(-4), high: Fraction(4), is_whole: true }
}

test "what's unknown of one term is unknown of the sum" {
  sum = spike("a").add(input("b", 1, 1, Range.non_negative()))
  expect sum.moments.third is none and sum.moments.fourth is none
  expect sum.range == Range.non_negative()
}

test "a sum of values that share a source is refused" {
  total = spike("a").add(spike("b"))
  expect spike("a").add(spike("a")) fails :shared_source("a")
  expect total.sub(spike("c").add(spike("b").neg())) fails :shared_source("b")
}

test "a constant can be used twice" {
  half = Quantity.constant(Fraction(1, 2))
  expect spike("a").add(half).add(half).moments
    == Moments(Fraction(2), Fraction(3), Fraction(6), Fraction(21))
}

test "a product has the moments and the range of its outcomes" {
  // The product is -16 one time in 16, and otherwise 0.
  product = spike("a").mul(spike("b").neg())
  expect product.moments.powers() == wholes([-1, 16, -256, 4096])
  expect product.range == Range { low: Fraction(-16), high: Fraction(0), is_whole: true }
  expect input("a", 10, 4).mul(input("b", 5, 9)).moments == Moments(Fraction(50), Fraction(1036))
}

test "scaling multiplies each power" {
  halved = spike("a").scaled(Fraction(-1, 2))
  expect halved.moments.powers() == [Fraction(-1, 2), Fraction(1), Fraction(-2), Fraction(4)]
  expect halved.range == Range { low: Fraction(-2), high: Fraction(0) }
}

test "a product of values that share a source is refused" {
  expect spike("a").mul(spike("a").scaled(Fraction(2))) fails :shared_source("a")

  // Neither factor causes any variance by itself here, but the product depends on both.
  product = input("a", 0, 1).mul(input("b", 0, 1))
  expect product.add(input("b", 0, 1)) fails :shared_source("b")
}

// Each row has a value and its chance in percent.
fn from_percents(name: Str, rows: [(Int, Int)]) -> Quantity {
  outcomes = rows.map(((value, percent)) => Outcome {
    value: Fraction(value),
    chance: Fraction(percent, 100),
  })

  Quantity.from_outcomes(name, outcomes)
}

test "a table may be unsorted, repeat a value, and have rows that never happen" {
  quantity = from_percents("a", [(4, 20), (0, 75), (-9, 0), (4, 5)])
  expect quantity.moments == spike("a").moments and quantity.range == spike("a").range
}

test "a table's chances have to be real ones" {
  expect from_percents("a", []) fails :wrong_total_chance(_)
  expect from_percents("a", [(1, 50), (2, each(49, 51))]) fails :wrong_total_chance(_)
  expect from_percents("a", [(1, 110), (2, -10)]) fails :negative_chance
}

test "a mixture's variance includes the gap between its branches" {
  mixed = either("day", input("a", 10, 4), input("b", 20, 6))
  expect mixed.moments == Moments(Fraction(15), Fraction(30))
}

test "a branch that never happens hides nothing" {
  mixed = either("day", spike("a"), input("b", 20, 6), Fraction(1))
  expect mixed.moments == spike("a").moments and mixed.range == spike("a").range
}

test "branches may share a source with each other, but not with the choice" {
  mixed = either("sign", spike("a"), spike("a").neg())
  expect mixed.moments.powers() == wholes([0, 4, 0, 64])
  expect either("a", spike("b"), spike("a")) fails :shared_source("a")
  expect mixed.add(either("sign", spike("b"), spike("c"))) fails :shared_source("sign")
}

test "a fixed number of terms is a plain sum" {
  sum = spike("a").add(spike("b")).add(spike("c"))
  repeated = Quantity.random_sum(Quantity.constant(Fraction(3)), spike("a"))
  expect repeated.moments == sum.moments and repeated.range == sum.range
}

test "a random sum's variance comes from both its count and its terms" {
  total = Quantity.random_sum(input("jobs", 20, 30, Range.count()), input("size", 5, 4))
  expect total.moments == Moments(Fraction(100), Fraction(20 * 4 + 30 * 25))
}

test "a random share of Poisson arrivals is Poisson" {
  kept = Quantity.random_sum(
    Quantity.poisson("jobs", Fraction(8)),
    from_percents("kept", [(0, 75), (1, 25)]),
  )
  expect kept.moments.powers() == wholes([2, 6, 22, 94]) and kept.range == Range.count()
}

test "no terms add up to 0" {
  total = Quantity.random_sum(Quantity.poisson("jobs", Fraction(0)), input("size", 5, 4))
  expect total.moments.powers() == wholes([0, 0, 0, 0])
  expect Quantity.poisson("jobs", Fraction(-1)) fails :negative_variance
}

test "a count has to be whole, not negative, and independent of the terms" {
  size = spike("size")
  expect Quantity.random_sum(input("jobs", 20, 30, Range.non_negative()), size) fails :not_a_count
  expect Quantity.random_sum(from_percents("jobs", [(-1, 1), (9, 99)]), size) fails :not_a_count
  expect Quantity.random_sum(Quantity.constant(Fraction(3, 2)), size) fails :not_a_count
  expect Quantity.random_sum(size, size) fails :shared_source("size")
  expect Quantity.random_sum(spike("jobs"), size).add(size) fails :shared_source("size")
}

test "a sum's terms contribute their variances, largest first" {
  total = input("c", 1, 4).sub(input("b", 1, 1).scaled(Fraction(3))).add(input("a", 1, 4))
  expect lines(total) == "b 9, a 4, c 4; 0"
  expect total.breakdown().inputs[0].share == Fraction(9, 17)
}

test "a product has a joint part, whatever the order of its factors" {
  (a, b, c) = (input("a", 1, 1), input("b", 2, 3), input("c", 3, 5))
  expect lines(a.mul(b).mul(c)) == "a 36, b 27, c 20; 77"
  expect lines(c.mul(b).mul(a)) == "a 36, b 27, c 20; 77"
  expect a.mul(b).mul(c).breakdown().joint_share == Fraction(77, 160)
}

test "a mixture's choice contributes the gap between its branches" {
  base = input("base", 10, 4)
  mixed = either("day", base, base.add(input("rush", 10, 6)))
  expect lines(mixed) == "day 25, base 4, rush 3; 0"
}

test "a random sum's count and terms contribute separately" {
  total = Quantity.random_sum(input("jobs", 20, 30, Range.count()), input("size", 5, 4))
  expect lines(total) == "jobs 750, size 80; 0"
}

test "with no variance, every share is 0" {
  split = spike("a").scaled(Fraction(0)).breakdown()
  expect split.inputs.map(part => part.share) == [Fraction(0)] and split.joint_share == Fraction(0)
}

test "a mixture is open at an end if any branch is" {
  coin = from_percents("coin", [(0, 50), (1, 50)])
  jobs = Quantity.poisson("jobs", Fraction(3))
  (a, b) = if each(true, false) { (coin, jobs) } else { (jobs, coin) }
  expect either("day", a, b).range == Range.count()
  expect either("day", a.neg(), b.neg()).range == Range { high: Fraction(0), is_whole: true }

  // The real chance is 0.4004.
  expect Fraction(2, 5).is_below(either("day", a, b).chance_at_least(Fraction(2)).at_most)
  expect Fraction(2, 5)
    .is_below(either("day", a.neg(), b.neg()).chance_at_most(Fraction(-2)).at_most)
}

test "a random sum doesn't guess a moment of its count or of its term" {
  two = input("two", 1, 3, Range.count())
  three =
    Quantity.from_moments("three", Moments(Fraction(1), Fraction(3), Fraction(6)), Range.count())
  (vague, powers) = if each(true, false) {
    (two, wholes([1, 7]))
  } else {
    (three, wholes([1, 7, 58]))
  }

  expect Quantity.random_sum(vague, spike("size")).moments.powers() == powers
  expect Quantity.random_sum(spike("jobs"), vague).moments.powers() == powers
}

test "whole values get whole limits" {
  jobs = input("jobs", 2, 1, Range { low: Fraction(-1, 2), high: Fraction(9, 2), is_whole: true })
  expect jobs.range == Range { low: Fraction(0), high: Fraction(4), is_whole: true }
  expect jobs.chance_at_least(Fraction(17, 4)).at_most.is_zero()
  expect Quantity.random_sum(jobs, spike("size")) succeeds

  time = Range { low: Fraction(-1, 2), high: Fraction(9, 2) }
  expect input("time", 2, 1, time).range == time
}

test "a Poisson count has the moments of its outcomes" {
  // These are the Touchard polynomials.
  mean = each(1, 2, 7, 1000)
  (square, cube) = (mean.pow(2), mean.pow(3))
  expect Quantity.poisson("jobs", Fraction(mean)).moments.powers() == wholes([
    mean,
    square + mean,
    cube + 3 * square + mean,
    mean.pow(4) + 6 * cube + 7 * square + mean,
  ])
}

test "a Poisson count may have any mean that isn't negative" (top: u16, bottom: u8) {
  expect Quantity.poisson("jobs", Fraction(top, Int(bottom) + 1)).range == Range.count()
}
