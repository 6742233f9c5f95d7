// Inputs that are given by their moments, by a table, or as a Poisson count.

import moments { Fraction, Moments, Quantity, Range }
import ./samples { from_percents, input, spike, wholes }

test "an input's moments have to fit its range" {
  expect input("size", 0, 1, Range.non_negative()) fails :moments_outside_range
}

test "whole values get whole limits" {
  jobs = input("jobs", 2, 1, Range { low: Fraction(-1, 2), high: Fraction(9, 2), is_whole: true })
  expect jobs.range == Range { low: Fraction(0), high: Fraction(4), is_whole: true }
  expect jobs.chance_at_least(Fraction(17, 4)).at_most.is_zero()
  expect Quantity.random_sum(jobs, spike("size")) succeeds

  time = Range { low: Fraction(-1, 2), high: Fraction(9, 2) }
  expect input("time", 2, 1, time).range == time
}

test "a shape takes the plain kurtosis, which is the excess plus 3" {
  // This is 20, 30 or 40, with chances of 1/8, 3/4 and 1/8, whose excess kurtosis is 1.
  shape = Moments.from_shape(Fraction(30), Fraction(5), Fraction(0), Fraction(4))
  time = Quantity.from_moments("time", shape)
  expect "{time.chance_at_least(Fraction(40))}" == "at most 12.50% (the four-moment bound)"
  expect time.moments.kurtosis() == Fraction(4)
}

test "a table may be unsorted, repeat a value, and have rows that never happen" {
  quantity = from_percents("a", [(4, 20), (0, 75), (-9, 0), (4, 5)])
  expect quantity.moments == spike("a").moments and quantity.range == spike("a").range
}

test "a table's chances have to be real ones" {
  expect from_percents("a", []) fails :wrong_total_chance(_)
  expect from_percents("a", [(1, 50), (2, each(49, 51))]) fails :wrong_total_chance(_)
  expect from_percents("a", [(1, 110), (2, -10)]) fails :negative_chance
}

test "a Poisson count has the moments of its outcomes" {
  // These are the Touchard polynomials.
  mean = each(1, 2, 7, 1000)
  (square, cube) = (mean.pow(2), mean.pow(3))
  expect Quantity.poisson("jobs", Fraction(mean)).moments.powers() == wholes([
    mean,
    square + mean,
    cube + 3 * square + mean,
    mean.pow(4) + 6 * cube + 7 * square + mean,
  ])
}

test "a Poisson count may have any mean that isn't negative" (top: u16, bottom: u8) {
  expect Quantity.poisson("jobs", Fraction(top, Int(bottom) + 1)).range == Range.count()
}
