// Sums and differences.

import moments { Fraction, Moments, Quantity, Range }
import ./samples { day, input, spike, wholes }

test "means and variances add" {
  expect input("a", 10, 4).add(input("b", 5, 9)).moments == Moments(Fraction(15), Fraction(13))
  expect input("a", 10, 4).sub(input("b", 5, 9)).moments == Moments(Fraction(5), Fraction(13))
}

test "a sum has the moments and the range of its outcomes" {
  // Out of 16, the sum is 0 nine times, 4 six times and 8 once.
  sum = spike("a").add(spike("b"))
  expect sum.moments.powers() == wholes([2, 10, 56, 352])
  expect sum.range == Range { low: Fraction(0), high: Fraction(8), is_whole: true }

  difference = spike("a").sub(spike("b"))
  expect difference.moments.powers() == wholes([0, 6, 0, 96])
  expect difference.range == Range { low: Fraction(-4), high: Fraction(4), is_whole: true }
}

test "what's unknown of one term is unknown of the sum" {
  sum = spike("a").add(input("b", 1, 1, Range.non_negative()))
  expect sum.moments.third is none and sum.moments.fourth is none
  expect sum.range == Range.non_negative()
}

test "one small term with two moments changes the bound and the curve of the whole sum" {
  noisy = day().add(input("noise", 0, 1))
  expect noisy.variance() == Fraction(8401)
  expect noisy.moments.third is none and noisy.moments.fourth is none
  expect "{noisy.safe_capacity(Fraction(1, 20), Fraction(15))}"
    == "645, exceeded with a chance of at most 4.88% (Cantelli's bound)"
  expect "{noisy.approximate_percentile(Fraction(99, 100))}" == "about 453.2 (normal approximation)"
}

test "a sum of values that share a source is refused" {
  total = spike("a").add(spike("b"))
  expect spike("a").add(spike("a")) fails :shared_source("a")
  expect total.sub(spike("c").add(spike("b").neg())) fails :shared_source("b")
}

test "a constant can be used twice" {
  half = Quantity.constant(Fraction(1, 2))
  expect spike("a").add(half).add(half).moments
    == Moments(Fraction(2), Fraction(3), Fraction(6), Fraction(21))
}
