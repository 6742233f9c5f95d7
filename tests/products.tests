// Products and fixed multiples.

import moments { Fraction, Moments, Quantity, Range }
import ./samples { input, lines, spike, wholes }

test "a product has the moments and the range of its outcomes" {
  // The product is -16 one time in 16, and otherwise 0.
  product = spike("a").mul(spike("b").neg())
  expect product.moments.powers() == wholes([-1, 16, -256, 4096])
  expect product.range == Range { low: Fraction(-16), high: Fraction(0), is_whole: true }
  expect input("a", 10, 4).mul(input("b", 5, 9)).moments == Moments(Fraction(50), Fraction(1036))
}

test "scaling multiplies each power" {
  halved = spike("a").scaled(Fraction(-1, 2))
  expect halved.moments.powers() == [Fraction(-1, 2), Fraction(1), Fraction(-2), Fraction(4)]
  expect halved.range == Range { low: Fraction(-2), high: Fraction(0) }
}

test "a factor that doesn't vary scales the moments that are known, on either side" {
  rate = input("rate", -2, 0)
  load = Quantity.from_moments("load", Moments(Fraction(1), Fraction(3), Fraction(6)))
  product = if each(true, false) { rate.mul(load) } else { load.mul(rate) }
  expect product.moments == Moments(Fraction(-2), Fraction(12), Fraction(-48))
  expect product.moments.fourth is none and lines(product) == "load 12, rate 0; 0"
}

test "a product of factors that don't vary has every moment" {
  product = input("rate", -2, 0).mul(Quantity.constant(Fraction(5)))
  expect product.mean() == Fraction(-10) and product.variance() == Fraction(0)
  expect product.moments.third == Fraction(0) and product.moments.fourth == Fraction(0)
}

test "a product of values that share a source is refused" {
  expect spike("a").mul(spike("a").scaled(Fraction(2))) fails :shared_source("a")

  // Neither factor causes any variance by itself here, but the product depends on both.
  product = input("a", 0, 1).mul(input("b", 0, 1))
  expect product.add(input("b", 0, 1)) fails :shared_source("b")
}
