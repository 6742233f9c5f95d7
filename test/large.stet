// Runs large models through the package, and checks their exact answers.

import moments { Fraction, Moments, Outcome, Quantity }

const size = 100_000

data WrongAnswer { model: Text }

data TooSlow { model: Text, took: Duration, limit: Duration }

fn check(model: Str, is_right: fn() -> Bool fails moments.Problem) {
  start = Clock.monotonic()
  if not is_right() { fail WrongAnswer { model } }
  Console.print("{model}: {Clock.monotonic() - start}")
}

fn coin(name: Str, tails: Fraction, heads: Fraction) -> Quantity {
  Quantity.from_outcomes(name, [tails, heads].map(value => Outcome {
    value,
    chance: Fraction(1, 2),
  }))
}

fn long_sum() -> Bool {
  var total = Quantity.constant(Fraction(0))
  for i in 0..size {
    total = total.add(coin("coin {i}", Fraction(0), Fraction(1)))
  }

  total.variance() == Fraction(size, 4) and total.breakdown().inputs.size == size
}

// Time that grew with the square of the size would be a hundred times the usual here.
fn total_on_the_right() {
  var left = Quantity.constant(Fraction(0)), right = Quantity.constant(Fraction(0))
  start = Clock.monotonic()
  for i in 0..20_000 { left = left.add(coin("coin {i}", Fraction(0), Fraction(1))) }
  middle = Clock.monotonic()
  for i in 0..20_000 {
    right = coin("coin {i}", Fraction(0), Fraction(1)).add(right)
  }

  (took, limit) = (Clock.monotonic() - middle, (middle - start) * 10)
  if took > limit { fail TooSlow { model: "a total on the right", took, limit } }
  if left.moments != right.moments { fail WrongAnswer { model: "a total on the right" } }
}

fn long_table() -> Bool {
  rows = List.filled_by(size, i => Outcome { value: Fraction(i), chance: Fraction(1, size) })
  Quantity.from_outcomes("die", rows).variance() == Fraction(size * size - 1, 12)
}

// Thirty years of monthly growth, whose exact moments have thousands of digits.
fn long_product() -> Bool {
  var total = Quantity.constant(Fraction(1)), square = Fraction(1)
  for i in 0..360 {
    total = total.mul(coin("month {i}", Fraction(99, 100), Fraction(101, 100)))
    square = square.mul(Fraction(10_001, 10_000))
  }

  total.variance() == square.sub(Fraction(1))
    and total.breakdown().inputs.size == 360
    and 0.95 < total.approximate_percentile(Fraction(1, 2)).value < 1.0
}

// Each term has a new denominator, so the sum's keeps growing.
fn unlike_fractions() -> Bool {
  var total = Quantity.constant(Fraction(0))
  for i in 1..=2000 {
    total = total.add(coin("coin {i}", Fraction(-1, i), Fraction(1, i)))
  }

  total.variance().to_fixed(4) == "1.6444" and total.breakdown().inputs[0].source == "coin 1"
}

fn main() {
  check("a long sum", long_sum)
  total_on_the_right()
  check("a long table", long_table)
  check("a long product", long_product)
  check("unlike fractions", unlike_fractions)
}
