// Sums of a random number of terms.

import moments { Branch, Fraction, Moments, Outcome, Quantity, Range }
import ./model { Rows, Weight, build }
import ./samples { fair, from_percents, input, job_size, lines, refusal, spike, wholes }

test "a fixed number of terms is a plain sum" {
  sum = spike("a").add(spike("b")).add(spike("c"))
  repeated = Quantity.random_sum(Quantity.constant(Fraction(3)), spike("a"))
  expect repeated.moments == sum.moments and repeated.range == sum.range
}

test "a random sum's variance comes from both its count and its terms" {
  total = Quantity.random_sum(input("jobs", 20, 30, Range.count()), input("size", 5, 4))
  expect total.moments == Moments(Fraction(100), Fraction(20 * 4 + 30 * 25))
}

test "a random share of Poisson arrivals is Poisson" {
  kept = Quantity.random_sum(
    Quantity.poisson("jobs", Fraction(8)),
    from_percents("kept", [(0, 75), (1, 25)]),
  )
  expect kept.moments.powers() == wholes([2, 6, 22, 94]) and kept.range == Range.count()
}

test "no terms add up to 0" {
  total = Quantity.random_sum(Quantity.poisson("jobs", Fraction(0)), input("size", 5, 4))
  expect total.moments.powers() == wholes([0, 0, 0, 0])
  expect Quantity.poisson("jobs", Fraction(-1)) fails :negative_variance
}

test "a term may be a random sum itself" {
  visit = Quantity.random_sum(Quantity.poisson("jobs", Fraction(2)), job_size())
  total = Quantity.random_sum(Quantity.poisson("customers", Fraction(3)), visit)
  expect total.moments
    == Moments(Fraction(120), Fraction(9000), Fraction(888_000), Fraction(348_780_000))
  expect lines(total) == "customers 4800, jobs 2400, job size 1800; 0"
  expect "{total.safe_capacity(Fraction(1, 20), Fraction(15))}"
    == "405, exceeded with a chance of at most 4.74% (the four-moment bound)"
}

test "a factor is drawn for each term if it's inside the sum, and once if it's outside" {
  jobs = Quantity.poisson("jobs", Fraction(100))
  pace = fair("pace", Fraction(1, 2), Fraction(3, 2))

  inside = Quantity.random_sum(jobs, job_size().mul(pace))
  expect inside.mean() == Fraction(2000) and inside.variance() == Fraction(87_500)
  expect lines(inside) == "jobs 40000, job size 30000, pace 10000; 7500"
  expect inside.safe_capacity(Fraction(1, 20), Fraction(15)).value == Fraction(2760)

  outside = Quantity.random_sum(jobs, job_size()).mul(pace)
  expect outside.mean() == Fraction(2000) and outside.variance() == Fraction(1_087_500)
  expect lines(outside) == "pace 1000000, jobs 40000, job size 30000; 17500"
  expect outside.safe_capacity(Fraction(1, 20), Fraction(15)).value == Fraction(3960)
}

test "a random sum doesn't guess a moment of its count or of its term" {
  two = input("two", 1, 3, Range.count())
  three =
    Quantity.from_moments("three", Moments(Fraction(1), Fraction(3), Fraction(6)), Range.count())
  (vague, powers) = if each(true, false) {
    (two, wholes([1, 7]))
  } else {
    (three, wholes([1, 7, 58]))
  }

  expect Quantity.random_sum(vague, spike("size")).moments.powers() == powers
  expect Quantity.random_sum(spike("jobs"), vague).moments.powers() == powers
}

// The model's counts stop at 3, where a count's fourth moment follows from its first three.
test "a random sum of many terms is a mixture of plain sums" (rows: Rows, weights: [Weight; 8]) {
  term = build(rows, []).quantity
  total_weight = weights.sum(weight => Int(weight))
  var counts = List<Outcome>(), sums = List<Branch>(), sum = Quantity.constant(Fraction(0))
  for terms, weight in weights {
    chance = Fraction(weight, total_weight)
    counts.push(Outcome { value: Fraction(terms), chance })
    sums.push(Branch { quantity: sum, chance })
    sum = sum.add(Quantity.from_moments("term {terms}", term.moments, term.range))
  }

  total = Quantity.random_sum(Quantity.from_outcomes("count", counts), term)
  listed = Quantity.mixture("count", sums)
  expect total.moments == listed.moments and total.range == listed.range
}

test "a count has to be whole, not negative, and independent of the terms" {
  size = spike("size")
  expect Quantity.random_sum(input("jobs", 20, 30, Range.non_negative()), size) fails :not_a_count
  expect Quantity.random_sum(from_percents("jobs", [(-1, 1), (9, 99)]), size) fails :not_a_count
  expect Quantity.random_sum(Quantity.constant(Fraction(3, 2)), size) fails :not_a_count
  expect Quantity.random_sum(size, size) fails :shared_source("size")
  expect Quantity.random_sum(spike("jobs"), size).add(size) fails :shared_source("size")
}

test "a random sum is refused for a shared source before a bad count" {
  (x, y) = (input("x", 1, 1), input("y", 1, 1))
  expect refusal(() => Quantity.random_sum(x, y))
    == "a number of terms has to be known to be whole, and not negative"
  expect Quantity.random_sum(x, x) fails :shared_source("x")
}
