// The inputs and helpers that the tests share. This isn't a .tests file, so that test/large.stet
// can import it too.

import moments { Branch, Fraction, Moments, Outcome, Problem, Quantity, Range }

// An input that's known by just its mean and variance.
pub fn input(name: Str, mean: Int, variance: Int, range: Range = Range {}) -> Quantity {
  Quantity.from_moments(name, Moments(Fraction(mean), Fraction(variance)), range)
}

// This is 0 three times in four, and otherwise 4.
pub fn spike(name: Str) -> Quantity {
  moments = Moments(Fraction(1), Fraction(3), Fraction(6), Fraction(21))
  Quantity.from_moments(name, moments, Range {
    low: Fraction(0),
    high: Fraction(4),
    is_whole: true,
  })
}

// Each row has a value and its chance in percent.
pub fn from_percents(name: Str, rows: [(Int, Int)]) -> Quantity {
  outcomes = rows.map(((value, percent)) => Outcome {
    value: Fraction(value),
    chance: Fraction(percent, 100),
  })

  Quantity.from_outcomes(name, outcomes)
}

// A table of two values with equal chances.
pub fn fair(name: Str, a: Fraction, b: Fraction) -> Quantity {
  Quantity.from_outcomes(name, [a, b].map(value => Outcome { value, chance: Fraction(1, 2) }))
}

pub fn coin(name: Str = "coin") -> Quantity { fair(name, Fraction(0), Fraction(1)) }

// README.md's job size, which is 10 minutes or 50.
pub fn job_size(name: Str = "job size") -> Quantity {
  Quantity.from_outcomes(name, [
    Outcome { value: Fraction(10), chance: Fraction(3, 4) },
    Outcome { value: Fraction(50), chance: Fraction(1, 4) },
  ])
}

// README.md's day, which is a Poisson count of jobs.
pub fn day() -> Quantity {
  Quantity.random_sum(Quantity.poisson("jobs", Fraction(12)), job_size())
}

// A mixture that's `a` with this chance, and otherwise `b`.
pub fn either(name: Str, a: Quantity, b: Quantity, chance: Fraction = Fraction(1, 2)) -> Quantity {
  Quantity.mixture(name, [
    Branch { quantity: a, chance },
    Branch { quantity: b, chance: Fraction(1).sub(chance) },
  ])
}

// Lists a breakdown's lines with their variances, and then the joint one.
pub fn lines(quantity: Quantity) -> Text {
  split = quantity.breakdown()
  "{split.inputs.map(line => "{line.source} {line.variance}").join(", ")}; {split.joint_variance}"
}

// The sentence that a call is refused with, or none if it isn't refused.
pub fn refusal(call: fn() -> Quantity fails Problem) -> Text? {
  _ = call() catch problem { return "{problem}" }
  none
}

pub fn wholes(numbers: [Int]) -> List<Fraction> { numbers.map(number => Fraction(number)) }

pub fn power(base: Fraction, exponent: Size) -> Fraction {
  Fraction.of_integers(base.numerator.pow(exponent), base.denominator.pow(exponent))
}
