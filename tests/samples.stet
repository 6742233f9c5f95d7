// The inputs and helpers that the tests share. This isn't a .tests file, so that test/large.stet
// can import it too.

import moments { Branch, Fraction, Outcome, Quantity }

// A table of two values with equal chances.
pub fn fair(name: Str, a: Fraction, b: Fraction) -> Quantity {
  Quantity.from_outcomes(name, [a, b].map(value => Outcome { value, chance: Fraction(1, 2) }))
}

pub fn coin(name: Str = "coin") -> Quantity { fair(name, Fraction(0), Fraction(1)) }

// README.md's job size, which is 10 minutes or 50.
pub fn job_size(name: Str = "job size") -> Quantity {
  Quantity.from_outcomes(name, [
    Outcome { value: Fraction(10), chance: Fraction(3, 4) },
    Outcome { value: Fraction(50), chance: Fraction(1, 4) },
  ])
}

// README.md's day, which is a Poisson count of jobs.
pub fn day() -> Quantity {
  Quantity.random_sum(Quantity.poisson("jobs", Fraction(12)), job_size())
}

// A mixture that's `a` with this chance, and otherwise `b`.
pub fn either(name: Str, a: Quantity, b: Quantity, chance: Fraction = Fraction(1, 2)) -> Quantity {
  Quantity.mixture(name, [
    Branch { quantity: a, chance },
    Branch { quantity: b, chance: Fraction(1).sub(chance) },
  ])
}

// Lists a breakdown's lines with their variances, and then the joint one.
pub fn lines(quantity: Quantity) -> Text {
  split = quantity.breakdown()
  "{split.inputs.map(line => "{line.source} {line.variance}").join(", ")}; {split.joint_variance}"
}

pub fn wholes(numbers: [Int]) -> List<Fraction> { numbers.map(number => Fraction(number)) }

pub fn power(base: Fraction, exponent: Size) -> Fraction {
  Fraction.of_integers(base.numerator.pow(exponent), base.denominator.pow(exponent))
}
