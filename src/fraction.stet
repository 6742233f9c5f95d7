// Exact fractions of any size, and their arithmetic.

part fraction/text, fraction/floats, proofs/lemmas/fractions

import big { Integer }
import ./rational { Rational }

// A fraction is kept in its lowest terms, so `==` compares values.
pub type Fraction { pub readonly numerator: Integer, pub readonly denominator: Integer }
  claim @denominator.value() > 0

pub Fraction is Equal

// Write `Fraction(3)` for a whole number, and `Fraction(1, 4)` for a quarter.
pub fn Fraction.new(numerator: Int, denominator: Int = 1) -> Fraction {
  require denominator != 0
  claim result.is_ratio(numerator, denominator)
  claim if denominator == 1 { result.equals(rational.whole(numerator)) }

  Fraction.of_integers(Integer.from_int(numerator), Integer.from_int(denominator))
}

pub fn Fraction.of_integers(numerator: Integer, denominator: Integer) -> Fraction {
  require not denominator.is_zero()
  claim result.is_ratio(numerator.value(), denominator.value())

  size = numerator.magnitude.gcd(denominator.magnitude)
  common = Integer.from_sign_and_magnitude(denominator.negative, size)
  Fraction {
    numerator: divide_exactly(numerator, common),
    denominator: divide_exactly(denominator, common),
  }
}

// The library's gcd isn't proved, so this checks that it really is a divisor.
fn divide_exactly(number: Integer, divisor: Integer) -> Integer {
  claim result.value() * divisor.value() == number.value()

  if divisor.to_int() == 1 { return number }
  division = number.div_rem_floor(divisor) else panic("a denominator's divisor isn't 0")
  if not division.remainder.is_zero() { panic("a common divisor leaves no remainder") }
  division.quotient
}

// Whether both denominators fit in an Int. If so, `add` and `mul` multiply first and reduce once,
// which takes the fewest steps. If not, they cancel before they multiply (Knuth, "Seminumerical
// Algorithms", 4.5.1), since the common divisor of two long numbers takes time in the square of
// their length. Numerators don't count, because one division by a short denominator leaves only
// short numbers, however long the numerator was.
fn have_short_denominators(a: Fraction, b: Fraction) -> Bool {
  a.denominator.to_int() is not none and b.denominator.to_int() is not none
}

pub fn Fraction.add(self, other: Fraction) -> Fraction {
  claim result.is_sum(self, other)
  claim if @top() >= 0 and other.top() >= 0 { result.top() >= 0 }

  if have_short_denominators(self, other) {
    return Fraction.of_integers(
      cross_sum(self, other, @denominator, other.denominator),
      @denominator.mul(other.denominator),
    )
  }

  // Only what divides both denominators can cancel.
  common = @denominator.magnitude.gcd(other.denominator.magnitude).to_integer()
  own_rest = divide_exactly(@denominator, common)
  other_rest = divide_exactly(other.denominator, common)
  sum = Fraction.of_integers(cross_sum(self, other, own_rest, other_rest), common)
  Fraction { numerator: sum.numerator, denominator: sum.denominator.mul(own_rest.mul(other_rest)) }
}

// Adds the numerators, after multiplying each by a factor of the other's denominator.
fn cross_sum(a: Fraction, b: Fraction, of_a: Integer, of_b: Integer) -> Integer {
  claim result.value() == a.top() * of_b.value() + b.top() * of_a.value()

  a.numerator.mul(of_b).add(b.numerator.mul(of_a))
}

pub fn Fraction.neg(self) -> Fraction {
  claim result.top() == -@top() and result.bottom() == @bottom()

  Fraction { numerator: @numerator.neg(), denominator: copy @denominator }
}

pub fn Fraction.sub(self, other: Fraction) -> Fraction {
  claim result.is_difference(self, other)

  @add(other.neg())
}

pub fn Fraction.mul(self, other: Fraction) -> Fraction {
  claim result.is_product(self, other)
  claim if @top() >= 0 and other.top() >= 0 { result.top() >= 0 }

  if have_short_denominators(self, other) {
    return Fraction.of_integers(
      @numerator.mul(other.numerator),
      @denominator.mul(other.denominator),
    )
  }

  // A numerator can only cancel with the other fraction's denominator.
  a = Fraction.of_integers(@numerator, other.denominator)
  b = Fraction.of_integers(other.numerator, @denominator)
  Fraction {
    numerator: a.numerator.mul(b.numerator),
    denominator: a.denominator.mul(b.denominator),
  }
}

pub fn Fraction.div(self, divisor: Fraction) -> Fraction {
  require not divisor.is_zero()
  claim result.is_quotient(self, divisor)
  claim if self == divisor { result.top() == result.bottom() } by {
    own_quotient_is_one(result, self)
  }

  @mul(Fraction {
    numerator: divisor.denominator.mul_int(divisor.numerator.sign()),
    denominator: divisor.numerator.abs(),
  })
}

pub fn Fraction.times(self, factor: Int) -> Fraction { @mul(Fraction(factor)) }

pub fn Fraction.squared(self) -> Fraction {
  claim result.is_product(self, self)
  claim result.top() >= 0

  Fraction { numerator: @numerator.mul(@numerator), denominator: @denominator.mul(@denominator) }
}

// Returns the largest whole number that isn't above this one.
pub fn Fraction.floor(self) -> Fraction {
  claim result.is_floor_of(self)

  division = @numerator.div_rem_floor(@denominator) else panic("a denominator isn't 0")
  Fraction { numerator: division.quotient, denominator: Integer.from_int(1) }
}

pub fn Fraction.ceil(self) -> Fraction {
  claim result.is_ceiling_of(self)

  @neg().floor().neg()
}

// Returns the whole part of the square root.
internal fn Fraction.floor_sqrt(self) -> Fraction {
  require not @is_negative()

  root = @floor().numerator.magnitude.sqrt()
  Fraction { numerator: root.to_integer(), denominator: Integer.from_int(1) }
}

pub fn Fraction.is_zero(self) -> Bool {
  claim result == (@top() == 0)

  @numerator.is_zero()
}

pub fn Fraction.is_negative(self) -> Bool {
  claim result == (@top() < 0)

  @numerator.negative and not @is_zero()
}

pub fn Fraction.is_positive(self) -> Bool {
  claim result == (@top() > 0)

  not @is_negative() and not @is_zero()
}

pub fn Fraction.is_whole(self) -> Bool { @denominator.to_int() == 1 }

pub fn Fraction.is_below(self, other: Fraction) -> Bool {
  claim result == not other.is_at_most(self)

  @numerator.mul(other.denominator).compare(other.numerator.mul(@denominator)) < 0
}

pub fn Fraction.min(self, other: Fraction) -> Fraction {
  if other.is_below(self) { other } else { self }
}

pub fn Fraction.max(self, other: Fraction) -> Fraction {
  if @is_below(other) { other } else { self }
}

// The claims are written in terms of these definitions, which use whole numbers of any size.

pub spec fn Fraction.top(self) -> Int { @numerator.value() }

pub spec fn Fraction.bottom(self) -> Int { @denominator.value() }

pub spec fn Fraction.is_ratio(self, top: Int, bottom: Int) -> Bool {
  @top() * bottom == top * @bottom()
}

pub spec fn Fraction.value(self) -> Rational {
  claim @equals(result)

  Rational { top: @top(), bottom: @bottom() }
}

pub spec fn Fraction.equals(self, number: Rational) -> Bool {
  opaque
  @is_ratio(number.top, number.bottom)
}

pub spec fn Fraction.is_sum(self, a: Fraction, b: Fraction) -> Bool {
  @is_ratio(a.top() * b.bottom() + b.top() * a.bottom(), a.bottom() * b.bottom())
}

pub spec fn Fraction.is_difference(self, a: Fraction, b: Fraction) -> Bool {
  @is_ratio(a.top() * b.bottom() - b.top() * a.bottom(), a.bottom() * b.bottom())
}

pub spec fn Fraction.is_product(self, a: Fraction, b: Fraction) -> Bool {
  @is_ratio(a.top() * b.top(), a.bottom() * b.bottom())
}

pub spec fn Fraction.is_quotient(self, a: Fraction, b: Fraction) -> Bool {
  @is_ratio(a.top() * b.bottom(), a.bottom() * b.top())
}

pub spec fn Fraction.is_floor_of(self, a: Fraction) -> Bool {
  @bottom() == 1 and @top() * a.bottom() <= a.top() < (@top() + 1) * a.bottom()
}

pub spec fn Fraction.is_ceiling_of(self, a: Fraction) -> Bool {
  @bottom() == 1 and (@top() - 1) * a.bottom() < a.top() <= @top() * a.bottom()
}

pub spec fn Fraction.is_at_most(self, other: Fraction) -> Bool {
  @top() * other.bottom() <= other.top() * @bottom()
}
