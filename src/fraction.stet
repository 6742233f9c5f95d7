// Exact fractions of any size.

part proofs/lemmas/fractions

import big { Integer }
import ./rational { Rational }

// The significant bits of an F64.
const float_bits = 53

// A fraction is kept in its lowest terms, so `==` compares values.
pub type Fraction { pub readonly numerator: Integer, pub readonly denominator: Integer }
  claim @denominator.value() > 0

pub Fraction is Equal

// Write `Fraction(3)` for a whole number, and `Fraction(1, 4)` for a quarter.
pub fn Fraction.new(numerator: Int, denominator: Int = 1) -> Fraction {
  require denominator != 0
  claim result.is_ratio(numerator, denominator)
  claim if denominator == 1 { result.equals(rational.whole(numerator)) }

  Fraction.of_integers(Integer.from_int(numerator), Integer.from_int(denominator))
}

pub fn Fraction.of_integers(numerator: Integer, denominator: Integer) -> Fraction {
  require not denominator.is_zero()
  claim result.is_ratio(numerator.value(), denominator.value())

  size = numerator.magnitude.gcd(denominator.magnitude)
  common = Integer.from_sign_and_magnitude(denominator.negative, size)
  Fraction {
    numerator: divide_exactly(numerator, common),
    denominator: divide_exactly(denominator, common),
  }
}

// The library's gcd isn't proved, so this checks that it really is a divisor.
fn divide_exactly(number: Integer, divisor: Integer) -> Integer {
  claim result.value() * divisor.value() == number.value()

  if divisor.to_int() == 1 { return number }
  division = number.div_rem_floor(divisor) else panic("a denominator's divisor isn't 0")
  if not division.remainder.is_zero() { panic("a common divisor leaves no remainder") }
  division.quotient
}

// Reducing a result takes time in the square of its length, so `add` and `mul` cancel before they
// multiply (Knuth, "Seminumerical Algorithms", 4.5.1). For short fractions, that's the slower way.
fn are_short(a: Fraction, b: Fraction) -> Bool {
  a.denominator.to_int() is not none and b.denominator.to_int() is not none
}

pub fn Fraction.add(self, other: Fraction) -> Fraction {
  claim result.is_sum(self, other)
  claim if @top() >= 0 and other.top() >= 0 { result.top() >= 0 }

  if are_short(self, other) {
    return Fraction.of_integers(
      cross_sum(self, other, @denominator, other.denominator),
      @denominator.mul(other.denominator),
    )
  }

  // Only what divides both denominators can cancel.
  common = @denominator.magnitude.gcd(other.denominator.magnitude).to_integer()
  own_rest = divide_exactly(@denominator, common)
  other_rest = divide_exactly(other.denominator, common)
  sum = Fraction.of_integers(cross_sum(self, other, own_rest, other_rest), common)
  Fraction { numerator: sum.numerator, denominator: sum.denominator.mul(own_rest.mul(other_rest)) }
}

// Adds the numerators, after multiplying each by a factor of the other's denominator.
fn cross_sum(a: Fraction, b: Fraction, of_a: Integer, of_b: Integer) -> Integer {
  claim result.value() == a.top() * of_b.value() + b.top() * of_a.value()

  a.numerator.mul(of_b).add(b.numerator.mul(of_a))
}

pub fn Fraction.neg(self) -> Fraction {
  claim result.top() == -@top() and result.bottom() == @bottom()

  Fraction { numerator: @numerator.neg(), denominator: copy @denominator }
}

pub fn Fraction.sub(self, other: Fraction) -> Fraction {
  claim result.is_difference(self, other)

  @add(other.neg())
}

pub fn Fraction.mul(self, other: Fraction) -> Fraction {
  claim result.is_product(self, other)
  claim if @top() >= 0 and other.top() >= 0 { result.top() >= 0 }

  if are_short(self, other) {
    return Fraction.of_integers(
      @numerator.mul(other.numerator),
      @denominator.mul(other.denominator),
    )
  }

  // A numerator can only cancel with the other fraction's denominator.
  a = Fraction.of_integers(@numerator, other.denominator)
  b = Fraction.of_integers(other.numerator, @denominator)
  Fraction {
    numerator: a.numerator.mul(b.numerator),
    denominator: a.denominator.mul(b.denominator),
  }
}

pub fn Fraction.div(self, divisor: Fraction) -> Fraction {
  require not divisor.is_zero()
  claim result.is_quotient(self, divisor)
  claim if self == divisor { result.top() == result.bottom() } by {
    own_quotient_is_one(result, self)
  }

  @mul(Fraction {
    numerator: divisor.denominator.mul_int(divisor.numerator.sign()),
    denominator: divisor.numerator.abs(),
  })
}

pub fn Fraction.times(self, factor: Int) -> Fraction { @mul(Fraction(factor)) }

pub fn Fraction.squared(self) -> Fraction {
  claim result.is_product(self, self)
  claim result.top() >= 0

  Fraction { numerator: @numerator.mul(@numerator), denominator: @denominator.mul(@denominator) }
}

// Returns the largest whole number that isn't above this one.
pub fn Fraction.floor(self) -> Fraction {
  claim result.is_floor_of(self)

  division = @numerator.div_rem_floor(@denominator) else panic("a denominator isn't 0")
  Fraction { numerator: division.quotient, denominator: Integer.from_int(1) }
}

pub fn Fraction.ceil(self) -> Fraction {
  claim result.is_ceiling_of(self)

  @neg().floor().neg()
}

// Returns the whole part of the square root.
internal fn Fraction.floor_sqrt(self) -> Fraction {
  require not @is_negative()

  root = @floor().numerator.magnitude.sqrt()
  Fraction { numerator: root.to_integer(), denominator: Integer.from_int(1) }
}

pub fn Fraction.is_zero(self) -> Bool {
  claim result == (@top() == 0)

  @numerator.is_zero()
}

pub fn Fraction.is_negative(self) -> Bool {
  claim result == (@top() < 0)

  @numerator.negative and not @is_zero()
}

pub fn Fraction.is_positive(self) -> Bool {
  claim result == (@top() > 0)

  not @is_negative() and not @is_zero()
}

pub fn Fraction.is_whole(self) -> Bool { @denominator.to_int() == 1 }

pub fn Fraction.is_below(self, other: Fraction) -> Bool {
  claim result == not other.is_at_most(self)

  @numerator.mul(other.denominator).compare(other.numerator.mul(@denominator)) < 0
}

pub fn Fraction.min(self, other: Fraction) -> Fraction {
  if other.is_below(self) { other } else { self }
}

pub fn Fraction.max(self, other: Fraction) -> Fraction {
  if @is_below(other) { other } else { self }
}

pub Fraction is Shown, FromText {
  // Writes "3" or "-1/4".
  fn text(self) -> Text {
    if @is_whole() { "{@numerator}" } else { "{@numerator}/{@denominator}" }
  }

  fn read(text: Str) -> Fraction? { Fraction.parse(text) }

  // A long product's moments can have more digits than text from outside may.
  fn read_saved(text: Str) -> Fraction? { Fraction.parse(text, text.size) }
}

// Reads "3", "-1/4" or "0.35", exactly. Returns none for anything else, or for a number with more
// digits than `max_digits`, since those take a long time to read.
pub fn Fraction.parse(text: Str, max_digits: Size = big.max_decimal_digits) -> Fraction? {
  if text.cut('/') is (top, some(bottom)) {
    denominator = (try big.Nat.parse_decimal(bottom, max_digits)).to_integer()
    if denominator.is_zero() { return none }
    return Fraction.of_integers(try Integer.parse_decimal(top, max_digits), denominator)
  }

  (whole, after_point) = text.cut('.')
  places = after_point else ""
  if not places.bytes.all(byte => byte.is_digit()) { return none }
  digits = try Integer.parse_decimal("{whole}{places}", max_digits)
  Fraction.of_integers(digits, power_of_ten(places.size))
}

// Writes the fraction as a decimal, with this many digits after the point.
pub fn Fraction.to_fixed(self, places: Size, rounding: Round = :half_even) -> Text {
  scaled = @numerator.mul(power_of_ten(places))
  rounded = scaled.div_rounded(@denominator, rounding) else panic("a denominator isn't 0")
  sign = if rounded.negative { "-" } else { "" }
  digits = rounded.magnitude.decimal().pad_start(places + 1, '0')
  point = digits.size - places
  if places == 0 { "{sign}{digits}" } else { "{sign}{digits[..point]}.{digits[point..]}" }
}

// Writes the fraction with no rounding: as "143.6" if its decimal ends, and otherwise as "431/3".
internal fn Fraction.to_exact_text(self) -> Text {
  // A decimal that ends has a place for each 2 or each 5 in the denominator, so this is enough.
  places = @denominator.magnitude.bit_length()
  if not @mul(Fraction.from_decimal(1, places)).is_whole() { return @text() }

  digits = @to_fixed(places)
  last = digits.bytes.find_last_where(byte => byte != '0') else panic("a decimal has a point")
  digits[..last + 1].trim_suffix(".")
}

// Returns `digits` times ten to the `exponent`.
internal fn Fraction.from_decimal(digits: Int, exponent: Int) -> Fraction {
  Fraction.of_integers(
    power_of_ten(max(exponent, 0)).mul_int(digits),
    power_of_ten(max(-exponent, 0)),
  )
}

fn power_of_ten(exponent: Size) -> Integer { Integer.from_int(10).pow(exponent) }

// Returns the nearest F64, or none if that would be infinite.
pub fn Fraction.to_float(self) -> F64? { @numerator.divide_to_float(@denominator) }

// Returns the square root, or none if it's too large for an F64. The fraction itself needn't fit.
internal fn Fraction.float_sqrt(self) -> F64? {
  require not @is_negative()

  // The root of n/d is that of n * d, over d. The shifts give it more bits than a float keeps.
  root = @numerator.mul(@denominator).magnitude.shl(4 * float_bits).sqrt()
  root.to_integer().divide_to_float(@denominator.shl(2 * float_bits))
}

// Returns the exact value of a float, or none for an infinity or NaN. The float 0.1 isn't quite a
// tenth, so use `parse` for a number that a person wrote.
pub fn Fraction.from_float(number: F64) -> Fraction? {
  (mantissa, exponent) = number.frexp()
  digits = try Integer.from_float(mantissa.ldexp(float_bits))
  shift = exponent - float_bits
  Fraction.of_integers(digits.shl(max(shift, 0)), Integer.from_int(1).shl(max(-shift, 0)))
}

// The claims are written in terms of these definitions, which use whole numbers of any size.

pub spec fn Fraction.top(self) -> Int { @numerator.value() }

pub spec fn Fraction.bottom(self) -> Int { @denominator.value() }

pub spec fn Fraction.is_ratio(self, top: Int, bottom: Int) -> Bool {
  @top() * bottom == top * @bottom()
}

pub spec fn Fraction.value(self) -> Rational {
  claim @equals(result)

  Rational { top: @top(), bottom: @bottom() }
}

pub spec fn Fraction.equals(self, number: Rational) -> Bool {
  opaque
  @is_ratio(number.top, number.bottom)
}

pub spec fn Fraction.is_sum(self, a: Fraction, b: Fraction) -> Bool {
  @is_ratio(a.top() * b.bottom() + b.top() * a.bottom(), a.bottom() * b.bottom())
}

pub spec fn Fraction.is_difference(self, a: Fraction, b: Fraction) -> Bool {
  @is_ratio(a.top() * b.bottom() - b.top() * a.bottom(), a.bottom() * b.bottom())
}

pub spec fn Fraction.is_product(self, a: Fraction, b: Fraction) -> Bool {
  @is_ratio(a.top() * b.top(), a.bottom() * b.bottom())
}

pub spec fn Fraction.is_quotient(self, a: Fraction, b: Fraction) -> Bool {
  @is_ratio(a.top() * b.bottom(), a.bottom() * b.top())
}

pub spec fn Fraction.is_floor_of(self, a: Fraction) -> Bool {
  @bottom() == 1 and @top() * a.bottom() <= a.top() < (@top() + 1) * a.bottom()
}

pub spec fn Fraction.is_ceiling_of(self, a: Fraction) -> Bool {
  @bottom() == 1 and (@top() - 1) * a.bottom() < a.top() <= @top() * a.bottom()
}

pub spec fn Fraction.is_at_most(self, other: Fraction) -> Bool {
  @top() * other.bottom() <= other.top() * @bottom()
}
