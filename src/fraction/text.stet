// Reading and writing fractions as ratios and decimals.

part of fraction

pub Fraction is Shown, FromText {
  // Writes "3" or "-1/4".
  fn text(self) -> Text {
    if @is_whole() { "{@numerator}" } else { "{@numerator}/{@denominator}" }
  }

  fn read(text: Str) -> Fraction? { Fraction.parse(text) }

  // A long product's moments can have more digits than text from outside may.
  fn read_saved(text: Str) -> Fraction? { Fraction.parse(text, text.size) }
}

// Reads "3", "-1/4" or "0.35", exactly. Returns none for anything else, or for a number with more
// digits than `max_digits`, since those take a long time to read.
pub fn Fraction.parse(text: Str, max_digits: Size = big.max_decimal_digits) -> Fraction? {
  if text.cut('/') is (top, some(bottom)) {
    denominator = (try big.Nat.parse_decimal(bottom, max_digits)).to_integer()
    if denominator.is_zero() { return none }
    return Fraction.of_integers(try Integer.parse_decimal(top, max_digits), denominator)
  }

  (whole, after_point) = text.cut('.')
  places = after_point else ""
  if not places.bytes.all(byte => byte.is_digit()) { return none }
  digits = try Integer.parse_decimal("{whole}{places}", max_digits)
  Fraction.of_integers(digits, power_of_ten(places.size))
}

// Writes the fraction as a decimal, with this many digits after the point.
pub fn Fraction.to_fixed(self, places: Size, rounding: Round = :half_even) -> Text {
  scaled = @numerator.mul(power_of_ten(places))
  rounded = scaled.div_rounded(@denominator, rounding) else panic("a denominator isn't 0")
  sign = if rounded.negative { "-" } else { "" }
  digits = rounded.magnitude.decimal().pad_start(places + 1, '0')
  point = digits.size - places
  if places == 0 { "{sign}{digits}" } else { "{sign}{digits[..point]}.{digits[point..]}" }
}

// Writes the fraction with no rounding: as "143.6" if its decimal ends, and otherwise as "431/3".
internal fn Fraction.to_exact_text(self) -> Text {
  // A decimal that ends has a place for each 2 or each 5 in the denominator, so this is enough.
  places = @denominator.magnitude.bit_length()
  if not @mul(Fraction.from_decimal(1, places)).is_whole() { return @text() }

  digits = @to_fixed(places)
  last = digits.bytes.find_last_where(byte => byte != '0') else panic("a decimal has a point")
  digits[..last + 1].trim_suffix(".")
}

// Returns `digits` times ten to the `exponent`.
internal fn Fraction.from_decimal(digits: Int, exponent: Int) -> Fraction {
  Fraction.of_integers(
    power_of_ten(max(exponent, 0)).mul_int(digits),
    power_of_ten(max(-exponent, 0)),
  )
}

fn power_of_ten(exponent: Size) -> Integer { Integer.from_int(10).pow(exponent) }
