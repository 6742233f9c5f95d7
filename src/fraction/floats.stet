// Going between fractions and floats.

part of fraction

// The significant bits of an F64.
const float_bits = 53

// Returns the nearest F64, or none if that would be infinite.
pub fn Fraction.to_float(self) -> F64? { @numerator.divide_to_float(@denominator) }

// Returns the square root, or none if it's too large for an F64. The fraction itself needn't fit.
internal fn Fraction.float_sqrt(self) -> F64? {
  require not @is_negative()

  // The root of n/d is that of n * d, over d. The shifts give it more bits than a float keeps.
  root = @numerator.mul(@denominator).magnitude.shl(4 * float_bits).sqrt()
  root.to_integer().divide_to_float(@denominator.shl(2 * float_bits))
}

// Returns the exact value of a float, or none for an infinity or NaN. The float 0.1 isn't quite a
// tenth, so use `parse` for a number that a person wrote.
pub fn Fraction.from_float(number: F64) -> Fraction? {
  (mantissa, exponent) = number.frexp()
  digits = try Integer.from_float(mantissa.ldexp(float_bits))
  shift = exponent - float_bits
  Fraction.of_integers(digits.shl(max(shift, 0)), Integer.from_int(1).shl(max(-shift, 0)))
}
