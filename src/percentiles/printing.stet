// Rounds an estimate for printing.

part of percentiles

// Rounding mustn't take the value past a guarantee, unless every way to round it would.
fn printed(value: F64, allows: fn(Fraction) -> Bool) -> Text {
  choices = roundings(value)
  rounded = choices.first_where(x => allows(as_printed(x))) else choices[0]
  "{rounded}"
}

// Returns the ways to round a value, with the best first. The first ones drop the decimals after
// four significant digits, which would suggest an accuracy that an estimate lacks.
fn roundings(value: F64) -> List<F64> {
  (digits, exponent) = value.decimal_digits() else panic("an estimate is finite")
  spare = min("{digits.abs()}".size - 4, -exponent)
  var choices = List<F64>()
  for dropped in reverse 1..=spare {
    for direction in [Round.half_even, :floor, :ceiling] {
      kept = digits.mul_div(1, 10.pow(dropped), direction) else panic("a quotient is no larger")
      choices.push(F64.from_decimal(kept, exponent + dropped))
    }
  }

  // Even with all its digits, a float can print as a little more or less than it is.
  choices + with_neighbors(value)
}

// Returns the decimal that a float prints as.
fn as_printed(value: F64) -> Fraction {
  (digits, exponent) = value.decimal_digits() else panic("an estimate is finite")
  Fraction.from_decimal(digits, exponent)
}
