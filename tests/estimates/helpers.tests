// What the tests of estimates share.

import moments { Estimate, Fraction, Moments, Quantity, Range }

// An input with a standard deviation of 10.
pub fn shaped(
  skewness: Fraction?,
  kurtosis: Fraction?,
  mean: Int = 10,
  range: Range = Range {},
) -> Quantity {
  shape = Moments.from_shape(Fraction(mean), Fraction(10), skewness, kurtosis)
  Quantity.from_moments("x", shape, range)
}

pub fn percentile(quantity: Quantity, percent: Int) -> Estimate {
  quantity.approximate_percentile(Fraction(percent, 100))
}

pub fn exact(value: F64) -> Fraction {
  Fraction.from_float(value) else panic("an estimate is finite")
}

// The exact number in an estimate's text, which may have an exponent.
pub fn number_in(estimate: Estimate) -> Fraction {
  text = "{estimate}"
  (digits, exponent) = (text.words().get(1) else panic("a number follows \"about\"")).cut('e')
  power = exponent?.to_int() else 0
  scale = Fraction.parse("1{"0".repeat(power.abs())}") else panic("it's all digits")
  number = Fraction.parse(digits) else panic("it's a decimal")
  if power < 0 { number.div(scale) } else { number.mul(scale) }
}

// Whether the guarantees show that the point isn't the percentile. The package has a check like
// this one, which has to stay apart from it.
pub fn rules_out(quantity: Quantity, point: Fraction, chance: Fraction) -> Bool {
  is_too_low(quantity, point, chance) or is_too_high(quantity, point, chance)
}

pub fn is_too_low(quantity: Quantity, point: Fraction, chance: Fraction) -> Bool {
  quantity.chance_at_most(point).at_most.is_below(chance)
}

pub fn is_too_high(quantity: Quantity, point: Fraction, chance: Fraction) -> Bool {
  quantity.chance_at_least(point).at_most.is_below(Fraction(1).sub(chance))
}
