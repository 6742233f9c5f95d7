// For a whole quantity, two thresholds that take in the same whole numbers get the same guarantee.

part of quantity

pub spec fn is_whole_at_least(x: Rational, threshold: Fraction) -> Bool {
  opaque
  x.is_whole() and threshold.value().is_at_most(x)
}

pub spec fn is_whole_at_most(x: Rational, threshold: Fraction) -> Bool {
  opaque
  x.is_whole() and x.is_at_most(threshold.value())
}

pub proof fn upper_tails_agree(quantity: Quantity, a: Fraction, b: Fraction) {
  require quantity.range.is_whole
  require every x: Rational { is_whole_at_least(x, a) == is_whole_at_least(x, b) }
  require quantity.chance_at_least(a) returns _, quantity.chance_at_least(b) returns _
  claim quantity.chance_at_least(a) == quantity.chance_at_least(b)

  ceilings_agree(a, b, a.ceil(), b.ceil())
}

pub proof fn lower_tails_agree(quantity: Quantity, a: Fraction, b: Fraction) {
  require quantity.range.is_whole
  require every x: Rational { is_whole_at_most(x, a) == is_whole_at_most(x, b) }
  require quantity.chance_at_most(a) returns _, quantity.chance_at_most(b) returns _
  claim quantity.chance_at_most(a) == quantity.chance_at_most(b)

  (minus_a, minus_b) = (a.neg(), b.neg())
  prove every x: Rational {
    is_whole_at_least(x, minus_a) == is_whole_at_least(x, minus_b)
  } by {
    prove is_whole_at_least(x, minus_a) == is_whole_at_most(x.negated(), a)
    prove is_whole_at_least(x, minus_b) == is_whole_at_most(x.negated(), b)
  }

  ceilings_agree(minus_a, minus_b, minus_a.ceil(), minus_b.ceil())
}

proof fn ceilings_agree(a: Fraction, b: Fraction, above_a: Fraction, above_b: Fraction) {
  require above_a.is_ceiling_of(a), above_b.is_ceiling_of(b)
  require every x: Rational { is_whole_at_least(x, a) == is_whole_at_least(x, b) }
  claim above_a == above_b

  prove is_whole_at_least(above_a.value(), a) and is_whole_at_least(above_a.value(), b)
  prove is_whole_at_least(above_b.value(), b) and is_whole_at_least(above_b.value(), a)

  above_a.numerator.equals_by_value(above_b.numerator)
  above_a.denominator.equals_by_value(above_b.denominator)
}
