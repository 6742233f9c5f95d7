// For a whole quantity, two thresholds that take in the same whole numbers get the same guarantee.

part of quantity

pub proof fn upper_tails_agree(quantity: Quantity, a: Fraction, b: Fraction) {
  require quantity.range.is_whole
  require every n: Int {
    a.value().is_at_most(whole(n)) == b.value().is_at_most(whole(n))
  }

  claim quantity.chance_at_least(a) == quantity.chance_at_least(b)
}

pub proof fn lower_tails_agree(quantity: Quantity, a: Fraction, b: Fraction) {
  require quantity.range.is_whole
  require every n: Int {
    whole(n).is_at_most(a.value()) == whole(n).is_at_most(b.value())
  }

  claim quantity.chance_at_most(a) == quantity.chance_at_most(b)
}
