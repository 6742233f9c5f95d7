// The numbers that claims write formulas in. They share no code with Fraction, and are never built.

// A ratio of whole numbers of any size. It needn't be in its lowest terms, so `==` doesn't compare
// values.
pub spec data Rational { top: Int, bottom: Int } where bottom > 0

pub spec fn whole(number: Int) -> Rational { Rational { top: number, bottom: 1 } }

pub spec fn Rational.plus(self, other: Rational) -> Rational {
  Rational { top: @top * other.bottom + other.top * @bottom, bottom: @bottom * other.bottom }
}

pub spec fn Rational.negated(self) -> Rational { Rational { top: -@top, bottom: @bottom } }

pub spec fn Rational.minus(self, other: Rational) -> Rational { @plus(other.negated()) }

pub spec fn Rational.times(self, other: Rational) -> Rational {
  Rational { top: @top * other.top, bottom: @bottom * other.bottom }
}

pub spec fn Rational.squared(self) -> Rational { @times(self) }

pub spec fn Rational.is_same(self, other: Rational) -> Bool {
  @top * other.bottom == other.top * @bottom
}

pub spec fn Rational.is_at_most(self, other: Rational) -> Bool {
  @top * other.bottom <= other.top * @bottom
}

pub spec fn Rational.is_whole(self) -> Bool { @top % @bottom == 0 }

pub spec fn total(terms: [Rational]) -> Rational {
  last = terms.last() else return whole(0)
  total(terms[..terms.size - 1]).plus(last)
}
