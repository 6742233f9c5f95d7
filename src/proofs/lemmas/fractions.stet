// Fraction's arithmetic agrees with Rational's. The prover applies the lemmas that have an `about`
// by itself, to follow a calculation step by step. ratios.stet says when to use its lemmas instead.

part of fraction

// Restates a fraction's value, as after some algebra.
internal proof fn restate(a: Fraction, x: Rational, y: Rational) {
  require a.equals(x), x.is_same(y)
  claim a.equals(y)
}

internal proof fn sums_agree(a: Rational, b: Rational, x: Rational, y: Rational) {
  require a.is_same(x), b.is_same(y)
  claim a.plus(b).is_same(x.plus(y))
}

internal proof fn products_agree(a: Rational, b: Rational, x: Rational, y: Rational) {
  require a.is_same(x), b.is_same(y)
  claim a.times(b).is_same(x.times(y))
}

proof fn sum_equals(sum: Fraction, a: Fraction, b: Fraction, x: Rational, y: Rational) {
  require sum.is_sum(a, b), a.equals(x), b.equals(y)

  about sum.is_sum(a, b), a.equals(x), b.equals(y)
  claim sum.equals(x.plus(y))

  unfold a.equals(x)
  unfold b.equals(y)
  sums_agree(a.value(), b.value(), x, y)
  restate(sum, a.value().plus(b.value()), x.plus(y))
}

proof fn difference_equals(
  difference: Fraction,
  a: Fraction,
  b: Fraction,
  x: Rational,
  y: Rational,
) {
  require difference.is_difference(a, b), a.equals(x), b.equals(y)

  about difference.is_difference(a, b), a.equals(x), b.equals(y)
  claim difference.equals(x.minus(y))

  restate(difference, a.value().minus(b.value()), x.minus(y))
}

proof fn product_equals(product: Fraction, a: Fraction, b: Fraction, x: Rational, y: Rational) {
  require product.is_product(a, b), a.equals(x), b.equals(y)

  about product.is_product(a, b), a.equals(x), b.equals(y)
  claim product.equals(x.times(y))

  products_agree(a.value(), b.value(), x, y)
}

internal proof fn signs_agree(a: Fraction, x: Rational) {
  require a.equals(x)

  about a.equals(x)
  claim (a.top() == 0) == (x.top == 0) and (a.top() > 0) == (x.top > 0)
}

internal proof fn order_is_transitive(a: Fraction, b: Fraction) {
  require a.is_at_most(b)
  claim every c: Fraction {
    if b.is_at_most(c) { a.is_at_most(c) }
  }
}

proof fn own_quotient_is_one(quotient: Fraction, a: Fraction) {
  require quotient.is_quotient(a, a), a.top() != 0
  claim quotient.top() == quotient.bottom()
}

// The next two give the very same fraction, and not just its value, so any function treats it
// alike.
internal proof fn negation_undoes(a: Fraction, negation: Fraction) {
  require a.neg() returns _, negation == a.neg()
  claim if negation.neg() returns back { back == a }
}

internal proof fn negation_distributes(a: Fraction, negation: Fraction, b: Fraction) {
  require a.neg() returns _, negation == a.neg(), a.sub(b) returns _
  claim if negation.add(b).neg() returns back { back == a.sub(b) }

  if negation.add(b).neg() returns back {
    bottoms_agree(negation, b, a, b.neg())
    tops_agree(back, a.sub(b), a.value().minus(b.value()).top, a.bottom() * b.bottom())
  }
}

// Opposite sums are reduced by the same divisor, since their numerators have the same size.
proof fn bottoms_agree(a: Fraction, b: Fraction, c: Fraction, d: Fraction) {
  require a.top() == -c.top(), a.denominator == c.denominator, a.add(b) returns _
  require b.top() == -d.top(), b.denominator == d.denominator, c.add(d) returns _
  claim a.add(b).denominator == c.add(d).denominator

  if have_short_denominators(a, b) {
    sizes_agree(
      cross_sum(a, b, a.denominator, b.denominator),
      cross_sum(c, d, c.denominator, d.denominator),
    )
  } else {
    common = a.denominator.magnitude.gcd(b.denominator.magnitude).to_integer()
    (j, k) = (divide_exactly(a.denominator, common), divide_exactly(b.denominator, common))
    sizes_agree(cross_sum(a, b, j, k), cross_sum(c, d, j, k))
  }
}

proof fn sizes_agree(a: Integer, b: Integer) {
  require a.value() == -b.value()
  claim a.magnitude == b.magnitude

  a.magnitude.equals_by_value(b.magnitude)
}

proof fn tops_agree(a: Fraction, b: Fraction, top: Int, bottom: Int) {
  require a.is_ratio(top, bottom), b.is_ratio(top, bottom), bottom > 0
  require a.denominator == b.denominator
  claim a == b

  a.numerator.equals_by_value(b.numerator)
}
