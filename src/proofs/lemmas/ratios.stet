// There are two ways to state a fraction's value, and each has its own lemmas.
//
// Use `a.equals(x)` to say that the code follows a formula, as the claims on means and variances
// do. The prover applies the lemmas of fractions.stet by itself, so a calculation needs no steps if
// it has the formula's shape.
//
// Use `is_over(a, top, bottom)` to follow a calculation over a bottom that you choose, as the
// proofs about tables and multiples do. Its lemmas, which are below, apply only where they're
// cited. With `equals`, the prover would also multiply out the bottoms at every step, and in a
// calculation as long as a bound's, that takes it past its limit.
//
// So each needs a lemma to restate a value and one for its sign. `restate` and `signs_agree` are
// for `equals`, and `ratio_restate` and `ratio_sign` are for `is_over`.

import ../../fraction { Fraction }

pub spec fn is_over(a: Fraction, top: Int, bottom: Int) -> Bool {
  opaque
  bottom > 0 and a.is_ratio(top, bottom)
}

pub proof fn ratio_restate(a: Fraction, top: Int, bottom: Int, new_top: Int, new_bottom: Int) {
  require is_over(a, top, bottom), new_bottom > 0, top * new_bottom == new_top * bottom
  claim is_over(a, new_top, new_bottom)
}

pub proof fn ratio_sign(a: Fraction, top: Int, bottom: Int) {
  require is_over(a, top, bottom)
  claim (a.top() > 0) == (top > 0) and (a.top() == 0) == (top == 0) and bottom > 0
}

pub proof fn ratio_negation(negation: Fraction, a: Fraction, top: Int, bottom: Int) {
  require negation.top() == -a.top(), negation.bottom() == a.bottom(), is_over(a, top, bottom)
  claim is_over(negation, -top, bottom)
}

proof fn through(r: Int, rb: Int, middle: Int, middle_bottom: Int, top: Int, bottom: Int) {
  require middle_bottom > 0,
    r * middle_bottom == middle * rb,
    middle * bottom == top * middle_bottom
  claim r * bottom == top * rb
}

pub proof fn ratio_sum(
  sum: Fraction,
  a: Fraction,
  b: Fraction,
  a_top: Int,
  b_top: Int,
  bottom: Int,
) {
  require sum.is_sum(a, b), is_over(a, a_top, bottom), is_over(b, b_top, bottom)
  claim is_over(sum, a_top + b_top, bottom)

  through(
    sum.top(),
    sum.bottom(),
    a.top() * b.bottom() + b.top() * a.bottom(),
    a.bottom() * b.bottom(),
    a_top + b_top,
    bottom,
  )
}

pub proof fn ratio_difference(
  difference: Fraction,
  a: Fraction,
  b: Fraction,
  a_top: Int,
  b_top: Int,
  bottom: Int,
) {
  require difference.is_difference(a, b), is_over(a, a_top, bottom), is_over(b, b_top, bottom)
  claim is_over(difference, a_top - b_top, bottom)

  through(
    difference.top(),
    difference.bottom(),
    a.top() * b.bottom() - b.top() * a.bottom(),
    a.bottom() * b.bottom(),
    a_top - b_top,
    bottom,
  )
}

pub proof fn ratio_product(
  product: Fraction,
  a: Fraction,
  a_top: Int,
  a_bottom: Int,
  b: Fraction,
  b_top: Int,
  b_bottom: Int,
) {
  require product.is_product(a, b), is_over(a, a_top, a_bottom), is_over(b, b_top, b_bottom)
  claim is_over(product, a_top * b_top, a_bottom * b_bottom)
}

pub proof fn ratio_quotient(
  quotient: Fraction,
  a: Fraction,
  a_top: Int,
  a_bottom: Int,
  b: Fraction,
  b_top: Int,
  b_bottom: Int,
) {
  require quotient.is_quotient(a, b),
    is_over(a, a_top, a_bottom),
    is_over(b, b_top, b_bottom),
    b_top > 0
  claim is_over(quotient, a_top * b_bottom, a_bottom * b_top)
}

// The fraction is on the same side of part / whole as its ratio is.
pub proof fn ratio_compare(a: Fraction, top: Int, bottom: Int, part: Int, whole: Int) {
  require is_over(a, top, bottom)
  claim (part * a.bottom() <= a.top() * whole) == (part * bottom <= top * whole)
  claim (a.top() * whole <= part * a.bottom()) == (top * whole <= part * bottom)
}

pub proof fn ratio_order(a: Fraction, b: Fraction, a_top: Int, b_top: Int, bottom: Int) {
  require is_over(a, a_top, bottom), is_over(b, b_top, bottom)
  claim b.is_at_most(a) == (b_top <= a_top)
}

pub proof fn ratio_is_unique(a: Fraction, top: Int, other_top: Int, bottom: Int) {
  require is_over(a, top, bottom), is_over(a, other_top, bottom)
  claim top == other_top
}

pub proof fn ratio_rounded(a: Fraction, top: Int, bottom: Int, rounded: Fraction) {
  spec at = rounded.top() * bottom

  require is_over(a, top, bottom)

  claim if rounded.is_floor_of(a) { at <= top < at + bottom }
  claim if rounded.is_ceiling_of(a) { at - bottom < top <= at }

  if rounded.is_floor_of(a) {
    ratio_compare(a, top, bottom, rounded.top(), 1)
    ratio_compare(a, top, bottom, rounded.top() + 1, 1)
  }

  if rounded.is_ceiling_of(a) {
    ratio_compare(a, top, bottom, rounded.top() - 1, 1)
    ratio_compare(a, top, bottom, rounded.top(), 1)
  }
}

pub proof fn larger_covers(a: Fraction, larger: Fraction, part: Int, whole: Int) {
  require a.is_at_most(larger), whole > 0, part * a.bottom() <= a.top() * whole
  claim part * larger.bottom() <= larger.top() * whole
}
