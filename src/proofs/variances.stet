// The algebra between the variances that the code works out and the ones that are claimed.

part of formulas

// The factors' means have the squares m and n, and their variances are v and w.
proof fn product_variance_holds(
  variance: Fraction,
  m: Rational,
  v: Rational,
  n: Rational,
  w: Rational,
) {
  spec worked = v.times(n.plus(w)).plus(w.times(m))
  spec claimed = v.plus(m).times(w.plus(n)).minus(m.times(n))

  require variance.equals(worked)

  claim variance.equals(claimed)

  top = (v.top * m.bottom + m.top * v.bottom) * (w.top * n.bottom + n.top * w.bottom)
    - m.top * n.top * v.bottom * w.bottom
  bottom = m.bottom * v.bottom * n.bottom * w.bottom
  multiples_agree(worked, w.bottom, claimed, m.bottom * n.bottom, top, bottom)
  restate(variance, worked, claimed)
}

proof fn multiples_agree(x: Rational, j: Int, y: Rational, k: Int, top: Int, bottom: Int) {
  require x.top == top * j, x.bottom == bottom * j, y.top == top * k, y.bottom == bottom * k
  claim x.is_same(y)
}
