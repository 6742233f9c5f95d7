// The algebra between the variances that the code works out and the ones that are claimed.

part of formulas

// The factors' means have the squares m and n, and their variances are v and w.
proof fn product_variance_holds(
  variance: Fraction,
  m: Rational,
  v: Rational,
  n: Rational,
  w: Rational,
) {
  spec worked = v.times(n.plus(w)).plus(w.times(m))
  spec claimed = v.plus(m).times(w.plus(n)).minus(m.times(n))

  // These are the three ways that `product` can take.
  require variance.equals(worked)
    or (w.top == 0 and variance.equals(v.times(n)))
    or (v.top == 0 and variance.equals(w.times(m)))

  claim variance.equals(claimed)

  if w.top == 0 and variance.equals(v.times(n)) { restate(variance, v.times(n), worked) }
  if v.top == 0 and variance.equals(w.times(m)) { restate(variance, w.times(m), worked) }
  top = (v.top * m.bottom + m.top * v.bottom) * (w.top * n.bottom + n.top * w.bottom)
    - m.top * n.top * v.bottom * w.bottom
  bottom = m.bottom * v.bottom * n.bottom * w.bottom
  multiples_agree(worked, w.bottom, claimed, m.bottom * n.bottom, top, bottom)
}

proof fn multiples_agree(x: Rational, j: Int, y: Rational, k: Int, top: Int, bottom: Int) {
  require x.top == top * j, x.bottom == bottom * j, y.top == top * k, y.bottom == bottom * k
  claim x.is_same(y)
}

// The average of the components' own variances.
spec fn variance_within(components: [Component]) -> Rational {
  Component { chance, moments } = components.last() else return whole(0)
  variance_within(components[..components.size - 1])
    .plus(chance.value().times(moments.variance.value()))
}

proof fn spread_covers_within(components: [Component], center: Rational) {
  claim variance_within(components).is_at_most(spread_around(components, center))
  decreases components.size

  if components.size == 0 { return }
  (earlier, last) = (components[..components.size - 1], components[components.size - 1])
  spread_covers_within(earlier, center)
  (chance, own) = (last.chance.value(), last.moments.variance.value())
  distance = last.moments.mean.value().minus(center)
  square_adds(own, distance)
  spread = own.plus(distance.squared())
  order.factor_keeps_order(own, spread, chance)
  order.sums_keep_order(
    variance_within(earlier),
    chance.times(own),
    spread_around(earlier, center),
    chance.times(spread),
  )
}

proof fn square_adds(x: Rational, y: Rational) { claim x.is_at_most(x.plus(y.squared())) }

// So what a mixture's choice contributes isn't negative.
proof fn within_is_a_part(within: Fraction, variance: Fraction, components: [Component]) {
  require within.equals(variance_within(components)),
    variance.equals(variance_of_mixture(components))
  claim within.is_at_most(variance)

  spread_covers_within(components, mean_of_mixture(components))
  order.chain(within.value(), variance_within(components), variance_of_mixture(components))
}
