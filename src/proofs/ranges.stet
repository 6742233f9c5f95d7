// The ranges that range.stet works out leave out no value. In this file, a limit is a range's end.

part of range

// An input whose values are whole.

proof fn rounding_holds(tight: Range, given: Range, x: Rational) {
  require if given.is_whole { tight.is_rounded_from(given) } else { tight == given }
  claim tight.holds(x) == given.holds(x)

  if not given.is_whole or not x.is_whole() { return }
  if (given.low, tight.low) is (some(limit), some(ceiling)) {
    rounding.passes_no_whole(limit.value(), ceiling.top(), x)
  }

  if (given.high, tight.high) is (some(limit), some(floor)) {
    rounding.passes_no_whole(limit.value().negated(), -floor.top(), x.negated())
  }
}

// A sum.

proof fn sum_holds(sum: Range, a: Range, b: Range, x: Rational, y: Rational) {
  require a.holds(x),
    b.holds(y),
    is_sum_of_limits(sum.low, a.low, b.low),
    is_sum_of_limits(sum.high, a.high, b.high)
  require if sum.is_whole { a.is_whole and b.is_whole }
  claim sum.holds(x.plus(y))

  if (sum.low, a.low, b.low) is (some(low), some(of_a), some(of_b)) {
    order.sums_keep_order(of_a.value(), of_b.value(), x, y)
    order.chain(low.value(), of_a.value().plus(of_b.value()), x.plus(y))
  }

  if (sum.high, a.high, b.high) is (some(high), some(of_a), some(of_b)) {
    order.sums_keep_order(x, y, of_a.value(), of_b.value())
    order.chain(x.plus(y), of_a.value().plus(of_b.value()), high.value())
  }

  if sum.is_whole { order.sum_is_whole(x, y) }
}

spec fn is_sum_of_limits(sum: Fraction?, a: Fraction?, b: Fraction?) -> Bool {
  if sum is some(limit) {
    (a, b) is (some(of_a), some(of_b)) and limit.is_sum(of_a, of_b)
  }
}

// A product.

// Whether no limit of a times a limit of b is above `highest`.
spec fn tops_corners(highest: Rational, a: Range, b: Range) -> Bool {
  tops(highest, a.low, b.low)
    and tops(highest, a.low, b.high)
    and tops(highest, a.high, b.low)
    and tops(highest, a.high, b.high)
}

spec fn tops(highest: Rational, a: Fraction?, b: Fraction?) -> Bool {
  if (a, b) is (some(x), some(y)) { x.value().times(y.value()).is_at_most(highest) }
}

// This is what `highest_product` finds.
spec fn is_high_limit(highest: Rational, a: Range, b: Range) -> Bool {
  tops_corners(highest, a, b)
    and is_closed_toward(a, b)
    and is_closed_toward(b, a)
    and (if (a.low, a.high) is (none, none) or (b.low, b.high) is (none, none) { highest.top == 0 })
}

// Whether each open end of `open` meets only values of the other sign, or 0.
spec fn is_closed_toward(open: Range, other: Range) -> Bool {
  (if open.high is none { other.high is some(high) and high.top() <= 0 })
    and (if open.low is none { other.low is some(low) and low.top() >= 0 })
}

// With the first factor at one of its limits, the product is highest at a limit of the second.
proof fn edge_is_topped(highest: Rational, a: Range, b: Range, limit: Fraction, y: Rational) {
  require is_high_limit(highest, a, b),
    a.low == limit or a.high == limit,
    a.encloses(limit.value()),
    b.encloses(y)
  claim limit.value().times(y).is_at_most(highest)

  x = limit.value()
  end = if x.top > 0 { b.high } else if x.top < 0 { b.low } else { b.low else b.high }
  if end is some(corner) {
    order.factor_keeps_order(y, corner.value(), x)
    order.chain(x.times(y), x.times(corner.value()), highest)
  }
}

proof fn product_is_topped(highest: Rational, a: Range, b: Range, x: Rational, y: Rational) {
  require is_high_limit(highest, a, b), a.encloses(x), b.encloses(y)
  claim x.times(y).is_at_most(highest)

  if (a.low, a.high) is (some(low), some(high)) { order.chain(low.value(), x, high.value()) }
  end = if y.top > 0 { a.high } else if y.top < 0 { a.low } else { a.low else a.high }
  if end is some(limit) {
    edge_is_topped(highest, a, b, limit, y)
    order.factor_keeps_order(x, limit.value(), y)
  }
}

// A product that's no higher than the highest so far is no higher than the next one.
proof fn highest_rises(earlier: Fraction, highest: Fraction) {
  require earlier.is_at_most(highest)
  claim every x: Rational {
    if x.is_at_most(earlier.value()) { x.is_at_most(highest.value()) }
  }
}

// A random sum.

// Each term is within the limits, so n of them are within n times the limits.
proof fn total_is_limited(term: Range, terms: [Rational]) {
  spec count = whole(terms.size)

  require every x in terms { term.holds(x) }

  claim if term.low is some(low) { count.times(low.value()).is_at_most(total(terms)) }
  claim if term.high is some(high) { total(terms).is_at_most(count.times(high.value())) }
  claim if term.is_whole { total(terms).is_whole() }

  decreases terms.size

  if terms.size == 0 { return }
  (earlier, last) = (terms[..terms.size - 1], terms[terms.size - 1])
  total_is_limited(term, earlier)
  if term.low is some(low) {
    fewer = whole(earlier.size).times(low.value())
    order.sums_keep_order(fewer, low.value(), total(earlier), last)
    order.chain(count.times(low.value()), fewer.plus(low.value()), total(terms))
  }

  if term.high is some(high) {
    fewer = whole(earlier.size).times(high.value())
    order.sums_keep_order(total(earlier), last, fewer, high.value())
    order.chain(total(terms), fewer.plus(high.value()), count.times(high.value()))
  }
}

proof fn same_is_enclosed(range: Range, x: Rational, y: Rational) {
  require range.encloses(x), x.is_same(y)
  claim range.encloses(y)
}

// A sum is its number of terms times their average, which is between the term's limits. With no
// terms, any value of the term does in place of the average.
internal proof fn random_sum_holds(
  sum: Range,
  count: Range,
  term: Range,
  draws: [Rational],
  used: Int,
) {
  require sum.covers_products(count, term)
  claim if are_draws(count, term, draws, used) { sum.holds(total(draws[..used])) }

  if not are_draws(count, term, draws, used) { return }
  terms = draws[..used]
  all = total(terms)
  total_is_limited(term, terms)
  average = if used == 0 { draws[0] } else { Rational { top: all.top, bottom: all.bottom * used } }
  prove term.encloses(average)
  same_is_enclosed(sum, whole(used).times(average), all)
}
