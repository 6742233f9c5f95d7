// The limits that range.stet works out leave out no value.

part of range

proof fn sum_holds(sum: Range, a: Range, b: Range, x: Rational, y: Rational) {
  require a.holds(x),
    b.holds(y),
    is_sum_of_limits(sum.low, a.low, b.low),
    is_sum_of_limits(sum.high, a.high, b.high)
  require if sum.is_whole { a.is_whole and b.is_whole }
  claim sum.holds(x.plus(y))

  if (sum.low, a.low, b.low) is (some(low), some(of_a), some(of_b)) {
    order.sums_keep_order(of_a.value(), of_b.value(), x, y)
    order.chain(low.value(), of_a.value().plus(of_b.value()), x.plus(y))
  }

  if (sum.high, a.high, b.high) is (some(high), some(of_a), some(of_b)) {
    order.sums_keep_order(x, y, of_a.value(), of_b.value())
    order.chain(x.plus(y), of_a.value().plus(of_b.value()), high.value())
  }

  if sum.is_whole { order.sum_is_whole(x, y) }
}

spec fn is_sum_of_limits(sum: Fraction?, a: Fraction?, b: Fraction?) -> Bool {
  if sum is some(limit) {
    (a, b) is (some(of_a), some(of_b)) and limit.is_sum(of_a, of_b)
  }
}

// Rounding a limit inward passes no whole number.
proof fn floor_holds(limit: Fraction, floor: Fraction, x: Rational) {
  require floor.is_floor_of(limit), x.is_whole()
  claim x.is_at_most(floor.value()) == x.is_at_most(limit.value())

  number = x.top / x.bottom
  prove x.is_at_most(floor.value()) == (number <= floor.top())
  prove x.is_at_most(limit.value()) == (number * limit.bottom() <= limit.top())
}

proof fn ceiling_holds(limit: Fraction, ceiling: Fraction, x: Rational) {
  require ceiling.is_ceiling_of(limit), x.is_whole()
  claim ceiling.value().is_at_most(x) == limit.value().is_at_most(x)

  number = x.top / x.bottom
  prove limit.value().is_at_most(x) == (limit.top() <= number * limit.bottom())
}

proof fn rounding_holds(tight: Range, given: Range, x: Rational) {
  require if given.is_whole { tight.is_rounded_from(given) } else { tight == given }
  claim tight.holds(x) == given.holds(x)

  if not given.is_whole or not x.is_whole() { return }
  if (given.low, tight.low) is (some(limit), some(ceiling)) { ceiling_holds(limit, ceiling, x) }
  if (given.high, tight.high) is (some(limit), some(floor)) { floor_holds(limit, floor, x) }
}
