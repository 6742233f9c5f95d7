// An input that's given by a table has the mean and the variance of its rows, though it's built as
// a mixture of constants.

part of quantity

spec fn are_rows_of(branches: [Branch], outcomes: [Outcome]) -> Bool {
  branches.size == outcomes.size and every at, branch in branches {
    branch.chance == outcomes[at].chance
      and branch.quantity.moments.mean == outcomes[at].value
      and branch.quantity.moments.variance.top() == 0
      and branch.quantity.range.holds(outcomes[at].value.value())
  }
}

proof fn zero_adds_nothing(x: Rational, y: Rational, zero: Rational) {
  require x.is_same(y), zero.top == 0
  claim zero.plus(x).is_same(y)
}

proof fn means_agree(outcomes: [Outcome], branches: [Branch]) {
  require are_rows_of(branches, outcomes), every branch in branches { branch.chance.top() >= 0 }
  claim formulas.mean_of_mixture(components_of(branches)).is_same(mean_of_table(outcomes))
  decreases outcomes.size

  if outcomes.size == 0 { return }
  last = outcomes.size - 1
  means_agree(outcomes[..last], branches[..last])
  x = formulas.mean_of_mixture(components_of(branches[..last]))
  y = mean_of_table(outcomes[..last])
  term = outcomes[last].chance.value().times(outcomes[last].value.value())

  // The mixture leaves out a row that never happens, and in the table it adds 0.
  if outcomes[last].chance.top() != 0 { sums_agree(x, term, y, term) }
}

proof fn squares_agree(zero: Rational, value: Rational, a: Rational, b: Rational) {
  require a.is_same(b), zero.top == 0
  claim zero.plus(value.minus(a).squared()).is_same(value.minus(b).squared())

  products_agree(value.minus(a), value.minus(a), value.minus(b), value.minus(b))
  zero_adds_nothing(value.minus(a).squared(), value.minus(b).squared(), zero)
}

// The two centers, a and b, are the same number.
proof fn spreads_agree(outcomes: [Outcome], branches: [Branch], a: Rational, b: Rational) {
  require are_rows_of(branches, outcomes),
    every branch in branches { branch.chance.top() >= 0 },
    a.is_same(b)
  claim formulas.spread_around(components_of(branches), a).is_same(spread_of_table(outcomes, b))
  decreases outcomes.size

  if outcomes.size == 0 { return }
  last = outcomes.size - 1
  spreads_agree(outcomes[..last], branches[..last], a, b)
  x = formulas.spread_around(components_of(branches[..last]), a)
  y = spread_of_table(outcomes[..last], b)
  (value, chance) = (outcomes[last].value.value(), outcomes[last].chance.value())
  square = value.minus(b).squared()
  if chance.top != 0 {
    zero = branches[last].quantity.moments.variance.value()
    spread = zero.plus(value.minus(a).squared())
    squares_agree(zero, value, a, b)
    products_agree(chance, spread, chance, square)
    sums_agree(x, chance.times(spread), y, chance.times(square))
  }
}

proof fn table_is_a_mixture(moments: Moments, outcomes: [Outcome], branches: [Branch]) {
  spec mixed_mean = formulas.mean_of_mixture(components_of(branches))
  spec mixed_variance = formulas.variance_of_mixture(components_of(branches))
  spec mean = mean_of_table(outcomes)

  require are_rows_of(branches, outcomes), every branch in branches { branch.chance.top() >= 0 }
  require moments.mean.equals(mixed_mean), moments.variance.equals(mixed_variance)

  claim moments.mean.equals(mean) and moments.variance.equals(spread_of_table(outcomes, mean))

  means_agree(outcomes, branches)
  restate(moments.mean, mixed_mean, mean)
  spreads_agree(outcomes, branches, mixed_mean, mean)
}
