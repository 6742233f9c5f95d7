// The ways to make an input, which is a quantity with one line in a breakdown, and a constant,
// which has none.

part of quantity

pub data Outcome { value: Fraction, chance: Fraction }

// A number that's certain. It has no source, so it combines with anything.
pub fn Quantity.constant(value: Fraction) -> Quantity {
  claim every name: Text { not result.depends_on(name) }
  claim result.mean() == value and result.variance().top() == 0 and result.moments.known() == 4
  claim result.range.holds(value.value())

  Quantity { moments: formulas.constant(value), range: Range.only(value), sources: Sources.empty() }
}

// An input that's known by its moments. Give its range if you know it, since that tightens the
// guarantees. A number of terms needs one, such as `Range.count()`.
pub fn Quantity.from_moments(name: Str, moments: Moments, range: Range = Range {}) -> Quantity
    fails Problem {
  claim if succeeds { result.moments == moments and result.is_input(name) }
  claim if succeeds {
    every x: Rational { result.range.holds(x) == range.holds(x) }
  }

  claim if succeeds and range.is_whole { result.range.is_rounded_from(range) }

  if not range.allows(moments) { fail Problem.moments_outside_range }
  var sources = Sources.empty()
  sources.add(name, moments.variance)
  Quantity { moments, range: range.tightened(), sources }
}

// An input that's known by a table. The chances have to add up to exactly 1.
pub fn Quantity.from_outcomes(name: Str, outcomes: [Outcome]) -> Quantity fails Problem {
  claim if succeeds { result.is_input(name) }
  claim if succeeds { result.mean().equals(mean_of_table(outcomes)) }
  claim if succeeds {
    result.variance().equals(spread_of_table(outcomes, mean_of_table(outcomes)))
  }

  claim if succeeds {
    every outcome in outcomes {
      if outcome.chance.top() > 0 { result.range.holds(outcome.value.value()) }
    }
  }

  var branches = List<Branch>()
  for Outcome { value, chance } in outcomes {
    branches.push(Branch { quantity: Quantity.constant(value), chance })
  }

  table = Quantity.mixture(name, branches)
  proof table_is_a_mixture(table.moments, outcomes, branches)
  table
}

// An input that counts arrivals which don't affect each other. Its variance is its mean.
pub fn Quantity.poisson(name: Str, mean: Fraction) -> Quantity fails Problem {
  claim if succeeds { result.is_input(name) }
  claim if succeeds { result.mean() == mean and result.variance() == mean }
  claim if succeeds {
    every x: Rational { result.range.holds(x) == (x.is_whole() and x.top >= 0) }
  }

  Quantity.from_moments(name, formulas.poisson(mean), Range.count())
}

// The same quantity as one input, so that a breakdown has one line for all of it. It still depends
// on the inputs inside it, and isn't independent of anything else that's built from them.
pub fn Quantity.named(take self, name: Str) -> Quantity {
  claim result.moments == @moments and result.range == @range
  claim every each: Text {
    result.depends_on(each) == (@depends_on(each) or each == name)
  }

  sources = @sources.named(name, @moments.variance)
  Quantity { moments: @moments, range: @range, sources }
}
