// Sums, products and random sums, each of which needs its two sides to be independent.

part of quantity

// The sum of two independent quantities. Both are taken so that a running total isn't copied.
pub fn Quantity.add(take self, take other: Quantity) -> Quantity fails Problem {
  claim succeeds == are_independent(self, other)
  claim if succeeds { result.has_sources_of(self, other) }
  claim if succeeds { result.knows_what_both_do(self, other) }
  claim if succeeds { result.mean().is_sum(@mean(), other.mean()) }
  claim if succeeds { result.variance().is_sum(@variance(), other.variance()) }
  claim if succeeds {
    every x: Rational, y: Rational {
      if @range.holds(x) and other.range.holds(y) { result.range.holds(x.plus(y)) }
    }
  }

  refuse_shared(@sources, other.sources)
  Quantity {
    moments: formulas.sum(@moments, other.moments),
    range: @range.sum(other.range),
    sources: @sources.merged(other.sources),
  }
}

// The difference of two independent quantities.
pub fn Quantity.sub(take self, take other: Quantity) -> Quantity fails Problem {
  claim succeeds == are_independent(self, other)
  claim if succeeds { result.has_sources_of(self, other) }
  claim if succeeds { result.knows_what_both_do(self, other) }
  claim if succeeds { result.mean().is_difference(@mean(), other.mean()) }
  claim if succeeds { result.variance().is_sum(@variance(), other.variance()) }
  claim if succeeds {
    every x: Rational, y: Rational {
      if @range.holds(x) and other.range.holds(y) { result.range.holds(x.minus(y)) }
    }
  }

  @add(other.neg())
}

pub fn Quantity.neg(take self) -> Quantity {
  claim every name: Text { result.depends_on(name) == @depends_on(name) }
  claim result.moments.known() == @moments.known()
  claim result.mean().equals(@mean().value().negated()) and result.variance() == @variance()
  claim every x: Rational {
    if @range.holds(x) { result.range.holds(x.negated()) }
  }

  Quantity { moments: @moments.negated(), range: @range.negated(), sources: @sources }
}

// The product of two independent quantities.
pub fn Quantity.mul(self, other: Quantity) -> Quantity fails Problem {
  claim succeeds == are_independent(self, other)
  claim if succeeds { result.has_sources_of(self, other) }
  claim if succeeds { result.knows_what_both_do(self, other) }
  claim if succeeds { result.mean().is_product(@mean(), other.mean()) }
  claim if succeeds {
    result.variance().equals(formulas.variance_of_product(@moments, other.moments))
  }

  claim if succeeds {
    every x: Rational, y: Rational {
      if @range.holds(x) and other.range.holds(y) { result.range.holds(x.times(y)) }
    }
  }

  refuse_shared(@sources, other.sources)
  var sources = Sources.empty()
  sources.add_all(@sources, other.mean().squared())
  sources.add_all(other.sources, @mean().squared())
  Quantity {
    moments: formulas.product(@moments, other.moments),
    range: @range.product(other.range),
    sources,
  }
}

// The quantity times a fixed number. To add a value to itself, scale it by 2.
pub fn Quantity.scaled(self, factor: Fraction) -> Quantity {
  claim every name: Text { result.depends_on(name) == @depends_on(name) }
  claim result.moments.knows_just(@moments.known())
  claim result.mean().is_product(@mean(), factor)
  claim result.variance().equals(@variance().value().times(factor.value().squared()))
  claim every x: Rational {
    if @range.holds(x) { result.range.holds(x.times(factor.value())) }
  }

  var sources = Sources.empty()
  sources.add_all(@sources, factor.squared())
  Quantity {
    moments: formulas.scaled(@moments, factor),
    range: @range.product(Range.only(factor)),
    sources,
  }
}

// The sum of `count` terms, where the count is independent of them. All of the term's inputs are
// drawn afresh for each term. So for a factor that's the same for all of them, such as the day's
// pace, multiply the sum by it, and not the term.
pub fn Quantity.random_sum(count: Quantity, term: Quantity) -> Quantity fails Problem {
  claim succeeds == (are_independent(count, term) and count.range.is_count())
  claim if succeeds { result.has_sources_of(count, term) }
  claim if succeeds { result.knows_what_both_do(count, term) }
  claim if succeeds { result.mean().is_product(count.mean(), term.mean()) }
  claim if succeeds {
    result.variance().equals(formulas.variance_of_random_sum(count.moments, term.moments))
  }

  claim if succeeds {
    every draws: List<Rational> {
      every used in 0..=draws.size {
        if are_draws(count.range, term.range, draws, used) {
          result.range.holds(total(draws[..used]))
        }
      }
    }
  } by {
    random_sum_holds(result.range, count.range, term.range, draws, used)
  }

  refuse_shared(count.sources, term.sources)
  if not count.range.is_count() { fail Problem.not_a_count }
  moments = formulas.random_sum(count.moments, term.moments)
  var sources = Sources.empty()
  sources.add_all(count.sources, term.mean().squared())
  sources.add_all(term.sources, count.mean())

  // The sum is extreme when every term is, so it has the limits of a product.
  Quantity { moments, range: count.range.product(term.range), sources }
}

fn refuse_shared(a: Sources, b: Sources) fails Problem {
  if a.shared_with(b) is some(name) { fail Problem.shared_source(name) }
}
