// Random quantities, and the ways to combine them.

import ./formulas
import ./fraction { Fraction }
import ./problem { Problem }
import ./range { Range }
import ./sources { Sources }
import ./summary { Moments }

// Every input has a name. Inputs with different names are taken to be independent, and inputs with
// the same name to be one source.
pub type Quantity { pub readonly moments: Moments, pub readonly range: Range, sources: Sources }

// A number that's certain. It has no source, so it combines with anything.
pub fn Quantity.constant(value: Fraction) -> Quantity {
  claim every name: Text { not result.depends_on(name) }

  Quantity { moments: formulas.constant(value), range: Range.only(value), sources: Sources.empty() }
}

// An input that's known by its moments. Give its range if you know it, since that tightens the
// guarantees. A number of terms needs one, such as `Range.count()`.
pub fn Quantity.from_moments(name: Str, moments: Moments, range: Range = Range {}) -> Quantity
    fails Problem {
  claim if succeeds { result.moments == moments and result.depends_on(name) }

  if not range.allows(moments) { fail Problem.moments_outside_range }
  var sources = Sources.empty()
  sources.add(name, moments.variance)
  Quantity { moments, range: range.tightened(), sources }
}

pub fn Quantity.mean(self) -> Fraction { @moments.mean }

pub fn Quantity.variance(self) -> Fraction {
  claim result.top() >= 0

  @moments.variance
}

// Whether the input with this name went into the quantity.
pub fn Quantity.depends_on(self, name: Str) -> Bool { @sources.has(name) }

// The sum of two independent quantities. `self` is taken so that a running total isn't copied.
pub fn Quantity.add(take self, other: Quantity) -> Quantity fails Problem {
  claim succeeds == are_independent(old self, other)
  claim if succeeds { result.has_sources_of(old self, other) }
  claim if succeeds { result.mean().is_sum(old @mean(), other.mean()) }
  claim if succeeds { result.variance().is_sum(old @variance(), other.variance()) }

  refuse_shared(@sources, other.sources)
  @moments = formulas.sum(@moments, other.moments)
  @range = @range.sum(other.range)
  @sources.add_all(other.sources, Fraction(1))
  self
}

// The difference of two independent quantities.
pub fn Quantity.sub(take self, other: Quantity) -> Quantity fails Problem {
  claim succeeds == are_independent(old self, other)
  claim if succeeds { result.has_sources_of(old self, other) }
  claim if succeeds { result.variance().is_sum(old @variance(), other.variance()) }

  @add(other.neg())
}

pub fn Quantity.neg(self) -> Quantity {
  claim every name: Text { result.depends_on(name) == @depends_on(name) }

  Quantity { moments: formulas.negated(@moments), range: @range.negated(), sources: @sources }
}

// The product of two independent quantities.
pub fn Quantity.mul(self, other: Quantity) -> Quantity fails Problem {
  claim succeeds == are_independent(self, other)
  claim if succeeds { result.has_sources_of(self, other) }

  refuse_shared(@sources, other.sources)
  @independent_product(other)
}

// The quantity times a fixed number. To add a value to itself, scale it by 2.
pub fn Quantity.scaled(self, factor: Fraction) -> Quantity {
  claim every name: Text { result.depends_on(name) == @depends_on(name) }

  @independent_product(Quantity.constant(factor))
}

fn Quantity.independent_product(self, other: Quantity) -> Quantity {
  proved require are_independent(self, other)
  claim result.has_sources_of(self, other)

  var sources = Sources.empty()
  sources.add_all(@sources, other.mean().squared())
  sources.add_all(other.sources, @mean().squared())
  Quantity {
    moments: formulas.product(@moments, other.moments),
    range: @range.product(other.range),
    sources,
  }
}

fn refuse_shared(a: Sources, b: Sources) fails Problem {
  if a.shared_with(b) is some(name) { fail Problem.shared_source(name) }
}

// The claims are written in terms of these definitions.

pub spec fn are_independent(a: Quantity, b: Quantity) -> Bool {
  every name: Text { not (a.depends_on(name) and b.depends_on(name)) }
}

pub spec fn Quantity.has_sources_of(self, a: Quantity, b: Quantity) -> Bool {
  every name: Text {
    @depends_on(name) == (a.depends_on(name) or b.depends_on(name))
  }
}
