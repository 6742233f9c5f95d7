// What's known of the values that a quantity can take.

part proofs/ranges

import ./fraction { Fraction }
import ./powers
import ./proofs/lemmas/order
import ./proofs/lemmas/rounding
import ./rational { Rational, total, whole }
import ./summary { Moments }

// The limits are inclusive, and each is none if there isn't one.
pub data Range { low: Fraction? = none, high: Fraction? = none, is_whole: Bool = false }

// The range of a size, a time or a cost.
pub fn Range.non_negative() -> Range { Range { low: Fraction(0) } }

// The range 0, 1, 2 and so on, which a random number of terms has to be in.
pub fn Range.count() -> Range { Range { low: Fraction(0), is_whole: true } }

internal fn Range.is_count(self) -> Bool {
  claim result == (@is_whole and @low is some(low) and low.top() >= 0)
  claim if result {
    every x: Rational {
      if @holds(x) { x.is_whole() and x.top >= 0 }
    }
  }

  @is_whole and @low is some(low) and not low.is_negative()
}

// Returns the same set of values, with whole limits if the values are whole.
internal fn Range.tightened(self) -> Range {
  claim if @is_whole { result.is_rounded_from(self) } else { result == self }
  claim every x: Rational { result.holds(x) == @holds(x) } by { rounding_holds(result, self, x) }

  if not @is_whole { return self }
  Range { low: @low?.ceil(), high: @high?.floor(), is_whole: true }
}

// Whether a quantity that stays in this range can have these moments.
internal fn Range.allows(self, moments: Moments) -> Bool {
  range = @tightened()
  averages = moments.about(Fraction(0))
  range.allows_averages(averages)
    and (not @is_whole or likely_gaps(moments)
      .all(gap => { range.allows_averages(range.weighted_around(averages, gap)) }))
}

// Multiplying the outcomes' weights by something that's never negative in the range has to leave
// weights that are possible too. This tries each such factor that could show otherwise.
// allow(deep-input): Each call has fewer averages, and there are at most five to begin with.
fn Range.allows_averages(self, averages: [Fraction]) -> Bool {
  decreases averages.size

  total = averages.first() else return true
  if not total.is_positive() { return averages.all(average => average.is_zero()) }
  if averages.size == 1 { return true }
  if @low is some(low) and not @allows_averages(powers.weighted(averages, low)) { return false }
  if @high is some(high) {
    below_high = powers.weighted(averages, high).map(average => average.neg())
    if not @allows_averages(below_high) { return false }
  }

  @allows_averages(@weighted_around(averages, averages[1].div(total)))
}

// Weights by (X - point)². For whole numbers it uses (X - k)(X - k - 1), with the point's two
// neighbors, which is negative only in the gap between them.
fn Range.weighted_around(self, averages: [Fraction], point: Fraction) -> List<Fraction> {
  claim result.size == max(averages.size - 2, 0)

  below = if @is_whole { point.floor() } else { point }
  above = if @is_whole { below.add(Fraction(1)) } else { point }
  powers.weighted(powers.weighted(averages, below), above)
}

// A fourth moment that's too small for whole numbers shows up around two gaps. One of them holds
// an outcome of the two-outcome quantity with the same first three moments (Infusino, Kuna,
// Lebowitz and Speer, "The truncated moment problem on N0"). Those outcomes are at middle ±
// √square, so this returns a point in each gap that the root could lead to, given just its whole
// part.
fn likely_gaps(moments: Moments) -> List<Fraction> {
  third = moments.third else return []
  if moments.variance.is_zero() { return [] }
  lean = third.div(moments.variance.times(2))
  middle = moments.mean.add(lean)
  root = lean.squared().add(moments.variance).floor_sqrt()
  [root, root.add(Fraction(1))].flat_map(reach => [middle.sub(reach), middle.add(reach)])
}

internal fn Range.only(value: Fraction) -> Range {
  claim result.holds(value.value())

  Range { low: value, high: value, is_whole: value.is_whole() }
}

internal fn Range.negated(self) -> Range {
  claim every x: Rational { result.encloses(x.negated()) == @encloses(x) }

  claim every x: Rational {
    if @holds(x) { result.holds(x.negated()) }
  }

  Range { low: @high?.neg(), high: @low?.neg(), is_whole: @is_whole }
}

internal fn Range.sum(self, other: Range) -> Range {
  claim every x: Rational, y: Rational {
    if @holds(x) and other.holds(y) { result.holds(x.plus(y)) }
  } by {
    sum_holds(result, self, other, x, y)
  }

  Range {
    low: sum_of_limits(@low, other.low),
    high: sum_of_limits(@high, other.high),
    is_whole: @is_whole and other.is_whole,
  }
}

fn sum_of_limits(a: Fraction?, b: Fraction?) -> Fraction? { (try a).add(try b) }

internal fn Range.product(self, other: Range) -> Range {
  claim result.covers_products(self, other)

  Range {
    low: highest_product(@negated(), other)?.neg(),
    high: highest_product(self, other),
    is_whole: @is_whole and other.is_whole,
  }
}

fn highest_product(a: Range, b: Range) -> Fraction? {
  claim if result is some(limit) { is_high_limit(limit.value(), a, b) }
  claim if result is some(limit) {
    every x: Rational, y: Rational {
      if a.encloses(x) and b.encloses(y) { x.times(y).is_at_most(limit.value()) }
    }
  } by {
    if result is some(high) { product_is_topped(high.value(), a, b, x, y) }
  }

  if grows_without_limit(a, b) or grows_without_limit(b, a) { return none }
  highest = higher(
    higher(product_of_limits(a.low, b.low), product_of_limits(a.low, b.high)),
    higher(product_of_limits(a.high, b.low), product_of_limits(a.high, b.high)),
  )

  // If one range has no limits at all, the other is just 0, or the product would have none.
  highest else Fraction(0)
}

// Whether an open end of `open` can meet a value of the same sign.
fn grows_without_limit(open: Range, other: Range) -> Bool {
  (open.high is none and (other.high?.is_positive() else true))
    or (open.low is none and (other.low?.is_negative() else true))
}

fn product_of_limits(a: Fraction?, b: Fraction?) -> Fraction? {
  claim (result is none) == (a is none or b is none)
  claim if result is some(product) { tops(product.value(), a, b) }

  (try a).mul(try b)
}

// Returns the higher of those that are there.
fn higher(a: Fraction?, b: Fraction?) -> Fraction? {
  claim (result is none) == (a is none and b is none)
  claim if (a, result) is (some(lower), some(high)) {
    every x: Rational {
      if x.is_at_most(lower.value()) { x.is_at_most(high.value()) }
    }
  }

  claim if (b, result) is (some(lower), some(high)) {
    every x: Rational {
      if x.is_at_most(lower.value()) { x.is_at_most(high.value()) }
    }
  }

  first = a else return b
  second = b else return a
  highest = first.max(second)

  // Whatever is under either of them is under the higher one.
  proof highest_rises(first, highest)
  proof highest_rises(second, highest)  // The same goes for the other limit.
  highest
}

// Returns the smallest range that holds both.
internal fn Range.union(self, other: Range) -> Range {
  claim every x: Rational {
    if @holds(x) or other.holds(x) { result.holds(x) }
  }

  Range {
    low: if (@low, other.low) is (some(a), some(b)) { a.min(b) } else { none },
    high: if (@high, other.high) is (some(a), some(b)) { a.max(b) } else { none },
    is_whole: @is_whole and other.is_whole,
  }
}

// The claims are written in terms of these definitions.

// Whether the number is one of the range's values.
pub spec fn Range.holds(self, x: Rational) -> Bool {
  opaque
  @encloses(x) and (if @is_whole { x.is_whole() })
}

pub spec fn Range.encloses(self, x: Rational) -> Bool {
  (if @low is some(low) { low.value().is_at_most(x) })
    and (if @high is some(high) { x.is_at_most(high.value()) })
}

// Whether this is a range of whole numbers, with the other's limits rounded inward.
pub spec fn Range.is_rounded_from(self, other: Range) -> Bool {
  @is_whole
    and (if other.low is some(given) {
      @low is some(low) and low.is_ceiling_of(given)
    } else {
      @low is none
    })
    and (if other.high is some(given) {
      @high is some(high) and high.is_floor_of(given)
    } else {
      @high is none
    })
}

// Whether the limits take in each product of a number between a's and one between b's.
internal spec fn Range.covers_products(self, a: Range, b: Range) -> Bool {
  (if @is_whole { a.is_whole and b.is_whole }) and every x: Rational, y: Rational {
    if a.encloses(x) and b.encloses(y) { @encloses(x.times(y)) }
  }
}

// Whether there are some draws, the term can take each of them, and the count can be `used`.
pub spec fn are_draws(count: Range, term: Range, draws: [Rational], used: Int) -> Bool {
  draws.size > 0
    and 0 <= used <= draws.size
    and count.holds(whole(used))
    and every x in draws { term.holds(x) }
}
