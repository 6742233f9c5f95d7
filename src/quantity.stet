// Random quantities, and the ways to combine them.

part proofs/input_tables, proofs/names, proofs/whole_thresholds

import ./averages { AverageLimit }
import ./breakdown { Breakdown, break_down }
import ./capacity { SafeCapacity, SafeFloor, is_risk }
import ./formulas
import ./fraction { Fraction, products_agree, restate, sums_agree }
import ./multiples { is_multiple }
import ./percentiles { Estimate }
import ./problem { Problem }
import ./range { Range, are_draws, random_sum_holds }
import ./rational { Rational, total, whole }
import ./sources { Sources }
import ./summary { Moments }
import ./tails { Guarantee }

// Every input has a name. Inputs with different names are taken to be independent, and inputs with
// the same name to be one source.
pub type Quantity { pub readonly moments: Moments, pub readonly range: Range, sources: Sources }

pub data Outcome { value: Fraction, chance: Fraction }

pub data Branch { quantity: Quantity, chance: Fraction }

// A number that's certain. It has no source, so it combines with anything.
pub fn Quantity.constant(value: Fraction) -> Quantity {
  claim every name: Text { not result.depends_on(name) }
  claim result.mean() == value and result.variance().top() == 0 and result.moments.known() == 4
  claim result.range.holds(value.value())

  Quantity { moments: formulas.constant(value), range: Range.only(value), sources: Sources.empty() }
}

// An input that's known by its moments. Give its range if you know it, since that tightens the
// guarantees. A number of terms needs one, such as `Range.count()`.
pub fn Quantity.from_moments(name: Str, moments: Moments, range: Range = Range {}) -> Quantity
    fails Problem {
  claim if succeeds { result.moments == moments and result.is_input(name) }
  claim if succeeds {
    every x: Rational { result.range.holds(x) == range.holds(x) }
  }

  claim if succeeds and range.is_whole { result.range.is_rounded_from(range) }

  if not range.allows(moments) { fail Problem.moments_outside_range }
  var sources = Sources.empty()
  sources.add(name, moments.variance)
  Quantity { moments, range: range.tightened(), sources }
}

// An input that's known by a table. The chances have to add up to exactly 1.
pub fn Quantity.from_outcomes(name: Str, outcomes: [Outcome]) -> Quantity fails Problem {
  claim if succeeds { result.is_input(name) }
  claim if succeeds { result.mean().equals(mean_of_table(outcomes)) }
  claim if succeeds {
    result.variance().equals(spread_of_table(outcomes, mean_of_table(outcomes)))
  }

  claim if succeeds {
    every outcome in outcomes {
      if outcome.chance.top() > 0 { result.range.holds(outcome.value.value()) }
    }
  }

  var branches = List<Branch>()
  for Outcome { value, chance } in outcomes {
    branches.push(Branch { quantity: Quantity.constant(value), chance })
  }

  table = Quantity.mixture(name, branches)
  proof table_is_a_mixture(table.moments, outcomes, branches)
  table
}

// An input that counts arrivals which don't affect each other. Its variance is its mean.
pub fn Quantity.poisson(name: Str, mean: Fraction) -> Quantity fails Problem {
  claim if succeeds { result.is_input(name) }
  claim if succeeds { result.mean() == mean and result.variance() == mean }
  claim if succeeds {
    every x: Rational { result.range.holds(x) == (x.is_whole() and x.top >= 0) }
  }

  Quantity.from_moments(name, formulas.poisson(mean), Range.count())
}

// The same quantity as one input, so that a breakdown has one line for all of it. It still depends
// on the inputs inside it, and isn't independent of anything else that's built from them.
pub fn Quantity.named(take self, name: Str) -> Quantity {
  claim result.moments == @moments and result.range == @range
  claim every each: Text {
    result.depends_on(each) == (@depends_on(each) or each == name)
  }

  sources = @sources.named(name, @moments.variance)
  Quantity { moments: @moments, range: @range, sources }
}

pub fn Quantity.mean(self) -> Fraction { @moments.mean }

pub fn Quantity.variance(self) -> Fraction {
  claim result.top() >= 0

  @moments.variance
}

// What each input contributes to the variance.
pub fn Quantity.breakdown(self) -> Breakdown {
  claim every input in result.inputs { input.variance.top() >= 0 and input.share.top() >= 0 }

  break_down(@variance(), @sources)
}

// A guaranteed limit on the chance that the quantity is `threshold` or more.
pub fn Quantity.chance_at_least(self, threshold: Fraction) -> Guarantee {
  // This ties the method to what's proved of `tightest`.
  claim result == tails.tightest(@moments, @range, threshold)

  tails.tightest(@moments, @range, threshold)
}

// A guaranteed limit on the chance that the quantity is `threshold` or less.
pub fn Quantity.chance_at_most(self, threshold: Fraction) -> Guarantee {
  claim result == tails.tightest_below(@moments, @range, threshold)

  tails.tightest_below(@moments, @range, threshold)
}

// A guaranteed limit on the chance that the quantity is strictly more than `threshold`.
pub fn Quantity.chance_more_than(self, threshold: Fraction) -> Guarantee {
  claim result == tails.more_than(@moments, @range, threshold)

  tails.more_than(@moments, @range, threshold)
}

// A guaranteed limit on the chance that the quantity is strictly less than `threshold`.
pub fn Quantity.chance_less_than(self, threshold: Fraction) -> Guarantee {
  claim result == tails.less_than(@moments, @range, threshold)

  tails.less_than(@moments, @range, threshold)
}

// The least multiple of `step` that the quantity is guaranteed to exceed with a chance of at most
// `risk`, such as 1/20. A risk of 0 is refused if no multiple can guarantee it.
pub fn Quantity.safe_capacity(self, risk: Fraction, step: Fraction) -> SafeCapacity fails Problem {
  claim (fails :risk_out_of_range) == not is_risk(risk)
  claim (fails :step_not_positive) == (is_risk(risk) and step.top() <= 0)
  claim if is_risk(risk) and step.top() > 0 {
    succeeds or (risk.top() == 0 and fails :risk_never_zero)
  }

  claim if succeeds {
    result == capacity.safe_capacity(@moments, @range, risk, step)
  }

  capacity.safe_capacity(@moments, @range, risk, step)
}

// The greatest multiple of `step` that the quantity is guaranteed to fall short of with a chance of
// at most `risk`. A risk of 0 is refused if no multiple can guarantee it.
pub fn Quantity.safe_floor(self, risk: Fraction, step: Fraction) -> SafeFloor fails Problem {
  claim (fails :risk_out_of_range) == not is_risk(risk)
  claim (fails :step_not_positive) == (is_risk(risk) and step.top() <= 0)
  claim if is_risk(risk) and step.top() > 0 {
    succeeds or (risk.top() == 0 and fails :risk_never_zero)
  }

  claim if succeeds { result == capacity.safe_floor(@moments, @range, risk, step) }

  capacity.safe_floor(@moments, @range, risk, step)
}

// A guaranteed limit on how far the quantity is above `capacity`, averaged over all outcomes, with
// 0 for those that aren't above it. The limit is rounded up to a multiple of `step`.
pub fn Quantity.average_overtime(self, capacity: Fraction, step: Fraction) -> AverageLimit
    fails Problem {
  claim if step.top() > 0 {
    succeeds and is_multiple(result.at_most, step)
  } else {
    fails :step_not_positive
  }

  claim if succeeds {
    result == averages.overtime(@moments, @range, capacity, step)
  }

  averages.overtime(@moments, @range, capacity, step)
}

// The same for how far the quantity is below `capacity`.
pub fn Quantity.average_idle_time(self, capacity: Fraction, step: Fraction) -> AverageLimit
    fails Problem {
  claim if step.top() > 0 {
    succeeds and is_multiple(result.at_most, step)
  } else {
    fails :step_not_positive
  }

  claim if succeeds {
    result == averages.idle_time(@moments, @range, capacity, step)
  }

  averages.idle_time(@moments, @range, capacity, step)
}

// Estimates the value that the quantity stays at or below with this chance, such as 95/100. It's no
// guarantee, and can be far off for a quantity with few outcomes, several peaks or a strong skew.
pub fn Quantity.approximate_percentile(self, chance: Fraction) -> Estimate fails Problem {
  percentiles.estimate(@moments, @range, chance)
}

// Whether the input with this name went into the quantity, even inside a part that was named.
pub fn Quantity.depends_on(self, name: Str) -> Bool { @sources.has(name) }

// The sum of two independent quantities. Both are taken so that a running total isn't copied.
pub fn Quantity.add(take self, take other: Quantity) -> Quantity fails Problem {
  claim succeeds == are_independent(self, other)
  claim if succeeds { result.has_sources_of(self, other) }
  claim if succeeds { result.knows_what_both_do(self, other) }
  claim if succeeds { result.mean().is_sum(@mean(), other.mean()) }
  claim if succeeds { result.variance().is_sum(@variance(), other.variance()) }
  claim if succeeds {
    every x: Rational, y: Rational {
      if @range.holds(x) and other.range.holds(y) { result.range.holds(x.plus(y)) }
    }
  }

  refuse_shared(@sources, other.sources)
  Quantity {
    moments: formulas.sum(@moments, other.moments),
    range: @range.sum(other.range),
    sources: @sources.merged(other.sources),
  }
}

// The difference of two independent quantities.
pub fn Quantity.sub(take self, take other: Quantity) -> Quantity fails Problem {
  claim succeeds == are_independent(self, other)
  claim if succeeds { result.has_sources_of(self, other) }
  claim if succeeds { result.knows_what_both_do(self, other) }
  claim if succeeds { result.mean().is_difference(@mean(), other.mean()) }
  claim if succeeds { result.variance().is_sum(@variance(), other.variance()) }
  claim if succeeds {
    every x: Rational, y: Rational {
      if @range.holds(x) and other.range.holds(y) { result.range.holds(x.minus(y)) }
    }
  }

  @add(other.neg())
}

pub fn Quantity.neg(take self) -> Quantity {
  claim every name: Text { result.depends_on(name) == @depends_on(name) }
  claim result.moments.known() == @moments.known()
  claim result.mean().equals(@mean().value().negated()) and result.variance() == @variance()
  claim every x: Rational {
    if @range.holds(x) { result.range.holds(x.negated()) }
  }

  Quantity { moments: @moments.negated(), range: @range.negated(), sources: @sources }
}

// The product of two independent quantities.
pub fn Quantity.mul(self, other: Quantity) -> Quantity fails Problem {
  claim succeeds == are_independent(self, other)
  claim if succeeds { result.has_sources_of(self, other) }
  claim if succeeds { result.knows_what_both_do(self, other) }
  claim if succeeds { result.mean().is_product(@mean(), other.mean()) }
  claim if succeeds {
    result.variance().equals(formulas.variance_of_product(@moments, other.moments))
  }

  claim if succeeds {
    every x: Rational, y: Rational {
      if @range.holds(x) and other.range.holds(y) { result.range.holds(x.times(y)) }
    }
  }

  refuse_shared(@sources, other.sources)
  var sources = Sources.empty()
  sources.add_all(@sources, other.mean().squared())
  sources.add_all(other.sources, @mean().squared())
  Quantity {
    moments: formulas.product(@moments, other.moments),
    range: @range.product(other.range),
    sources,
  }
}

// The quantity times a fixed number. To add a value to itself, scale it by 2.
pub fn Quantity.scaled(self, factor: Fraction) -> Quantity {
  claim every name: Text { result.depends_on(name) == @depends_on(name) }
  claim result.moments.knows_just(@moments.known())
  claim result.mean().is_product(@mean(), factor)
  claim result.variance().equals(@variance().value().times(factor.value().squared()))
  claim every x: Rational {
    if @range.holds(x) { result.range.holds(x.times(factor.value())) }
  }

  var sources = Sources.empty()
  sources.add_all(@sources, factor.squared())
  Quantity {
    moments: formulas.scaled(@moments, factor),
    range: @range.product(Range.only(factor)),
    sources,
  }
}

// The sum of `count` terms, where the count is independent of them. All of the term's inputs are
// drawn afresh for each term. So for a factor that's the same for all of them, such as the day's
// pace, multiply the sum by it, and not the term.
pub fn Quantity.random_sum(count: Quantity, term: Quantity) -> Quantity fails Problem {
  claim succeeds == (are_independent(count, term) and count.range.is_count())
  claim if succeeds { result.has_sources_of(count, term) }
  claim if succeeds { result.knows_what_both_do(count, term) }
  claim if succeeds { result.mean().is_product(count.mean(), term.mean()) }
  claim if succeeds {
    result.variance().equals(formulas.variance_of_random_sum(count.moments, term.moments))
  }

  claim if succeeds {
    every draws: List<Rational> {
      every used in 0..=draws.size {
        if are_draws(count.range, term.range, draws, used) {
          result.range.holds(total(draws[..used]))
        }
      }
    }
  } by {
    random_sum_holds(result.range, count.range, term.range, draws, used)
  }

  refuse_shared(count.sources, term.sources)
  if not count.range.is_count() { fail Problem.not_a_count }
  moments = formulas.random_sum(count.moments, term.moments)
  var sources = Sources.empty()
  sources.add_all(count.sources, term.mean().squared())
  sources.add_all(term.sources, count.mean())

  // The sum is extreme when every term is, so it has the limits of a product.
  Quantity { moments, range: count.range.product(term.range), sources }
}

// One of the branches, chosen at random. The choice is an input too, called `name`, and it has to
// be independent of the branches. They may share sources with each other, since only one happens.
pub fn Quantity.mixture(name: Str, branches: [Branch]) -> Quantity fails Problem {
  claim succeeds == (has_real_chances(branches) and not any_depends_on(branches, name))
  claim if succeeds {
    result.mean().equals(formulas.mean_of_mixture(components_of(branches)))
  }

  claim if succeeds {
    result.variance().equals(formulas.variance_of_mixture(components_of(branches)))
  }

  claim if succeeds {
    every each: Text {
      result.depends_on(each) == (each == name or any_depends_on(branches, each))
    }
  }

  claim if succeeds {
    result.moments.knows_just(formulas.fewest_known(components_of(branches)))
  }

  claim if succeeds { holds_branches(result.range, branches) }

  check_chances(branches)
  var sources = sources_of(branches)
  if sources.has(name) { fail Problem.shared_source(name) }

  components = possible_components(branches)
  moments = formulas.mixture(components)
  sources.add(name, formulas.variance_between(components, moments))
  range = range_of(branches) else panic("chances that add up to 1 aren't all 0")
  Quantity { moments, range, sources }
}

// A branch that never happens is left out, so that it can't make a moment unknown.
fn possible_components(branches: [Branch]) -> List<formulas.Component> {
  proved require every branch in branches { branch.chance.top() >= 0 }
  claim result == components_of(branches)

  var components = List<formulas.Component>()
  for at, Branch { quantity, chance } in branches {
    invariant components == components_of(branches[..at])

    if chance.is_zero() { continue }
    components.push(formulas.Component { chance, moments: quantity.moments })
  }

  components
}

// Joins the ranges of the branches that can happen, or returns none if no branch can.
fn range_of(branches: [Branch]) -> Range? {
  claim if result is some(range) { holds_branches(range, branches) }

  var range: Range? = none
  for at, Branch { quantity, chance } in branches {
    invariant if range is some(so_far) {
      holds_branches(so_far, branches[..at])
    } else {
      every earlier in branches[..at] { earlier.chance.top() == 0 }
    }

    if chance.is_zero() { continue }
    range = range?.union(quantity.range) else quantity.range
  }

  range
}

fn sources_of(branches: [Branch]) -> Sources {
  proved require every branch in branches { branch.chance.top() >= 0 }
  claim every name: Text { result.has(name) == any_depends_on(branches, name) }

  var sources = Sources.empty()
  for branch in branches { sources.add_all(branch.quantity.sources, branch.chance) }

  sources
}

fn check_chances(branches: [Branch]) fails Problem {
  claim succeeds == has_real_chances(branches)

  var total = Fraction(0)
  for at, branch in branches {
    invariant total.equals(total_chance(branches[..at]))

    if branch.chance.is_negative() { fail Problem.negative_chance }
    total = total.add(branch.chance)
  }

  if not total.sub(Fraction(1)).is_zero() { fail Problem.wrong_total_chance(total) }
}

fn refuse_shared(a: Sources, b: Sources) fails Problem {
  if a.shared_with(b) is some(name) { fail Problem.shared_source(name) }
}

// The claims are written in terms of these definitions.

pub spec fn are_independent(a: Quantity, b: Quantity) -> Bool {
  every name: Text { not (a.depends_on(name) and b.depends_on(name)) }
}

// Whether this name is the quantity's only source.
pub spec fn Quantity.is_input(self, name: Text) -> Bool {
  every each: Text { @depends_on(each) == (each == name) }
}

pub spec fn Quantity.has_sources_of(self, a: Quantity, b: Quantity) -> Bool {
  every name: Text {
    @depends_on(name) == (a.depends_on(name) or b.depends_on(name))
  }
}

// Whether no moment was guessed, and none was lost.
pub spec fn Quantity.knows_what_both_do(self, a: Quantity, b: Quantity) -> Bool {
  @moments.knows_just(min(a.moments.known(), b.moments.known()))
}

pub spec fn any_depends_on(branches: [Branch], name: Text) -> Bool {
  any branch in branches { branch.quantity.depends_on(name) }
}

// Whether no chance is negative, and they add up to 1.
pub spec fn has_real_chances(branches: [Branch]) -> Bool {
  (every branch in branches { branch.chance.top() >= 0 })
    and total_chance(branches).minus(whole(1)).top == 0
}

spec fn total_chance(branches: [Branch]) -> Rational {
  last = branches.last() else return whole(0)
  total_chance(branches[..branches.size - 1]).plus(last.chance.value())
}

// Whether the range holds every value of each branch that can happen.
pub spec fn holds_branches(range: Range, branches: [Branch]) -> Bool {
  every branch in branches {
    every x: Rational {
      if branch.chance.top() > 0 and branch.quantity.range.holds(x) { range.holds(x) }
    }
  }
}

// The chance and the moments of each branch that can happen.
pub spec fn components_of(branches: [Branch]) -> [formulas.Component] {
  Branch { quantity, chance } = branches.last() else return []
  earlier = components_of(branches[..branches.size - 1])
  if chance.top() > 0 {
    earlier + [formulas.Component { chance, moments: quantity.moments }]
  } else {
    earlier
  }
}

pub spec fn mean_of_table(outcomes: [Outcome]) -> Rational {
  Outcome { value, chance } = outcomes.last() else return whole(0)
  mean_of_table(outcomes[..outcomes.size - 1]).plus(chance.value().times(value.value()))
}

// The average square of the distance from `center`.
pub spec fn spread_of_table(outcomes: [Outcome], center: Rational) -> Rational {
  Outcome { value, chance } = outcomes.last() else return whole(0)
  spread_of_table(outcomes[..outcomes.size - 1], center)
    .plus(chance.value().times(value.value().minus(center).squared()))
}
