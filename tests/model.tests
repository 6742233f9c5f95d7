// A slow model that lists every outcome. It shares only Fraction with the package.

import moments { Branch, Fraction, Moments, Outcome, Quantity, Range }

pub type Value = Int where -6 <= it <= 6
pub type Weight = Int where 1 <= it <= 20
pub type Count = Int where 0 <= it <= 3
pub type Rows = List<(Value, Weight)> where 1 <= it.size <= 3
pub type Counts = List<(Count, Weight)> where 1 <= it.size <= 3

// Each step combines the quantity so far with a new input, or names it.
pub type Step =
  | add(Rows)
  | sub(Rows)
  | mul(Rows)
  | scale_by_half_of(Value)
  | mix_with(Rows, Weight)
  | sometimes_add(Rows, Weight)
  | repeat(Counts)
  | name

pub type Steps = List<Step> where it.size <= 3

// How much the package is told about an input, in place of its table.
pub data Description { known: MomentCount, low: Limit, high: Limit, is_whole: Bool }

pub type MomentCount = Int where 2 <= it <= 4

// A loose limit is a half beyond the last outcome.
pub type Limit = exact | loose | open

// One for the start, and one for each step's input.
pub type Descriptions = [Description; 4]

// This stands for an open end. No three steps bring it near a real limit, unless by making it 0.
const far = 1_000_000_000

// The chance of each value.
pub type Table = Map<Fraction, Fraction>

// The same quantity, as the package has it and as the model does.
pub data Both {
  quantity: Quantity,
  chances: Table,
  // The rest is what the package can know, from what it was told.
  known: MomentCount,
  // The extreme values that the descriptions allow are among these.
  extremes: List<Fraction>,
  is_whole: Bool,
}

pub fn Both.range(self) -> Range {
  var extremes = copy @extremes
  extremes.sort_with((a, b) => a.is_below(b))
  Range {
    low: unless_far(extremes[0]),
    high: unless_far(extremes[extremes.size - 1]),
    is_whole: @is_whole,
  }
}

fn unless_far(limit: Fraction) -> Fraction? {
  if limit.squared().is_below(Fraction(far)) { limit } else { none }
}

// An input that has no description is given to the package as a table.
pub fn build(start: Rows, steps: [Step], descriptions: [Description] = []) -> Both {
  var both = input("start", start, descriptions.get(0))
  for at, step in steps {
    both = after(both, step, "input {at}", descriptions.get(at + 1))
  }

  both
}

fn after(both: Both, step: Step, name: Str, told: Description?) -> Both {
  match step {
    :add(rows) => added(both, input(name, rows, told))
    :sub(rows) => {
      other = input(name, rows, told)
      combined(both.quantity.sub(other.quantity), both, other, (x, y) => x.sub(y))
    }
    :mul(rows) => {
      other = input(name, rows, told)
      combined(both.quantity.mul(other.quantity), both, other, (x, y) => x.mul(y))
    }
    :scale_by_half_of(value) => {
      factor = Fraction(value, 2)
      combined(both.quantity.scaled(factor), both, constant(factor), (x, y) => x.mul(y))
    }
    :mix_with(rows, weight) => mixed("{name} choice", both, input(name, rows, told), weight)
    :sometimes_add(rows, weight) =>
      mixed("{name} choice", both, added(both, input(name, rows, told)), weight)
    :repeat(counts) => {
      rows = counts.map(((count, weight)) => (Value(count), weight))
      repeated(input(name, rows, told.map(as_count)), both)
    }
    :name => Both { ..both, quantity: both.quantity.named(name) }
  }
}

// A count is refused unless it's known to be whole, and to have a low limit.
fn as_count(told: Description) -> Description {
  Description { ..told, low: if told.low is :open { :exact } else { told.low }, is_whole: true }
}

fn constant(value: Fraction) -> Both {
  Both {
    quantity: Quantity.constant(value),
    chances: certain(value),
    known: 4,
    extremes: [value],
    is_whole: value.is_whole(),
  }
}

fn input(name: Str, rows: [(Value, Weight)], description: Description?) -> Both {
  total = rows.sum(((_, weight)) => Int(weight))
  outcomes = rows.map(((value, weight)) => Outcome {
    value: Fraction(value),
    chance: Fraction(weight, total),
  })

  var chances = Table()
  for outcome in outcomes { pour(edit chances, certain(outcome.value), outcome.chance) }
  told = description else return Both {
    quantity: Quantity.from_outcomes(name, outcomes),
    chances,
    known: 4,
    extremes: chances.keys(),
    is_whole: true,
  }

  values = rows.map(((value, _)) => Int(value)).sorted()
  (lowest, highest) = (values[0], values[values.size - 1])
  range = Range {
    low: unless_far(limit_at(lowest, -1, told.low)),
    high: unless_far(limit_at(highest, 1, told.high)),
    is_whole: told.is_whole,
  }

  moments = Moments.from_powers(powers_of(chances)[..told.known])
  Both {
    quantity: Quantity.from_moments(name, moments, range),
    chances,
    known: known_of(chances, told.known),
    extremes: [
      limit_at(lowest, -1, if told.is_whole and told.low is :loose { :exact } else { told.low }),
      limit_at(highest, 1, if told.is_whole and told.high is :loose { :exact } else { told.high }),
    ],
    is_whole: told.is_whole,
  }
}

fn limit_at(last: Int, outward: Int, limit: Limit) -> Fraction {
  match limit {
    :exact => Fraction(last)
    :loose => Fraction(2 * last + outward, 2)
    :open => Fraction(outward * far)
  }
}

// A quantity that doesn't vary has all its moments.
fn known_of(chances: Table, given: MomentCount) -> MomentCount {
  if chances.size == 1 { 4 } else { given }
}

// What's known of a result that's made of a and b.
fn made_of(a: Both, b: Both, quantity: Quantity, chances: Table, extremes: [Fraction]) -> Both {
  Both {
    quantity,
    chances,
    known: known_of(chances, min(a.known, b.known)),
    extremes,
    is_whole: a.is_whole and b.is_whole,
  }
}

fn combined(
  quantity: Quantity,
  a: Both,
  b: Both,
  combine: fn(Fraction, Fraction) -> Fraction,
) -> Both {
  extremes = a.extremes.flat_map(x => b.extremes.map(y => combine(x, y)))
  made_of(a, b, quantity, paired(a.chances, b.chances, combine), extremes)
}

fn added(a: Both, b: Both) -> Both {
  combined(a.quantity.add(b.quantity), a, b, (x, y) => x.add(y))
}

fn mixed(name: Str, a: Both, b: Both, weight: Weight) -> Both {
  first = Branch { quantity: a.quantity, chance: Fraction(weight, 21) }
  second = Branch { quantity: b.quantity, chance: Fraction(21 - weight, 21) }
  var chances = Table()
  pour(edit chances, a.chances, first.chance)
  pour(edit chances, b.chances, second.chance)
  made_of(a, b, Quantity.mixture(name, [first, second]), chances, a.extremes + b.extremes)
}

fn repeated(count: Both, term: Both) -> Both {
  var chances = Table(), sum = certain(Fraction(0))
  for terms in 0..=3 {
    if terms > 0 { sum = paired(sum, term.chances, (x, y) => x.add(y)) }
    if count.chances.get(Fraction(terms)) is some(chance) { pour(edit chances, sum, chance) }
  }

  extremes = count.extremes.flat_map(terms => term.extremes.map(value => value.mul(terms)))
  made_of(count, term, Quantity.random_sum(count.quantity, term.quantity), chances, extremes)
}

fn certain(value: Fraction) -> Table { Map.of_pairs([(value, Fraction(1))]) }

// Adds the outcomes of `from`, which happens with the given chance.
fn pour(edit into: Table, from: Table, chance: Fraction) {
  for value, within in from {
    into[value] = (into.get(value) else Fraction(0)).add(within.mul(chance))
  }
}

fn paired(a: Table, b: Table, combine: fn(Fraction, Fraction) -> Fraction) -> Table {
  var chances = Table()
  for x, chance_of_x in a {
    for y, chance_of_y in b {
      pour(edit chances, certain(combine(x, y)), chance_of_x.mul(chance_of_y))
    }
  }

  chances
}

pub fn average(chances: Table, of: fn(Fraction) -> Fraction) -> Fraction {
  var total = Fraction(0)
  for value, chance in chances { total = total.add(chance.mul(of(value))) }
  total
}

pub fn chance_that(chances: Table, holds: fn(Fraction) -> Bool) -> Fraction {
  average(chances, x => Fraction(if holds(x) { 1 } else { 0 }))
}

// The averages of the first four powers.
pub fn powers_of(chances: Table) -> List<Fraction> {
  [
    average(chances, x => x),
    average(chances, x => x.mul(x)),
    average(chances, x => x.mul(x).mul(x)),
    average(chances, x => x.mul(x).mul(x).mul(x)),
  ]
}
