// A slow model that lists every outcome. It shares only Fraction with the package.

import moments { Branch, Fraction, Outcome, Quantity }

pub type Value = Int where -6 <= it <= 6
pub type Weight = Int where 1 <= it <= 20
pub type Count = Int where 0 <= it <= 3
pub type Rows = List<(Value, Weight)> where 1 <= it.size <= 3
pub type Counts = List<(Count, Weight)> where 1 <= it.size <= 3

// Each step combines the quantity so far with a new input.
pub type Step =
  | add(Rows)
  | sub(Rows)
  | mul(Rows)
  | scale_by_half_of(Value)
  | mix_with(Rows, Weight)
  | sometimes_add(Rows, Weight)
  | repeat(Counts)

pub type Steps = List<Step> where it.size <= 3

// The chance of each value.
pub type Table = Map<Fraction, Fraction>

// The same quantity, as the package has it and as the model does.
pub data Both { quantity: Quantity, chances: Table }

pub fn build(start: Rows, steps: [Step]) -> Both {
  var both = input("start", start)
  for at, step in steps { both = after(both, step, "input {at}") }
  both
}

fn after(both: Both, step: Step, name: Str) -> Both {
  match step {
    :add(rows) => added(both, input(name, rows))
    :sub(rows) => {
      other = input(name, rows)
      Both {
        quantity: both.quantity.sub(other.quantity),
        chances: paired(both.chances, other.chances, (x, y) => x.sub(y)),
      }
    }
    :mul(rows) => {
      other = input(name, rows)
      Both {
        quantity: both.quantity.mul(other.quantity),
        chances: paired(both.chances, other.chances, (x, y) => x.mul(y)),
      }
    }
    :scale_by_half_of(value) => {
      factor = Fraction(value, 2)
      Both {
        quantity: both.quantity.scaled(factor),
        chances: paired(both.chances, certain(factor), (x, y) => x.mul(y)),
      }
    }
    :mix_with(rows, weight) => mixed("{name} choice", both, input(name, rows), weight)
    :sometimes_add(rows, weight) =>
      mixed("{name} choice", both, added(both, input(name, rows)), weight)
    :repeat(counts) =>
      repeated(input(name, counts.map(((count, weight)) => (Value(count), weight))), both)
  }
}

fn input(name: Str, rows: [(Value, Weight)]) -> Both {
  total = rows.sum(((_, weight)) => Int(weight))
  outcomes = rows.map(((value, weight)) => Outcome {
    value: Fraction(value),
    chance: Fraction(weight, total),
  })

  var chances = Table()
  for outcome in outcomes { pour(edit chances, certain(outcome.value), outcome.chance) }
  Both { quantity: Quantity.from_outcomes(name, outcomes), chances }
}

fn added(a: Both, b: Both) -> Both {
  Both {
    quantity: a.quantity.add(b.quantity),
    chances: paired(a.chances, b.chances, (x, y) => x.add(y)),
  }
}

fn mixed(name: Str, a: Both, b: Both, weight: Weight) -> Both {
  first = Branch { quantity: a.quantity, chance: Fraction(weight, 21) }
  second = Branch { quantity: b.quantity, chance: Fraction(21 - weight, 21) }
  var chances = Table()
  pour(edit chances, a.chances, first.chance)
  pour(edit chances, b.chances, second.chance)
  Both { quantity: Quantity.mixture(name, [first, second]), chances }
}

fn repeated(count: Both, term: Both) -> Both {
  var chances = Table(), sum = certain(Fraction(0))
  for terms in 0..=3 {
    if terms > 0 { sum = paired(sum, term.chances, (x, y) => x.add(y)) }
    if count.chances.get(Fraction(terms)) is some(chance) { pour(edit chances, sum, chance) }
  }

  Both { quantity: Quantity.random_sum(count.quantity, term.quantity), chances }
}

fn certain(value: Fraction) -> Table { Map.of_pairs([(value, Fraction(1))]) }

// Adds the outcomes of `from`, which happens with the given chance.
fn pour(edit into: Table, from: Table, chance: Fraction) {
  for value, within in from {
    into[value] = (into.get(value) else Fraction(0)).add(within.mul(chance))
  }
}

fn paired(a: Table, b: Table, combine: fn(Fraction, Fraction) -> Fraction) -> Table {
  var chances = Table()
  for x, chance_of_x in a {
    for y, chance_of_y in b {
      pour(edit chances, certain(combine(x, y)), chance_of_x.mul(chance_of_y))
    }
  }

  chances
}

pub fn average(chances: Table, of: fn(Fraction) -> Fraction) -> Fraction {
  var total = Fraction(0)
  for value, chance in chances { total = total.add(chance.mul(of(value))) }
  total
}
