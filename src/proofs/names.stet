// A name changes what a quantity's breakdown shows, and none of its other answers.

part of quantity

pub proof fn named_has_one_line(quantity: Quantity, name: Str) {
  claim if quantity.named(name) returns named and named.breakdown() returns split {
    split.is_one_line(name, quantity.variance())
  }
}

// Whatever couldn't be combined before naming can't be combined after it.
pub proof fn naming_hides_no_dependence(a: Quantity, b: Quantity, name: Str) {
  require not are_independent(a, b)
  claim if a.named(name) returns named { not are_independent(named, b) }
  claim if b.named(name) returns named { not are_independent(a, named) }
}

pub proof fn naming_keeps_guarantees(quantity: Quantity, name: Str, threshold: Fraction) {
  spec named = quantity.named(name)

  require quantity.named(name) returns _

  claim named.chance_at_least(threshold) == quantity.chance_at_least(threshold)
  claim named.chance_at_most(threshold) == quantity.chance_at_most(threshold)
  claim named.chance_more_than(threshold) == quantity.chance_more_than(threshold)
  claim named.chance_less_than(threshold) == quantity.chance_less_than(threshold)
}

pub proof fn naming_keeps_safe_levels(
  quantity: Quantity,
  name: Str,
  risk: Fraction,
  step: Fraction,
) {
  spec named = quantity.named(name)

  claim if quantity.safe_capacity(risk, step) returns before
      and named.safe_capacity(risk, step) returns after {
    after == before
  }

  claim if quantity.safe_floor(risk, step) returns before
      and named.safe_floor(risk, step) returns after {
    after == before
  }
}

pub proof fn naming_keeps_averages(quantity: Quantity, name: Str, level: Fraction, step: Fraction) {
  spec named = quantity.named(name)

  claim if quantity.average_overtime(level, step) returns before
      and named.average_overtime(level, step) returns after {
    after == before
  }

  claim if quantity.average_idle_time(level, step) returns before
      and named.average_idle_time(level, step) returns after {
    after == before
  }
}

pub proof fn naming_keeps_estimates(quantity: Quantity, name: Str, chance: Fraction) {
  claim if quantity.approximate_percentile(chance) returns before
      and quantity.named(name).approximate_percentile(chance) returns after {
    identical(after, before)
  }
}
