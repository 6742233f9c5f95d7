// The claims about quantities are written in terms of these definitions.

part of quantity

pub spec fn are_independent(a: Quantity, b: Quantity) -> Bool {
  every name: Text { not (a.depends_on(name) and b.depends_on(name)) }
}

// Whether this name is the quantity's only source.
pub spec fn Quantity.is_input(self, name: Text) -> Bool {
  every each: Text { @depends_on(each) == (each == name) }
}

pub spec fn Quantity.has_sources_of(self, a: Quantity, b: Quantity) -> Bool {
  every name: Text {
    @depends_on(name) == (a.depends_on(name) or b.depends_on(name))
  }
}

// Whether no moment was guessed, and none was lost.
pub spec fn Quantity.knows_what_both_do(self, a: Quantity, b: Quantity) -> Bool {
  @moments.knows_just(min(a.moments.known(), b.moments.known()))
}

pub spec fn any_depends_on(branches: [Branch], name: Text) -> Bool {
  any branch in branches { branch.quantity.depends_on(name) }
}

// Whether no chance is negative, and they add up to 1.
pub spec fn has_real_chances(branches: [Branch]) -> Bool {
  (every branch in branches { branch.chance.top() >= 0 })
    and total_chance(branches).minus(whole(1)).top == 0
}

spec fn total_chance(branches: [Branch]) -> Rational {
  last = branches.last() else return whole(0)
  total_chance(branches[..branches.size - 1]).plus(last.chance.value())
}

// Whether the range holds every value of each branch that can happen.
pub spec fn holds_branches(range: Range, branches: [Branch]) -> Bool {
  every branch in branches {
    every x: Rational {
      if branch.chance.top() > 0 and branch.quantity.range.holds(x) { range.holds(x) }
    }
  }
}

// The chance and the moments of each branch that can happen.
pub spec fn components_of(branches: [Branch]) -> [formulas.Component] {
  Branch { quantity, chance } = branches.last() else return []
  earlier = components_of(branches[..branches.size - 1])
  if chance.top() > 0 {
    earlier + [formulas.Component { chance, moments: quantity.moments }]
  } else {
    earlier
  }
}

pub spec fn mean_of_table(outcomes: [Outcome]) -> Rational {
  Outcome { value, chance } = outcomes.last() else return whole(0)
  mean_of_table(outcomes[..outcomes.size - 1]).plus(chance.value().times(value.value()))
}

// The average square of the distance from `center`.
pub spec fn spread_of_table(outcomes: [Outcome], center: Rational) -> Rational {
  Outcome { value, chance } = outcomes.last() else return whole(0)
  spread_of_table(outcomes[..outcomes.size - 1], center)
    .plus(chance.value().times(value.value().minus(center).squared()))
}
