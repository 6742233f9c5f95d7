// A quantity that turns out to be one of several others.

part of quantity

pub data Branch { quantity: Quantity, chance: Fraction }

// One of the branches, chosen at random. The choice is an input too, called `name`, and it has to
// be independent of the branches. They may share sources with each other, since only one happens.
pub fn Quantity.mixture(name: Str, branches: [Branch]) -> Quantity fails Problem {
  claim succeeds == (has_real_chances(branches) and not any_depends_on(branches, name))
  claim if succeeds {
    result.mean().equals(formulas.mean_of_mixture(components_of(branches)))
  }

  claim if succeeds {
    result.variance().equals(formulas.variance_of_mixture(components_of(branches)))
  }

  claim if succeeds {
    every each: Text {
      result.depends_on(each) == (each == name or any_depends_on(branches, each))
    }
  }

  claim if succeeds {
    result.moments.knows_just(formulas.fewest_known(components_of(branches)))
  }

  claim if succeeds { holds_branches(result.range, branches) }

  check_chances(branches)
  var sources = sources_of(branches)
  if sources.has(name) { fail Problem.shared_source(name) }

  components = possible_components(branches)
  moments = formulas.mixture(components)
  sources.add(name, formulas.variance_between(components, moments))
  range = range_of(branches) else panic("chances that add up to 1 aren't all 0")
  Quantity { moments, range, sources }
}

fn check_chances(branches: [Branch]) fails Problem {
  claim succeeds == has_real_chances(branches)

  var total = Fraction(0)
  for at, branch in branches {
    invariant total.equals(total_chance(branches[..at]))

    if branch.chance.is_negative() { fail Problem.negative_chance }
    total = total.add(branch.chance)
  }

  if not total.sub(Fraction(1)).is_zero() { fail Problem.wrong_total_chance(total) }
}

fn sources_of(branches: [Branch]) -> Sources {
  proved require every branch in branches { branch.chance.top() >= 0 }
  claim every name: Text { result.has(name) == any_depends_on(branches, name) }

  var sources = Sources.empty()
  for branch in branches { sources.add_all(branch.quantity.sources, branch.chance) }

  sources
}

// A branch that never happens is left out, so that it can't make a moment unknown.
fn possible_components(branches: [Branch]) -> List<formulas.Component> {
  proved require every branch in branches { branch.chance.top() >= 0 }
  claim result == components_of(branches)

  var components = List<formulas.Component>()
  for Branch { quantity, chance } in branches {
    if chance.is_zero() { continue }
    components.push(formulas.Component { chance, moments: quantity.moments })
  }

  components
}

// Joins the ranges of the branches that can happen, or returns none if no branch can.
fn range_of(branches: [Branch]) -> Range? {
  claim if result is some(range) { holds_branches(range, branches) }

  var range: Range? = none
  for at, Branch { quantity, chance } in branches {
    invariant if range is some(so_far) {
      holds_branches(so_far, branches[..at])
    } else {
      every earlier in branches[..at] { earlier.chance.top() == 0 }
    }

    if chance.is_zero() { continue }
    range = range?.union(quantity.range) else quantity.range
  }

  range
}
