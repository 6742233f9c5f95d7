// Mixtures, which are one of several quantities, chosen at random.

import moments { Branch, Fraction, Moments, Quantity, Range }
import ./samples { either, from_percents, input, refusal, spike, wholes }

test "a mixture's variance includes the gap between its branches" {
  mixed = either("day", input("a", 10, 4), input("b", 20, 6))
  expect mixed.moments == Moments(Fraction(15), Fraction(30))
}

test "a branch that never happens hides nothing" {
  mixed = either("day", spike("a"), input("b", 20, 6), Fraction(1))
  expect mixed.moments == spike("a").moments and mixed.range == spike("a").range
}

test "a mixture is open at an end if any branch is" {
  coin = from_percents("coin", [(0, 50), (1, 50)])
  jobs = Quantity.poisson("jobs", Fraction(3))
  (a, b) = if each(true, false) { (coin, jobs) } else { (jobs, coin) }
  expect either("day", a, b).range == Range.count()
  expect either("day", a.neg(), b.neg()).range == Range { high: Fraction(0), is_whole: true }

  // The real chance is 0.4004.
  expect Fraction(2, 5).is_below(either("day", a, b).chance_at_least(Fraction(2)).at_most)
  expect Fraction(2, 5)
    .is_below(either("day", a.neg(), b.neg()).chance_at_most(Fraction(-2)).at_most)
}

test "branches may share a source with each other, but not with the choice" {
  mixed = either("sign", spike("a"), spike("a").neg())
  expect mixed.moments.powers() == wholes([0, 4, 0, 64])
  expect either("a", spike("b"), spike("a")) fails :shared_source("a")
  expect mixed.add(either("sign", spike("b"), spike("c"))) fails :shared_source("sign")
}

test "a mixture is refused for a negative chance, then a wrong total, then a shared source" {
  (first, second, sentence) = each(
    (Fraction(3, 2), Fraction(-1, 2), "a chance can't be negative"),
    (Fraction(1, 2), Fraction(1, 3), "the chances add up to 5/6, and not to 1"),
    (Fraction(1, 2), Fraction(1, 2), "both values depend on \"x\", so they aren't independent"),
  )
  branches = [
    Branch { quantity: input("x", 1, 1), chance: first },
    Branch { quantity: Quantity.constant(Fraction(1)), chance: second },
  ]

  expect refusal(() => Quantity.mixture("x", branches)) == sentence
}
