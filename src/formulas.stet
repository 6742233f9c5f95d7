// The moments of combinations. These take for granted that their arguments are independent, which
// their callers see to. A result's third or fourth moment is unknown if an argument's is.

part proofs/variances

import ./fraction { Fraction, restate, signs_agree }
import ./powers
import ./problem { Problem }
import ./proofs/lemmas/order
import ./rational { Rational, whole }
import ./summary { Moments, assemble }

internal fn constant(value: Fraction) -> Moments { assemble(value, Fraction(0), none, none) }

internal fn sum(a: Moments, b: Moments) -> Moments {
  claim result.mean.is_sum(a.mean, b.mean) and result.variance.is_sum(a.variance, b.variance)
  claim result.knows_just(min(a.known(), b.known()))

  assemble(a.mean.add(b.mean), a.variance.add(b.variance), third_of_sum(a, b), fourth_of_sum(a, b))
}

fn third_of_sum(a: Moments, b: Moments) -> Fraction? { (try a.third).add(try b.third) }

fn fourth_of_sum(a: Moments, b: Moments) -> Fraction? {
  (try a.fourth).add(try b.fourth).add(a.variance.mul(b.variance).times(6))
}

// A fixed factor scales each distance from the mean, and so each central moment by its own power.
internal fn scaled(moments: Moments, factor: Fraction) -> Moments {
  claim result.mean.is_product(moments.mean, factor)
  claim result.variance.equals(moments.variance.value().times(factor.value().squared()))
  claim result.knows_just(moments.known())

  square = factor.squared()
  assemble(
    moments.mean.mul(factor),
    moments.variance.mul(square),
    moments.third?.mul(square.mul(factor)),
    moments.fourth?.mul(square.squared()),
  )
}

internal fn product(a: Moments, b: Moments) -> Moments {
  claim result.mean.is_product(a.mean, b.mean)
  claim result.variance.equals(variance_of_product(a, b)) by {
    product_variance_holds(
      result.variance,
      a.mean.value().squared(),
      a.variance.value(),
      b.mean.value().squared(),
      b.variance.value(),
    )
  }

  claim result.knows_just(min(a.known(), b.known()))

  // Scaling saves moving the other factor's moments to 0 and back, which is slow if they're long.
  if b.variance.is_zero() { return scaled(a, b.mean) }
  if a.variance.is_zero() { return scaled(b, a.mean) }

  // Each power of a product averages to the product of the two averages.
  mean = a.mean.mul(b.mean)
  variance = a.variance.mul(b.mean.squared().add(b.variance)).add(b.variance.mul(a.mean.squared()))
  of_a = a.about(Fraction(0))
  of_b = b.about(Fraction(0))
  central = powers.about(List.filled_by(min(of_a.size, of_b.size), k => of_a[k].mul(of_b[k])), mean)
  assemble(mean, variance, central.get(3), central.get(4))
}

// One of the things that a mixture can turn out to be.
internal data Component { chance: Fraction, moments: Moments } where not chance.is_negative()

// Each central moment of a mixture averages its components' moments about the overall mean. The
// chances have to add up to 1.
internal fn mixture(components: [Component]) -> Moments {
  claim result.mean.equals(mean_of_mixture(components))
  claim result.variance.equals(variance_of_mixture(components))
  claim result.knows_just(fewest_known(components))

  var mean = Fraction(0)
  for at, component in components {
    invariant mean.equals(mean_of_mixture(components[..at]))

    mean = mean.add(component.chance.mul(component.moments.mean))
  }

  var variance = Fraction(0), third: Fraction? = Fraction(0), fourth: Fraction? = Fraction(0)
  for at, Component { chance, moments } in components {
    invariant variance.equals(spread_around(components[..at], mean_of_mixture(components)))
    invariant (third is none) == (fewest_known(components[..at]) < 3)
    invariant (fourth is none) == (fewest_known(components[..at]) < 4)

    variance = variance.add(chance.mul(moments.variance.add(moments.mean.sub(mean).squared())))
    averages = moments.about(mean)
    third = add_weighted(third, chance, averages.get(3))
    fourth = add_weighted(fourth, chance, averages.get(4))
  }

  assemble(mean, variance, third, fourth)
}

fn add_weighted(total: Fraction?, chance: Fraction, term: Fraction?) -> Fraction? {
  (try total).add(chance.mul(try term))
}

// The variance between the components' means, which is what the mixture's choice contributes. It's
// all that isn't within the components.
internal fn variance_between(components: [Component], mixed: Moments) -> Fraction {
  proved require mixed.variance.equals(variance_of_mixture(components))
  claim result.top() >= 0

  var within = Fraction(0)
  for at, Component { chance, moments } in components {
    invariant within.equals(variance_within(components[..at]))

    within = within.add(chance.mul(moments.variance))
  }

  between = mixed.variance.sub(within)
  proof within_is_a_part(within, mixed.variance, components)
  proof signs_agree(between, mixed.variance.value().minus(within.value()))
  between
}

// The sum of `count` independent draws of `term`. Its cumulant generating function is the count's,
// applied to the term's, and these formulas are that function's first four derivatives.
internal fn random_sum(count: Moments, term: Moments) -> Moments {
  require not count.mean.is_negative()
  claim result.mean.is_product(count.mean, term.mean)
  claim result.variance.equals(variance_of_random_sum(count, term))
  claim result.knows_just(min(count.known(), term.known()))

  mean = count.mean.mul(term.mean)
  variance = count.mean.mul(term.variance).add(count.variance.mul(term.mean.squared()))
  assemble(
    mean,
    variance,
    third_of_random_sum(count, term),
    fourth_of_random_sum(count, term, variance),
  )
}

fn third_of_random_sum(count: Moments, term: Moments) -> Fraction? {
  count.mean.mul(try term.third)
    .add(count.variance.mul(term.mean).mul(term.variance).times(3))
    .add((try count.third).mul(term.mean.squared()).mul(term.mean))
}

fn fourth_of_random_sum(count: Moments, term: Moments, variance: Fraction) -> Fraction? {
  square = term.mean.squared()
  pairs = term.mean.mul(try term.third).times(4).add(term.variance.squared().times(3))
  cumulant = count.mean.mul(try fourth_cumulant(term))
    .add(count.variance.mul(pairs))
    .add((try count.third).mul(square).mul(term.variance).times(6))
    .add((try fourth_cumulant(count)).mul(square.squared()))

  cumulant.add(normal_fourth(variance))
}

fn fourth_cumulant(moments: Moments) -> Fraction? {
  (try moments.fourth).sub(normal_fourth(moments.variance))
}

// The fourth central moment of a normal curve. The fourth cumulant is the excess over this.
fn normal_fourth(variance: Fraction) -> Fraction { variance.squared().times(3) }

// Every cumulant of a Poisson count is its mean.
internal fn poisson(mean: Fraction) -> Moments fails Problem {
  Moments(mean, mean, mean, mean.add(normal_fourth(mean)))
}

// The claims are written in terms of these definitions.

// The average of the square.
pub spec fn mean_square(moments: Moments) -> Rational {
  moments.variance.value().plus(moments.mean.value().squared())
}

// A variance is the mean square, less the square of the mean.
pub spec fn variance_of_product(a: Moments, b: Moments) -> Rational {
  mean_square(a)
    .times(mean_square(b))
    .minus(a.mean.value().squared().times(b.mean.value().squared()))
}

// The law of total variance.
pub spec fn variance_of_random_sum(count: Moments, term: Moments) -> Rational {
  count.mean.value()
    .times(term.variance.value())
    .plus(count.variance.value().times(term.mean.value().squared()))
}

pub spec fn mean_of_mixture(components: [Component]) -> Rational {
  last = components.last() else return whole(0)
  mean_of_mixture(components[..components.size - 1])
    .plus(last.chance.value().times(last.moments.mean.value()))
}

// The law of total variance again.
pub spec fn variance_of_mixture(components: [Component]) -> Rational {
  spread_around(components, mean_of_mixture(components))
}

// The average square of the distance from `center`.
pub spec fn spread_around(components: [Component], center: Rational) -> Rational {
  Component { chance, moments } = components.last() else return whole(0)
  spread = moments.variance.value().plus(moments.mean.value().minus(center).squared())
  spread_around(components[..components.size - 1], center).plus(chance.value().times(spread))
}

pub spec fn fewest_known(components: [Component]) -> Int {
  claim 2 <= result <= 4

  last = components.last() else return 4
  min(fewest_known(components[..components.size - 1]), last.moments.known())
}
