// The moments of combinations. These take for granted that their arguments are independent, which
// quantity.stet sees to. A result's third or fourth moment is unknown if an argument's is.

import ./fraction { Fraction }
import ./powers
import ./summary { Moments, assemble }

internal fn constant(value: Fraction) -> Moments { assemble(value, Fraction(0), none, none) }

internal fn sum(a: Moments, b: Moments) -> Moments {
  claim result.mean.is_sum(a.mean, b.mean) and result.variance.is_sum(a.variance, b.variance)

  assemble(a.mean.add(b.mean), a.variance.add(b.variance), third_of_sum(a, b), fourth_of_sum(a, b))
}

fn third_of_sum(a: Moments, b: Moments) -> Fraction? { (try a.third).add(try b.third) }

fn fourth_of_sum(a: Moments, b: Moments) -> Fraction? {
  (try a.fourth).add(try b.fourth).add(a.variance.mul(b.variance).times(6))
}

internal fn negated(moments: Moments) -> Moments {
  claim result.variance == moments.variance
  claim result.mean.top() == -moments.mean.top() and result.mean.bottom() == moments.mean.bottom()

  assemble(moments.mean.neg(), moments.variance, moments.third?.neg(), moments.fourth)
}

// Each power of a product averages to the product of the two averages.
internal fn product(a: Moments, b: Moments) -> Moments {
  claim result.mean.is_ratio(a.mean.top() * b.mean.top(), a.mean.bottom() * b.mean.bottom())

  mean = a.mean.mul(b.mean)
  variance = a.variance.mul(b.mean.squared().add(b.variance)).add(b.variance.mul(a.mean.squared()))
  of_a = a.about(Fraction(0))
  of_b = b.about(Fraction(0))
  central = powers.about(List.filled_by(min(of_a.size, of_b.size), k => of_a[k].mul(of_b[k])), mean)
  assemble(mean, variance, central.get(3), central.get(4))
}

// One of the things that a mixture can turn out to be.
internal data Component { chance: Fraction, moments: Moments } where not chance.is_negative()

// Each central moment of a mixture averages its components' moments about the overall mean. The
// chances have to add up to 1.
internal fn mixture(components: [Component]) -> Moments {
  var mean = Fraction(0)
  for component in components {
    mean = mean.add(component.chance.mul(component.moments.mean))
  }

  var variance = Fraction(0), third: Fraction? = Fraction(0), fourth: Fraction? = Fraction(0)
  for Component { chance, moments } in components {
    invariant variance.top() >= 0

    variance = variance.add(chance.mul(moments.variance.add(moments.mean.sub(mean).squared())))
    averages = moments.about(mean)
    third = add_weighted(third, chance, averages.get(3))
    fourth = add_weighted(fourth, chance, averages.get(4))
  }

  assemble(mean, variance, third, fourth)
}

fn add_weighted(total: Fraction?, chance: Fraction, term: Fraction?) -> Fraction? {
  (try total).add(chance.mul(try term))
}
