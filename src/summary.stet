// The moments that summarize a random quantity, and the test of whether any quantity has them.

import ./fraction { Fraction }
import ./powers
import ./problem { Problem }

// `third` and `fourth` are central moments: the averages of those powers of the distance from the
// mean. Each is none if it's unknown.
pub type Moments {
  pub readonly mean: Fraction,
  pub readonly variance: Fraction,
  pub readonly third: Fraction?,
  pub readonly fourth: Fraction?,
}
  claim @variance.top() >= 0
  // `about` would take a fourth moment for the third if that were missing.
  claim if @fourth is not none { @third is not none }
  // A quantity that doesn't vary has every moment, so as a factor it loses none of the other's.
  claim if @variance.top() == 0 { @fourth is not none }

pub Moments is Equal

pub fn Moments.new(
  mean: Fraction,
  variance: Fraction,
  third: Fraction? = none,
  fourth: Fraction? = none,
) -> Moments fails Problem {
  claim if variance.top() < 0 { fails :negative_variance }
  claim if variance.top() >= 0 and third is none and fourth is none { succeeds }
  claim if succeeds { result.mean == mean and result.variance == variance }
  claim if succeeds and variance.top() > 0 { result.third == third and result.fourth == fourth }

  if variance.is_negative() { fail Problem.negative_variance }
  if third is none and fourth is not none { fail Problem.wrong_moment_count }
  if third is some(known) and not is_possible(variance, known, fourth) {
    fail Problem.impossible_moments
  }

  assemble(mean, variance, third, fourth)
}

// Takes the averages of X and X², and optionally of X³ and then X⁴.
pub fn Moments.from_powers(averages: [Fraction]) -> Moments fails Problem {
  if not 2 <= averages.size <= 4 { fail Problem.wrong_moment_count }
  central = powers.about(List.filled(1, Fraction(1)) + averages, averages[0])
  Moments(averages[0], central[2], central.get(3), central.get(4))
}

// Takes the standard deviation, the skewness and the kurtosis. A normal curve's kurtosis is 3. An
// excess kurtosis, such as a spreadsheet's, needs 3 added, or else guarantees may be false.
pub fn Moments.from_shape(
  mean: Fraction,
  deviation: Fraction,
  skewness: Fraction? = none,
  kurtosis: Fraction? = none,
) -> Moments fails Problem {
  claim if deviation.top() < 0 { fails :negative_variance }

  if deviation.is_negative() { fail Problem.negative_variance }
  variance = deviation.squared()
  third = skewness.map(known => known.mul(variance).mul(deviation))
  Moments(mean, variance, third, kurtosis.map(known => known.mul(variance.squared())))
}

fn is_possible(variance: Fraction, third: Fraction, fourth: Fraction?) -> Bool {
  if variance.is_zero() {
    return third.is_zero() and (fourth is none or fourth == Fraction(0))
  }

  known = fourth else return true
  not known.is_below(least_fourth(variance, third))
}

// Pearson's inequality. Only a quantity with two outcomes has a fourth moment this small.
internal fn least_fourth(variance: Fraction, third: Fraction) -> Fraction {
  require not variance.is_zero()

  variance.squared().add(third.squared().div(variance))
}

// A quantity that doesn't vary has no unknown moments, however few were given.
internal fn assemble(
  mean: Fraction,
  variance: Fraction,
  third: Fraction?,
  fourth: Fraction?,
) -> Moments {
  proved require variance.top() >= 0
  proved require if fourth is not none { third is not none }
  claim result.mean == mean and result.variance == variance
  claim if variance.top() > 0 {
    result.third == third and result.fourth == fourth
  } else {
    result.known() == 4
  }

  if variance.is_zero() {
    return Moments { mean, variance, third: Fraction(0), fourth: Fraction(0) }
  }

  Moments { mean, variance, third, fourth }
}

internal fn Moments.negated(self) -> Moments {
  Moments { ..self, mean: @mean.neg(), third: @third?.neg() }
}

// Returns the averages of X and X², and of X³ and X⁴ if those are known.
pub fn Moments.powers(self) -> List<Fraction> { copy @about(Fraction(0))[1..] }

// Returns the known averages of the powers of X - center, starting with the power 0.
internal fn Moments.about(self, center: Fraction) -> List<Fraction> {
  claim result.size == @known() + 1

  var central: List<Fraction> = [Fraction(1), Fraction(0), @variance]
  if @third is some(third) { central.push(third) }
  if @fourth is some(fourth) { central.push(fourth) }
  powers.about(central, center.sub(@mean))
}

// Returns the standard deviation, rounded, or none if it's too large for a float.
pub fn Moments.deviation(self) -> F64? { @variance.float_sqrt() }

// Returns the skewness, rounded, or none if it's unknown, the quantity doesn't vary, or it's too
// large for a float.
pub fn Moments.skewness(self) -> F64? {
  third = try @third
  if @variance.is_zero() { return none }
  size = try third.div(@variance).squared().div(@variance).float_sqrt()
  if third.is_negative() { -size } else { size }
}

// Returns the tail weight, which is 3 for a normal curve, or none if it's unknown or the quantity
// doesn't vary.
pub fn Moments.kurtosis(self) -> Fraction? {
  if @variance.is_zero() { none } else { (try @fourth).div(@variance.squared()) }
}

// The claims are written in terms of these definitions.

// How many of the four moments are known.
pub spec fn Moments.known(self) -> Int {
  if @fourth is not none { 4 } else if @third is not none { 3 } else { 2 }
}

// Whether just this many moments are known, or all of them if the quantity doesn't vary.
pub spec fn Moments.knows_just(self, count: Int) -> Bool {
  @known() == if @variance.top() == 0 { 4 } else { count }
}
