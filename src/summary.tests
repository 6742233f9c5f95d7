import /tests/samples { wholes }

test "the averages of powers give the central moments, and come back" {
  // This is 0 three times in four, and otherwise 4.
  moments = Moments.from_powers(wholes([1, 4, 16, 64]))
  expect moments == Moments(Fraction(1), Fraction(3), Fraction(6), Fraction(21))
  expect moments.powers() == wholes([1, 4, 16, 64])
  expect moments.deviation() == 3.0.sqrt() and moments.kurtosis() == Fraction(7, 3)
}

test "a shape comes back" {
  moments = Moments.from_shape(Fraction(5), Fraction(1, 2), Fraction(-2), Fraction(9))
  expect moments == Moments(Fraction(5), Fraction(1, 4), Fraction(-1, 4), Fraction(9, 16))
  expect moments.deviation() == 0.5 and moments.skewness() == -2.0
  expect moments.kurtosis() == Fraction(9)
}

test "a negative variance is rejected, however it's given" {
  expect Moments(Fraction(1), Fraction(-1, 1000)) fails :negative_variance
  expect Moments.from_powers(wholes([3, 8])) fails :negative_variance
  expect Moments.from_shape(Fraction(1), Fraction(-2)) fails :negative_variance
}

test "moments that no quantity has are rejected" {
  expect Moments(
    Fraction(1),
    Fraction(3),
    Fraction(6),
    Fraction(20999, 1000),
  ) fails :impossible_moments
  expect Moments(Fraction(1), Fraction(0), Fraction(1)) fails :impossible_moments
  expect Moments(Fraction(1), Fraction(0), Fraction(0), Fraction(1)) fails :impossible_moments
}

test "moments have to be the first two, three or four" {
  expect Moments.from_powers(List.filled(each(0, 1, 5), Fraction(1))) fails :wrong_moment_count
  expect Moments(Fraction(0), Fraction(1), fourth: Fraction(3)) fails :wrong_moment_count
}

test "a moment that wasn't given is unknown" {
  moments = Moments(Fraction(1), Fraction(3))
  expect moments.powers() == wholes([1, 4])
  expect moments.skewness() is none and moments.kurtosis() is none
}

test "a quantity that doesn't vary has every moment, but no shape" {
  moments = Moments(Fraction(2), Fraction(0))
  expect moments.powers() == wholes([2, 4, 8, 16])
  expect moments.deviation() == 0.0 and moments.skewness() is none and moments.kurtosis() is none
}

test "the deviation is found even if the variance is too large for a float" {
  deviation = Fraction.from_float(1e300) else panic("it's finite")
  expect Moments.from_shape(Fraction(0), deviation).deviation() == 1e300
  expect Moments.from_shape(Fraction(0), deviation.squared()).deviation() is none
}

test "a deviation of 0 is a quantity that doesn't vary" {
  expect Moments.from_shape(Fraction(2), Fraction(0)) == Moments(Fraction(2), Fraction(0))
}
