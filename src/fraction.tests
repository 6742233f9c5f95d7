type Divisor = i16 where it != 0

test "a fraction is kept in its lowest terms, with its sign on top" (top: i16, bottom: Divisor) {
  fraction = Fraction(top, bottom)
  common = Int(top).gcd(bottom) * Int(bottom).sign()
  expect fraction.numerator.to_int() == Int(top) / common
  expect fraction.denominator.to_int() == Int(bottom) / common
}

test "arithmetic gives the school answers" {
  expect Fraction(1, 6).add(Fraction(1, 3)) == Fraction(1, 2)
  expect Fraction(1, 6).sub(Fraction(1, 2)) == Fraction(-1, 3)
  expect Fraction(2, 3).mul(Fraction(-9, 4)) == Fraction(-3, 2)
  expect Fraction(2, 3).div(Fraction(-4, 9)) == Fraction(-3, 2)
  expect Fraction(-2, 3).squared() == Fraction(4, 9)
  expect Fraction(5, 6).times(3) == Fraction(5, 2)
}

test "nothing overflows" {
  huge = Fraction(Int.min_value(), 3).squared().squared()
  expect huge.add(Fraction(1, 7)).sub(huge) == Fraction(1, 7)
}

test "floor and ceil round down and up" (top: i16, bottom: Divisor) {
  fraction = Fraction(top, bottom)
  expect fraction.floor() == Fraction(Int(top).floor_div(bottom))
  expect fraction.ceil() == Fraction(-(-Int(top)).floor_div(bottom))
  expect fraction.is_whole() == (Int(top) % bottom == 0)
}

test "fractions are ordered by value" {
  expect Fraction(2, 7).is_below(Fraction(1, 3)) and not Fraction(1, 3).is_below(Fraction(2, 6))
  expect Fraction(-1, 2).min(Fraction(-1, 3)) == Fraction(-1, 2)
  expect Fraction(-1, 2).max(Fraction(-1, 3)) == Fraction(-1, 3)
}
