type Divisor = i16 where it != 0

test "a fraction is kept in its lowest terms, with its sign on top" (top: i16, bottom: Divisor) {
  fraction = Fraction(top, bottom)
  common = Int(top).gcd(bottom) * Int(bottom).sign()
  expect fraction.numerator.to_int() == Int(top) / common
  expect fraction.denominator.to_int() == Int(bottom) / common
}

test "arithmetic gives the school answers" {
  expect Fraction(1, 6).add(Fraction(1, 3)) == Fraction(1, 2)
  expect Fraction(1, 6).sub(Fraction(1, 2)) == Fraction(-1, 3)
  expect Fraction(2, 3).mul(Fraction(-9, 4)) == Fraction(-3, 2)
  expect Fraction(2, 3).div(Fraction(-4, 9)) == Fraction(-3, 2)
  expect Fraction(-2, 3).squared() == Fraction(4, 9)
  expect Fraction(5, 6).times(3) == Fraction(5, 2)
}

test "nothing overflows" {
  huge = Fraction(Int.min_value(), 3).squared().squared()
  expect huge.add(Fraction(1, 7)).sub(huge) == Fraction(1, 7)
}

type Power = Int where 0 <= it <= 40

// These have few primes, so that they often share long divisors.
fn product_of(powers: [Power; 3]) -> Integer {
  var product = Integer.from_int(1)
  for at, prime in [2, 3, 10_007] {
    product = product.mul(Integer.from_int(prime).pow(powers[at]))
  }

  product
}

test "long fractions get the school answers, in their lowest terms" (powers: [[Power; 3]; 4]) {
  (a, b) = (product_of(powers[0]).mul_int(each(-1, 0, 5)), product_of(powers[1]))
  (c, d) = (product_of(powers[2]).mul_int(each(-7, 0, 1)), product_of(powers[3]))
  (x, y) = (Fraction.of_integers(a, b), Fraction.of_integers(c, d))
  expect x.add(y) == Fraction.of_integers(a.mul(d).add(c.mul(b)), b.mul(d))
  expect x.add(y).sub(y) == x
  expect x.mul(y) == Fraction.of_integers(a.mul(c), b.mul(d))
  expect y.is_zero() or x.div(y) == Fraction.of_integers(a.mul(d), b.mul(c))
}

test "floor and ceil round down and up" (top: i16, bottom: Divisor) {
  fraction = Fraction(top, bottom)
  expect fraction.floor() == Fraction(Int(top).floor_div(bottom))
  expect fraction.ceil() == Fraction(-(-Int(top)).floor_div(bottom))
  expect fraction.is_whole() == (Int(top) % bottom == 0)
}

test "a root is rounded down" (top: u16, bottom: Divisor) {
  fraction = Fraction(top, Int(bottom).abs())
  root = fraction.floor_sqrt()
  expect root.is_whole() and not fraction.is_below(root.squared())
  expect fraction.is_below(root.add(Fraction(1)).squared())
}

test "fractions are ordered by value" {
  expect Fraction(2, 7).is_below(Fraction(1, 3)) and not Fraction(1, 3).is_below(Fraction(2, 6))
  expect Fraction(-1, 2).min(Fraction(-1, 3)) == Fraction(-1, 2)
  expect Fraction(-1, 2).max(Fraction(-1, 3)) == Fraction(-1, 3)
}

test "whole numbers, ratios and decimals are read exactly" {
  expect Fraction.parse("+12") == Fraction(12)
  expect Fraction.parse("-6/8") == Fraction(-3, 4)
  expect Fraction.parse("0.35") == Fraction(7, 20)
  expect Fraction.parse("-.5") == Fraction(-1, 2)
}

test "other text isn't a fraction" {
  text = each("", ".", "-", "1/0", "1/-2", "1/2/3", "1.5/2", ".-5", "1.2.3", " 1", "1e3", "/2")
  expect Fraction.parse(text) is none
}

test "a fraction reads back from its text" (top: Int, bottom: Divisor) {
  fraction = Fraction(top, bottom)
  expect Fraction.parse("{fraction}") == fraction and Fraction.read("{fraction}") == fraction
}

test "a decimal is rounded as asked" {
  expect Fraction(2, 3).to_fixed(2) == "0.67"
  expect Fraction(1, 3000).to_fixed(2, :ceiling) == "0.01"
  expect Fraction(-1, 3000).to_fixed(2) == "0.00"
  expect Fraction(-101, 8).to_fixed(2) == "-12.62"
  expect Fraction(5, 2).to_fixed(0) == "2"
}

test "exact text is a decimal if that ends, and otherwise a fraction" {
  expect Fraction(0).to_exact_text() == "0"
  expect Fraction(-300).to_exact_text() == "-300"
  expect Fraction(1436, 10).to_exact_text() == "143.6"
  expect Fraction(-1, 1024).to_exact_text() == "-0.0009765625"
  expect Fraction(3, 3125).to_exact_text() == "0.00096"
  expect Fraction(431, 3).to_exact_text() == "431/3"
  expect Fraction(-1, 30).to_exact_text() == "-1/30"
}

type Exponent = Int where 0 <= it <= 18

test "exact text reads back, and has no zero to spare" (top: Int, twos: Exponent, fives: Exponent) {
  other_factor = each(1, 7)
  fraction = Fraction(top, 2.pow(twos) * 5.pow(fives) * other_factor)
  text = fraction.to_exact_text()
  expect Fraction.parse(text) == fraction
  expect text.has('/') == (top % other_factor != 0)
  expect not (text.has('.') and text.ends_with("0")) and not text.ends_with(".")
}

test "a float comes back unchanged" (number: F64) {
  expect Fraction.from_float(number)?.to_float() == if number.is_finite() { number } else { none }
}

test "a float's value is exact" {
  expect Fraction.from_float(-0.375) == Fraction(-3, 8)
  expect Fraction.from_float(0.1) == Fraction(3602879701896397, 1 << 55)
  expect Fraction.from_float(F64.from_bits(1))?.to_float() == F64.from_bits(1)
}

test "a saved fraction reads back, however long it is" {
  text = "1/1{"0".repeat(6000)}"
  expect Fraction.parse(text) is none
  expect Fraction.read_saved(text) is some(saved) and "{saved}" == text
}
