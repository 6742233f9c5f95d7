type Sixths = Int where 1 <= it <= 30

test "a number is rounded up to a multiple, and a multiple stays" {
  expect round_up(Fraction(481), Fraction(15)) == Fraction(495)
  expect round_up(Fraction(495), Fraction(15)) == Fraction(495)
  expect round_up(Fraction(-1, 2), Fraction(1, 3)) == Fraction(-1, 3)
}

test "the search finds the least multiple from any guess" (need: Int, guess: Int, sixths: Sixths) {
  step = Fraction(sixths, 6)
  found = least_multiple(step, Fraction(guess, 5), x => not x.is_below(Fraction(need, 6)))
  expect found == step.times(need.ceil_div(sixths))
}
