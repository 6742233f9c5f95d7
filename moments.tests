test "a refusal says what's wrong" {
  expect "{Problem.shared_source("pace")}"
    == "both values depend on \"pace\", so they aren't independent"
  expect "{Problem.wrong_total_chance(Fraction(99, 100))}"
    == "the chances add up to 99/100, and not to 1"
}
