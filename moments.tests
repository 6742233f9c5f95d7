test "a refusal says what's wrong" {
  expect "{Problem.shared_source("pace")}"
    == "both values depend on \"pace\", so they aren't independent"
  expect "{Problem.wrong_total_chance(Fraction(99, 100))}"
    == "the chances add up to 99/100, and not to 1"
  expect "{Problem.risk_out_of_range}" == "a risk has to be at least 0, and below 1"
  expect "{Problem.step_not_positive}" == "a step has to be positive"
  expect "{Problem.risk_never_zero}"
    == "a risk of 0 can't be guaranteed on this side of the quantity"
}
