test "Cornish and Fisher's correction is used only where it's sound" {
  expect suits_cornish_fisher(0.0, 1.2) and suits_cornish_fisher(-1.0, 2.0)
  expect not suits_cornish_fisher(0.0, -1.2) and not suits_cornish_fisher(1.0, 1.5)
  expect not suits_cornish_fisher(0.0, 7.0)
}

test "Cornish and Fisher's curve is used just where it always rises" {
  (skewness, excess) = (F64(each(-7..=7)) / 5.0, F64(each(0..=15)) / 5.0 - 0.01)
  cubic = curves.cornish_fisher_cubic(skewness, excess)
  rises = (List.filled_by(4001, i => F64(i - 2000) / 10.0)).all(
    z => cubic[1] + 2.0 * cubic[2] * z + 3.0 * cubic[3] * z * z > 0.0
  )
  expect suits_cornish_fisher(skewness, excess) == rises
}
