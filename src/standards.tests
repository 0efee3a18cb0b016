test "the allowance is the expected errors and three standard deviations" {
  expect Standard {}.allowance(1000) == 19 and Standard {}.allowance(10_000) == 130
  expect Standard { error_rate: 0 }.allowance(1000) == 0
}

test "the allowance is rounded only once" {
  // 3.44 errors are expected in 344 markers, and three standard deviations make that 9.004.
  expect Standard {}.allowance(343) == 8 and Standard {}.allowance(344) == 9
}
