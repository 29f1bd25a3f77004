test "short spans are measured as finely after ten years as at first" {
  start = beginning.plus(each(0, 86_400, 315_360_000)).plus(0.9)
  span: F32 = each(-10, -0.4, 0, 0.001, 0.35, 2.5)
  expect (start.plus(span).seconds_since(start) - span).abs() < 0.00001
}

expect beginning.plus(315_360_000).plus(61.25).seconds_past_the_hour() == 61.25
