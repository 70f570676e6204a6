test "an error that equals the tolerance is within it" {
  expect is_within(30, 30) and is_within(-30, 30) and is_within(0, 0)
  expect not is_within(31, 30) and not is_within(-31, 30)
}

test "an allowance is rounded down, and an exact root isn't" {
  // In floats, 3 * sqrt(0.49) is just under 2.1.
  expect Tolerance.per_root_km(30, none).allowance(490) == 21
  expect Tolerance.per_root_km(30, none).allowance(489) == 20
  expect Tolerance.per_root_km(1, none).allowance(2) == 0
  expect Tolerance.per_root_km(1000, none).allowance(1_000_000_000) == 1_000_000
  expect Tolerance.per_root_km(1000, none).allowance(999_999_999) == 999_999
}

test "the least allowance only lifts those below it, and a flat one ignores the length" {
  expect Tolerance.per_root_km(40, 20).allowance(40) == 20
  expect Tolerance.per_root_km(40, 20).allowance(2250) == 60
  expect Tolerance.flat(30).allowance(each(0, 40, 2250)) == 30
}
