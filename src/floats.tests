test "the lowest float that passes is found from any guess" (limit: F64, guess: F64, edge: F64) {
  most = if limit.is_finite() { limit.abs() } else { F64.max_value() }
  expected: F64? = if edge <= most { max(edge, -most) } else { none }
  expect lowest_passing(most, guess, value => value >= edge) == expected
}

test "the search can cross the whole range of floats" {
  guess = each(F64.nan(), F64.infinity(), -F64.infinity(), 0.0)
  edge = each(-F64.max_value(), -5e-324, 0.0, 0.1, F64.max_value())
  expect lowest_passing(F64.max_value(), guess, value => value >= edge) == edge
}
