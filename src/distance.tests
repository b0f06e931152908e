test "an absolute tolerance includes both of its edges" {
  expect is_within(:absolute(0.5), 10.0, each(9.5, 10.0, 10.5))
  expect not is_within(:absolute(0.5), 10.0, each(9.499, 10.501, -10.0))
}

test "a relative tolerance is a fraction of the query's position, on either side of zero" {
  sign = each(1.0, -1.0)
  expect is_within(:relative(0.25), sign * 100.0, sign * each(75.0, 125.0))
  expect not is_within(:relative(0.25), sign * 100.0, sign * each(74.9, 125.1))
  expect is_within(:relative(0.25), 0.0, 0.0) and not is_within(:relative(0.25), 0.0, 1e-9)
}

test "a gap too wide for a float isn't within any tolerance" {
  expect not is_within(:relative(2.0), 1e308, -1.7e308)
}
