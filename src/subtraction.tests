fn with_strengths(strengths: [F64]) -> PeakList {
  PeakList.of(List.filled_by(strengths.size, index => (F64(index), strengths[index])))
}

fn first_pairs(count: Size) -> List<Pair> {
  List.filled_by(count, index => Pair { query: index, entry: index })
}

fn amount_of(entry: [F64], query: [F64]) -> F64 {
  fitted_amount(with_strengths(query), with_strengths(entry), first_pairs(entry.size))
}

test "a peak that something else adds to doesn't inflate the amount" {
  expect amount_of([10.0, 4.0, 3.0], query: [500.0, 8.0, 6.0]) == 2.0
  expect amount_of([1.0, 1.0], query: [9.0, 2.0]) == 2.0
}

test "a tie between one strong peak and several weak ones goes to the lower ratio" {
  unit = F64(each(1..50)) / 7.0
  expect amount_of([unit, unit, 4.0 * unit], query: [4.0, 4.0, 19.0]) == 4.0 / unit
  expect amount_of([unit, unit, 4.0 * unit], query: [7.0, 7.0, 16.0]) == 4.0 / unit
  expect amount_of([unit, unit, unit, 9.0 * unit], query: [4.0, 4.0, 4.0, 99.0]) == 4.0 / unit
}

test "faint peaks don't outvote a strong one" {
  expect amount_of([100.0, 1.0, 1.0], query: [200.0, 0.5, 0.7]) == 2.0
  expect amount_of([100.0], query: [200.0]) == 2.0
}

test "subtraction stops at 0, and leaves unpaired peaks alone" {
  query = with_strengths([5.0, 1.0, 2.0])
  left = subtract(query, query, with_strengths([1.0, 1.0, 1.0]), first_pairs(2), 3.0)
  expect left.peaks == with_strengths([2.0, 0.0, 2.0]).peaks
  expect share_removed(query, query, left, first_pairs(2)).is_near(0.5, 1e-15)
}

test "rounding error isn't left behind as a peak, but a faint remainder is" {
  query = with_strengths([0.1 + 0.2, 0.3000003])
  left = subtract(query, query, with_strengths([1.0, 1.0]), first_pairs(2), 0.3)
  expect left.peaks[0].strength == 0.0 and left.peaks[1].strength.is_near(3e-7, 1e-15)
}

test "beside a strong peak, only a remainder as faint as its rounding error is removed" {
  query = with_strengths([1.01e-12, 2e-12, 1e-20, 1.0])
  left = subtract(query, query, with_strengths([1.0, 1.0]), first_pairs(2), 1e-12)
  expect left.peaks == with_strengths([0.0, 1e-12, 1e-20, 1.0]).peaks
}

test "the largest strengths can be subtracted" {
  query = with_strengths([1.5e308, 1.5e308])
  left = subtract(query, query, query, first_pairs(1), 4.0)
  expect left.peaks == with_strengths([0.0, 1.5e308]).peaks
  expect share_removed(query, query, left, first_pairs(1)) == 0.5
}
