import ./generators { Sketch, Width, drawn }
import ./model { best_score, plain_score, rounding }

test "a tolerance that isn't a length is refused" {
  bad = each(-0.1, F64.nan(), F64.infinity())
  expect Matching.new(:absolute(bad)) fails :tolerance
  expect Matching.new(:relative(bad)) fails :tolerance
}

test "a limit on the shift is refused if it isn't a length, or could reorder the peaks" {
  bad = each(-0.1, F64.nan(), F64.infinity())
  expect Matching.new(:absolute(1.0), max_shift: :absolute(bad)) fails :max_shift
  expect Matching.new(:absolute(1.0), max_shift: :relative(each(bad, 1.0))) fails :max_shift
}

test "unpaired peaks on either side lower the score" {
  query = PeakList.of([(10.0, 3.0), (20.0, 4.0)])
  entry = PeakList.of([(20.1, 12.0), (30.0, 5.0)])
  found = compare(query, entry, Matching.new(:absolute(0.2)))
  expect found.pairs == [Pair { query: 1, entry: 0 }]
  expect found.score.is_near(4.0 / 5.0 * 12.0 / 13.0, rounding)
}

test "rounding decides a pair at the edge of the tolerance, but not with half a step more" {
  entry = PeakList.of([(589.0, 1.0)])
  (at_edge, beyond) = (PeakList.of([(589.2, 1.0)]), PeakList.of([(589.3, 1.0)]))
  expect compare(at_edge, entry, Matching.new(:absolute(0.2))).score == 0.0
  expect compare(at_edge, entry, Matching.new(:absolute(0.25))).score == 1.0
  expect compare(beyond, entry, Matching.new(:absolute(0.25))).score == 0.0
}

test "peaks at one position pair weakest first, even where that costs score" {
  query = PeakList.of([(10.0, 1.0), (10.0, 2.0)])
  entry = PeakList.of([(10.0, 2.0), (10.1, 1.0)])
  expect compare(query, entry, Matching.new(:absolute(0.2))).score.is_near(0.8, rounding)
}

test "a list with nothing to pair scores 0" {
  blank = PeakList.of(if each(true, false) { [] } else { [(1.0, 0.0)] })
  other = PeakList.of([(1.0, each(0.0, 1.0))])
  matching = Matching.new(:absolute(1.0))
  expect compare(blank, other, matching).score == 0.0
  expect compare(other, blank, matching).score == 0.0
}

test "a list scores exactly 1 against itself" (sketch: Sketch, width: Width) {
  list = drawn(sketch + [(0, 1)])
  expect compare(list, list, Matching.new(width.distance())).score == 1.0
}

test "the score is the best cosine of any pairing" (a: Sketch, b: Sketch, width: Width) {
  (query, entry) = (drawn(a), drawn(b))
  found = compare(query, entry, Matching.new(width.distance()))
  expect found.score.is_near(best_score(query, entry, width.distance()), rounding)
  expect found.score.is_near(plain_score(query, entry, found.pairs), rounding)
}

test "a score's error grows only with the square root of the number of peaks" {
  size = each(100, 10_000)

  // Each faint peak is rounded up to the least weight, so their errors all add up.
  query = PeakList.of(List.filled_by(size, at => (F64(at), if at == 0 { 1.0 } else { 1e-30 })))
  entry = PeakList.of(List.filled_by(size, at => (F64(at), 1.0)))
  found = compare(query, entry, Matching.new(:absolute(0.0)))
  expect found.score.is_near(1.0 / F64(size).sqrt(), 1e-9 * F64(size).sqrt())
}
