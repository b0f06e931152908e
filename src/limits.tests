// The limits that README.md warns of, and what it says to do about each.
import ./comparison { Matching }
import ./component { Thresholds }
import ./library { Mixture }
import ./peak_list { PeakList }
import ./samples { amounts, in_units, library_of, shares, summary }

test "a fit loses a line beside a stronger one, which explain or a narrower tolerance finds" {
  library = library_of([[(10.0, 1.0), (20.0, 1.0)], [(10.15, 1.0)]])
  query = PeakList.of([(10.0, 10.0), (10.15, 3.0), (20.0, 10.0)])
  (wide, narrow) = (Matching.new(:absolute(0.2)), Matching.new(:absolute(0.1)))
  fit = library.fit(query, wide)
  expect summary(fit) == "10 x A; unexplained [(10.15, 3)]; missing []; misfit 0.2075"
  expect library.fit(query, wide, shift: :absolute(0.0)) == fit
  expect amounts(library.explain(query, wide).components) == [(0, 10.0), (1, 3.0)]
  expect summary(library.fit(query, narrow))
    == "10 x A + 3 x B; unexplained []; missing []; misfit 0"
}

test "a strong stray line hides a match, which a narrower max_shift or a given shift finds" {
  library = library_of([[(10.0, 1.0), (20.0, 1.0)]])
  query = PeakList.of([(10.0, 1.0), (11.0, 2.1), (20.0, 1.0)])
  wide = Matching.new(:absolute(0.2), max_shift: :absolute(2.0))
  expect library.search(query, wide).map(hit => (hit.shift.value(), hit.pairs.size)) == [(1.0, 1)]
  expect library.explain(query, wide) == Mixture { components: [], unexplained: query.peaks }
  expect summary(library.fit(query, wide))
    == "; unexplained [(10, 1), (11, 2.1), (20, 1)]; missing []; misfit 1"

  narrow = Matching.new(:absolute(0.2), max_shift: :absolute(0.5))
  expect amounts(library.explain(query, narrow).components) == [(0, 1.0)]
  for fit in [library.fit(query, narrow), library.fit(query, wide, shift: :absolute(0.0))] {
    expect summary(fit) == "1 x A; unexplained [(11, 2.1)]; missing []; misfit 0.8295"
  }
}

test "a right first hit's wobble loses another component, which a given shift finds" {
  library = library_of([[(10.0, 1.0)], [(20.0, 1.0), (30.0, 1.0)]])
  query = PeakList.of([(10.15, 5.0), (19.9, 1.0), (29.9, 1.0)])
  matching = Matching.new(:absolute(0.2), max_shift: :absolute(1.0))
  fit = library.fit(query, matching)
  expect fit.shift is :absolute(offset) and offset.round_to(4) == 0.15
  expect summary(fit) == "5 x A; unexplained [(19.9, 1), (29.9, 1)]; missing []; misfit 0.2722"
  expect summary(library.fit(query, matching, shift: :absolute(0.0)))
    == "5 x A + 1 x B; unexplained []; missing []; misfit 0"
  expect amounts(library.explain(query, matching).components) == [(0, 5.0), (1, 1.0)]
}

test "two measurements of one thing can use up a fit's max_components" {
  library = library_of([[(10.0, 1.0), (20.0, 1.1)], [(10.0, 1.1), (20.0, 1.0)], [(30.0, 1.0)]])
  query = PeakList.of([(10.0, 10.0), (20.0, 10.0), (30.0, 8.0)])
  (matching, two) = (Matching.new(:absolute(0.2)), Thresholds { max_components: 2 })
  expect summary(library.fit(query, matching, two))
    == "4.7619 x A + 4.7619 x B; unexplained [(30, 8)]; missing []; misfit 0.4924"
  expect amounts(library.explain(query, matching, two).components, places: 4)
    == [(0, 9.0909), (2, 8.0)]
  expect summary(library.fit(query, matching))
    == "4.7619 x A + 4.7619 x B + 8 x C; unexplained []; missing []; misfit 0"
}

test "faint noise makes an unknown line a large component of a fit, but not of explain" {
  library = library_of([[(10.0, 1.0), (20.0, 1.0), (30.0, 1.0)]])
  clean = PeakList.of([(10.0, 5.0)])
  noisy = PeakList.of([(10.0, 5.0), (20.0, 0.001), (30.0, 0.001)])
  matching = Matching.new(:absolute(0.2))
  expect library.fit(clean, matching).components.is_empty()
  fit = library.fit(noisy, matching)
  expect summary(fit)
    == "1.6673 x A; unexplained [(10, 3.3327)]; missing [(20, 1.6663), (30, 1.6663)]; misfit 0.8163"
  expect fit.components[0].coverage == 1.0 and shares(fit) == [0.3337]
  expect library.explain(each(clean, noisy), matching).components.is_empty()
}

test "a doublet isn't found in a query that merges it, unless the entry merges it too" {
  (query, matching) = (PeakList.of([(589.05, 2.0)]), Matching.new(:absolute(0.2)))
  split = library_of([[(589.0, 1.0), (589.1, 1.0)]])
  expect split.search(query, matching).map(hit => (hit.pairs.size, hit.score.round_to(4)))
    == [(1, 0.7071)]
  expect split.explain(query, matching).components.is_empty()
  expect split.fit(query, matching).components.is_empty()

  merged = library_of([[(589.05, 2.0)]])
  expect amounts(merged.explain(query, matching).components) == [(0, 1.0)]
  expect amounts(merged.fit(query, matching).components) == [(0, 1.0)]
}

test "an entry's peaks outside the measured range count as missing, unless they're left out" {
  (query, matching) = (PeakList.of([(20.0, 4.0), (40.0, 2.0)]), Matching.new(:absolute(0.2)))
  whole = library_of([[(20.0, 2.0), (40.0, 1.0), (70.0, 3.0)]])
  expect whole.explain(query, matching).components.is_empty()
  expect whole.fit(query, matching).components.is_empty()

  half = Thresholds { min_coverage: 0.5 }
  expect amounts(whole.explain(query, matching, half).components) == [(0, 2.0)]
  fit = whole.fit(query, matching, half)
  expect amounts(fit.components, places: 4) == [(0, 0.7143)]
  expect in_units(fit.missing, 1.0) == [(70.0, 2.1429)]

  trimmed = library_of([[(20.0, 2.0), (40.0, 1.0)]])
  expect amounts(trimmed.explain(query, matching).components) == [(0, 2.0)]
  expect amounts(trimmed.fit(query, matching).components, places: 4) == [(0, 2.0)]
}
