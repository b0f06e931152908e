import ./generators {
  Blend, Sketch, Width, anything, blend, delicate_strength, drawn, drawn_library, drawn_thresholds,
  whole_strength,
}
import ./mixture_model { candidate, subtracted }
import ./model { is_close, is_good, is_same_match, moved, rounding, standing }
import ./samples { amounts }

// The first two share the peak at 30.
fn faults() -> Library {
  var library = Library.new()
  library.add("shaft", PeakList.of([(10.0, 4.0), (20.0, 2.0), (30.0, 2.0)]))
  library.add("bearing", PeakList.of([(30.0, 3.0), (47.0, 3.0), (71.0, 2.0)]))
  library.add("gear", PeakList.of([(200.0, 1.0), (225.0, 1.0), (250.0, 1.0)]))
  library
}

// Three of the shaft, half of the bearing, and a stray peak that's one of the gear's.
fn measured() -> PeakList {
  PeakList.of([(10.1, 12.0), (19.9, 6.0), (30.0, 7.5), (47.1, 1.5), (70.9, 1.0), (225.0, 2.0)])
}

fn labels_found(thresholds: Thresholds) -> List<Text> {
  mixture = faults().explain(measured(), Matching.new(:absolute(0.2)), thresholds)
  mixture.components.map(component => component.label)
}

test "components that share a peak are recovered, and a stray peak is left" {
  mixture = faults().explain(measured(), Matching.new(:absolute(0.2)))
  expect amounts(mixture.components) == [(0, 3.0), (1, 0.5)]
  expect mixture.unexplained == [Peak { position: 225.0, strength: 2.0 }]
  second = mixture.components[1]
  expect second.coverage == 1.0 and second.share.is_near(4.0 / 30.0, 1e-15)
  expect second.score.is_near(F64(5.5 / 9.5).sqrt(), rounding)
}

test "each threshold decides what's subtracted" {
  expect labels_found(Thresholds { min_score: 0.9 }) == ["shaft"]
  expect labels_found(Thresholds { min_share: 0.2 }) == ["shaft"]
  expect labels_found(Thresholds { min_coverage: 0.3 }) == ["shaft", "bearing", "gear"]
  expect labels_found(Thresholds { min_coverage: 1.0 }) == ["shaft", "bearing"]
  expect labels_found(Thresholds { max_components: 1 }) == ["shaft"]
  expect labels_found(Thresholds { max_components: 0 }).is_empty()
}

test "an entry with exactly half of its strength found meets a min_coverage of 0.5" {
  (a, b) = (F64(each(1..8)), F64(each(1..8)))
  var library = Library.new()
  library.add("half", PeakList.of([(1.0, a + b), (2.0, a), (3.0, b)]))
  thresholds = Thresholds { min_coverage: 0.5 }
  mixture = library.explain(PeakList.of([(1.0, 1.0)]), Matching.new(:absolute(0.0)), thresholds)
  expect mixture.components.size == 1
}

test "by default, an entry with a coverage of exactly 0.6 is a good match" {
  var library = Library.new()
  library.add("most", PeakList.of([(10.0, 3.0), (20.0, 2.0)]))
  mixture = library.explain(PeakList.of([(10.0, 6.0), (50.0, 1.0)]), Matching.new(:absolute(0.2)))
  expect mixture.components.map(found => (found.amount, found.coverage.round_to(9))) == [(2.0, 0.6)]
  expect mixture.unexplained == [Peak { position: 50.0, strength: 1.0 }]
}

test "an entry with a coverage of 0.55 is found only with a lower min_coverage" {
  var library = Library.new()
  library.add("over half", PeakList.of([(10.0, 11.0), (20.0, 9.0)]))
  (query, matching) = (PeakList.of([(10.0, 22.0)]), Matching.new(:absolute(0.2)))
  expect library.explain(query, matching).components.is_empty()
  mixture = library.explain(query, matching, Thresholds { min_coverage: 0.5 })
  expect mixture.components.map(found => (found.amount, found.coverage.round_to(9)))
    == [(2.0, 0.55)]
  expect mixture.unexplained.is_empty()
}

test "faint peaks that are missing count only for their strength" {
  var library = Library.new()
  library.add(
    "tail",
    PeakList.of(List.filled_by(2000, at => (F64(at), if at == 0 { 1.0 } else { 1e-30 }))),
  )
  mixture = library.explain(PeakList.of([(0.0, 1.0)]), Matching.new(:absolute(0.0)), Thresholds {
    min_coverage: 1.0,
  })

  expect mixture.components.map(found => found.coverage) == [1.0]
}

test "a threshold that isn't a fraction is refused" {
  bad = each(-0.1, 50.0, F64.nan())
  expect labels_found(Thresholds { min_score: bad }) fails :bad_threshold
  expect labels_found(Thresholds { min_coverage: bad }) fails :bad_threshold
  expect labels_found(Thresholds { min_share: bad }) fails :bad_threshold
}

test "a top hit that's mostly missing doesn't hide a good match below it" {
  query = PeakList.of([(10.0, 4.0), (20.0, 2.0), (30.0, 2.0), (225.0, 12.0)])
  matching = Matching.new(:absolute(0.2))
  expect faults().search(query, matching)[0].label == "gear"
  expect faults().explain(query, matching).components.map(found => found.label) == ["shaft"]
}

test "each component has its own shift" {
  query =
    PeakList.of([(11.0, 4.0), (21.0, 2.0), (31.0, 2.0), (198.0, 0.1), (223.0, 0.1), (248.0, 0.1)])
  mixture = faults().explain(query, Matching.new(:absolute(0.2), max_shift: :absolute(3.0)))
  expect mixture.components.map(found => found.shift.value().round_to(9)) == [1.0, -2.0]
  expect mixture.unexplained.is_empty()
}

test "with no entries or no peaks, there are no components" {
  matching = Matching.new(:absolute(0.2))
  expect Library.new().explain(measured(), matching)
    == Mixture { components: [], unexplained: measured().peaks }
  expect faults().explain(PeakList.of([(10.0, 0.0)]), matching)
    == Mixture { components: [], unexplained: [] }
}

test "an amount that no float can hold in full is a failure" {
  (ours, theirs) = each((1e200, 1e-200), (1e-200, 1e200), (2e-301, 3e22))
  var library = faults()
  library.add("extreme", PeakList.of([(1.0, theirs)]))
  expect library.explain(
    PeakList.of([(1.0, ours)]),
    Matching.new(:absolute(0.0)),
  ) fails :amount_out_of_range(3)
}

test "an amount needn't fit if its match is too faint to be good" {
  library = drawn_library([[(1, 1)], [(2, 5)]])
  query = PeakList.of([(1.0, 1.0), (2.0, each(1e-310, 5e-324))])
  mixture = library.explain(query, Matching.new(:absolute(0.0)))
  expect mixture.components.size == 1 and mixture.unexplained == [query.peaks[1]]
}

test "an amount needn't fit if it would remove next to nothing from a strong peak" {
  var library = drawn_library([[(1, 1), (2, 1), (3, 1)]])
  library.add("absent", PeakList.of([(7.0, 1e9), (8.0, 1e9)]))
  query = PeakList.of([(1.0, 1.0), (2.0, 1.0), (3.0, 1.0), (7.0, 1.0), (8.0, 1e-300)])
  mixture = library.explain(query, Matching.new(:absolute(0.0)))
  expect mixture.components.map(found => found.index) == [0]
}

// Follows the steps of `explain`, and at each has the model list the good matches.
fn expect_best_steps(
  library: Library,
  query: PeakList,
  matching: Matching,
  thresholds: Thresholds,
) {
  mixture = library.explain(query, matching, thresholds)
  var left = query, unused = List.filled_by(library.entries.size, index => Size(index))
  for step in 0..=mixture.components.size {
    good = unused
      .filter_map(index => candidate(library, index, query, left, matching))
      .filter(other => is_good(other, thresholds))
    should_stop = good.is_empty() or thresholds.max_components == step
    expect should_stop == (step == mixture.components.size)
    found = mixture.components.get(step) else break
    expect good.any(
      other => is_same_match(found, other) and found.share.is_near(other.share, 1e-12)
    )
    expect good.all(other => other.score <= found.score + rounding)

    // Rounding decides which scores are equal, and then the search's order does.
    first = standing(library, found.index, left, matching)
    for other in good {
      expect first <= standing(library, other.index, left, matching)
    }

    left = subtracted(query, left, library.entries[found.index].list, found.pairs, found.amount)
    unused.retain(index => index != found.index)
  }

  expect mixture.unexplained == left.peaks.filter(peak => peak.strength > 0.0)
}

test "each step takes the best good match, until there's none" (
  entries: List<Sketch>,
  sketch: Sketch,
  width: Width,
  limit: Width,
  seed: u32,
) {
  matching = Matching.new(width.distance(), limit.shift_limit())
  expect_best_steps(drawn_library(entries), drawn(sketch), matching, drawn_thresholds(seed))
}

test "each step takes the best good match from a true mixture" (
  seeds: (u32, u32),
  width: Width,
  limit: Width,
) {
  Blend { library, query } = blend(seeds.0, whole_strength)
  for matching in [
    Matching.new(:absolute(0.0)),
    Matching.new(width.distance(), limit.shift_limit()),
  ] {
    for thresholds in [Thresholds {}, drawn_thresholds(seeds.1)] {
      expect_best_steps(library, query, matching, thresholds)
    }
  }
}

test "each step takes the best match among faint peaks and near ties" (
  seed: u32,
  width: Width,
  limit: Width,
) {
  Blend { library, query } = blend(seed, delicate_strength)
  expect_best_steps(library, query, Matching.new(:absolute(0.0)), anything)
  expect_best_steps(library, query, Matching.new(width.distance(), limit.shift_limit()), anything)
}

test "subtracting the components by hand leaves the unexplained peaks" (
  entries: List<Sketch>,
  sketch: Sketch,
  width: Width,
  limit: Width,
) {
  (library, query) = (drawn_library(entries), drawn(sketch))
  mixture = library.explain(query, Matching.new(width.distance(), limit.shift_limit()), anything)
  var left = copy query.peaks
  for found in mixture.components {
    expect mixture.components.count(other => other.index == found.index) == 1
    var removed = 0.0
    for pair in found.pairs {
      partner = library.entries[found.index].list.peaks[pair.entry]
      edit peak = left[pair.query]
      expect is_close(width.distance(), peak.position, moved(partner.position, found.shift))
      taken = min(peak.strength, found.amount * partner.strength)
      peak.strength -= taken
      removed += taken
    }

    expect found.share.is_near(removed / query.peaks.sum(peak => peak.strength), 1e-12)
  }

  left.retain(peak => peak.strength > 1e-12)
  expect mixture.unexplained.size == left.size
  for at, peak in mixture.unexplained {
    expect peak.position == left[at].position and peak.strength.is_near(left[at].strength, 1e-12)
  }
}
