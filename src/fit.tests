import random
import ./samples {
  Peaks, bearing, fit_of, in_units, labels, library_of, misalignment, scores, shares, summary,
  unbalance,
}

const both_faults: Peaks = [(25.0, 5.6), (50.0, 1.0), (75.0, 0.4)]

test "a fit divides a shared peak between its components" {
  fit = fit_of([unbalance, misalignment], both_faults)
  expect summary(fit) == "5 x A + 1 x B; unexplained []; missing []; misfit 0"
  expect shares(fit) == [0.7143, 0.2857] and scores(fit) == [0.982, 0.6429]
  expect fit.components.all(found => found.coverage == 1.0)
  expect summary(fit_of([unbalance, misalignment], both_faults + [(120.0, 50.0)]))
    == "5 x A + 1 x B; unexplained [(120, 50)]; missing []; misfit 0.9936"
}

test "the least share is dropped, and the rest are refitted" {
  thresholds = each(Thresholds { max_components: 1 }, Thresholds { min_share: 0.3 })
  fit = fit_of([unbalance, misalignment], both_faults, thresholds)
  expect summary(fit) == "5.6 x A; unexplained [(50, 1), (75, 0.4)]; missing []; misfit 0.1889"
  expect shares(fit) == [0.8]
}

test "a fit with room for no components leaves the whole query" {
  fit = fit_of([unbalance, misalignment], both_faults, Thresholds { max_components: 0 })
  unexplained = PeakList.of(both_faults).peaks
  expect fit == Fit { shift: :absolute(0.0), components: [], unexplained, missing: [], misfit: 1.0 }
}

test "a fit isn't misled by an entry that resembles the whole mixture" {
  library = library_of([
    [(10.0, 1.0), (20.0, 1.0)],
    [(30.0, 1.0), (40.0, 1.0)],
    [(10.0, 1.0), (20.0, 1.0), (30.0, 1.0), (55.0, 0.3)],
  ])
  query = PeakList.of([(10.0, 2.0), (20.0, 2.0), (30.0, 1.5), (40.0, 1.5)])
  matching = Matching.new(:absolute(0.2))
  fit = library.fit(query, matching, each(Thresholds {}, Thresholds { min_share: 0.0 }))
  expect summary(fit) == "2 x A + 1.5 x B; unexplained []; missing []; misfit 0"
  mixture = library.explain(query, matching)
  expect mixture.components.map(found => (found.amount, found.label)) == [(2.0, "C")]
}

test "an unpaired peak lowers the amount and is missing, and a repeated entry changes nothing" {
  entry: Peaks = [(10.0, 2.0), (20.0, 2.0), (30.0, 1.0)]
  fit = fit_of(List.filled(each(1, 2), entry), [(10.0, 6.0), (20.0, 3.0)])
  expect summary(fit) == "2 x A; unexplained [(10, 2)]; missing [(20, 1), (30, 2)]; misfit 0.4472"
  expect fit.components.map(found => (found.index, found.coverage)) == [(0, 0.8)]
  expect shares(fit) == [0.7778]
}

test "no amount goes below 0" {
  fit = fit_of([[(10.0, 1.0)], [(10.0, 1.0), (20.0, 1.0)]], [(10.0, 1.0), (20.0, 3.0)])
  expect summary(fit) == "2 x B; unexplained [(20, 1)]; missing [(10, 1)]; misfit 0.4472"
}

test "a fit leaves out an entry that needs a shift of its own" {
  library = library_of([misalignment, bearing, [(400.0, 1.0)]])
  query = PeakList.of([
    (25.5, 1.2),
    (51.0, 2.0),
    (76.5, 0.8),
    (91.392, 1.0),
    (182.784, 0.7),
    (274.176, 0.4),
    (388.0, 1.0),
  ])
  matching = Matching.new(:relative(0.003), max_shift: :relative(0.05))
  fit = library.fit(query, matching)
  expect fit.shift is :relative(fraction) and fraction.is_near(0.02, 1e-12)
  expect summary(fit) == "2 x A + 1 x B; unexplained [(388, 1)]; missing []; misfit 0.3384"
  fan = library.explain(query, matching).components[2]
  expect fan.label == "C" and fan.shift.value().is_near(-0.03, 1e-12)
}

test "the shift is that of the first hit that meets the thresholds" {
  library = library_of([
    [(10.0, 1.0), (500.0, 1.0)],
    [(30.0, 2.0), (60.0, 1.0)],
    [(40.0, 2.0), (60.0, 1.0)],
  ])
  query = PeakList.of([(11.0, 20.0), (29.5, 10.5), (39.5, 4.5)])
  matching = Matching.new(:absolute(0.2), max_shift: :absolute(2.0))
  expect library.search(query, matching)[0].label == "A"
  fit = library.fit(query, matching)
  expect fit.shift == :absolute(-0.5) and shares(fit) == [0.2286, 0.0571]
  expect summary(fit)
    == "4 x B + 1 x C; unexplained [(11, 20), (29.5, 2.5), (39.5, 2.5)]; "
      + "missing [(59.5, 5)]; misfit 0.9081"
  expect library.fit(query, matching, Thresholds { max_components: 0 }).shift == fit.shift
}

test "with no good hit there are no components, even if an entry would do with no shift" {
  library = library_of([[(10.0, 1.0), (20.0, 1.0)]])
  query = PeakList.of([(10.0, 1.0), (11.0, 9.0), (20.0, 1.0)])
  expect labels(library.fit(query, Matching.new(:absolute(0.2)))) == "A"
  fit = library.fit(query, Matching.new(:absolute(0.2), max_shift: :relative(0.2)))
  expect fit.shift == :relative(0.0) and fit.components.is_empty() and fit.misfit == 1.0
}

test "a query with no strength has a misfit of 0, and one with no library has 1" {
  for fit in [fit_of([unbalance], []), fit_of([unbalance, []], [(25.0, 0.0)])] {
    expect summary(fit) == "; unexplained []; missing []; misfit 0"
  }

  expect summary(fit_of([], unbalance)) == "; unexplained [(25, 1)]; missing []; misfit 1"
}

test "a candidate that was at 0 can be a component once another is dropped" {
  entries: List<Peaks> = [[(10.0, 1.0)], [(20.0, 1.0)], [(10.0, 1.0), (20.0, 1.0), (30.0, 0.1)]]
  query = [(10.0, 1.0), (20.0, 1.0)]
  expect labels(fit_of(entries, query)) == "AB"
  expect labels(fit_of(entries, query, Thresholds { max_components: 1 })) == "C"
}

test "a faint peak that only a dropped candidate pairs is unexplained in full" {
  (entries, query) = ([unbalance, [(70.0, 1.0)]], [(25.0, 1.0), (70.0, 1e-30)])
  expect fit_of(entries, query).unexplained == [Peak { position: 70.0, strength: 1e-30 }]
  expect labels(fit_of(entries, query, Thresholds { min_share: 0.0 })) == "AB"
}

test "both lists leave out a paired peak's difference that's within the cutoffs" {
  (offset, hum, count) = each((1e-9, 1.0, 0), (3e-9, 1.0, 1), (1e-6, 1e7, 0), (3e-6, 1e7, 1))
  query = [(10.0, 1.0), (20.0, 1.0 + offset), (120.0, hum)]
  fit = fit_of([[(10.0, 1.0), (20.0, 1.0)]], query, Thresholds { min_share: 0.0 })
  expect fit.missing.size == count and fit.unexplained.size == count + 1
}

test "a fit finds a trace that shares a peak with a strong component" {
  faint = each(1e-4, 1e-8, 1e-12)
  query = [(25.0, 0.6), (50.0, 1.0), (75.0, 0.4 + faint), (90.0, faint)]
  fit = fit_of([misalignment, [(75.0, 1.0), (90.0, 1.0)]], query, Thresholds { min_share: 0.0 })
  expect labels(fit) == "AB" and fit.components[1].amount.is_near(faint, 1e-15)
  expect fit.unexplained.is_empty() and fit.missing.is_empty()
}

test "a fit refuses a threshold that isn't a fraction" {
  bad = each(-0.1, 50.0, F64.nan())
  expect fit_of([], [], Thresholds { min_score: bad }) fails :bad_threshold
  expect fit_of([], [], Thresholds { min_coverage: bad }) fails :bad_threshold
  expect fit_of([], [], Thresholds { min_share: bad }) fails :bad_threshold
}

test "an amount that no float holds fails a fit, unless it's dropped" {
  (ours, theirs) = each((1e200, 1e-200), (1e-200, 1e200), (2e-301, 3e22))
  (entries, query) = ([unbalance, [(70.0, theirs)]], [(25.0, 2.0 * ours), (70.0, ours)])
  expect fit_of(entries, query) fails :amount_out_of_range(1)
  expect labels(fit_of(entries, query, Thresholds { min_share: 0.5 })) == "A"
}

test "a missing strength that no float holds is infinite" {
  query = List.filled_by(16, at => (F64(at), 1.7e308))
  entry = List.filled_by(16, at => (F64(at), 1.0)) + [(99.0, 4.0)]
  fit = fit_of([entry], query)
  expect fit.missing == [Peak { position: 99.0, strength: F64.infinity() }]
  expect fit.misfit.is_near(F64(0.5).sqrt(), 1e-15)
}

test "a missing position that no float holds is infinite" {
  sign = each(1.0, -1.0)
  library = library_of([[(100.0, 2.0), (sign * 1.7e308, 1.0)]])
  matching = Matching.new(:absolute(0.2), max_shift: :relative(0.5))
  fit = library.fit(PeakList.of([(125.0, 5.0)]), matching)
  expect in_units(fit.missing, 1.0) == [(sign * F64.infinity(), 2.0)]
}

// Twelve entries each have most of the same thirty peaks.
test "a noiseless mixture of three related spectra is recovered, beside any hum" (seed: u32) {
  var rng = random.new(seed), library = Library.new(), totals = List.filled(30, 0.0)
  recipe = List.filled_by(12, index => if index % 4 == 1 { 1.0 + rng.float() } else { 0.0 })
  for amount in recipe {
    strengths = List.filled_by(30, _ => if rng.chance(0.8) { 0.2 + rng.float() } else { 0.0 })
    for at, strength in strengths { totals[at] += amount * strength }
    library.add("relative", PeakList.of(List.filled_by(30, at => (F64(10 * at), strengths[at]))))
  }

  peaks = List.filled_by(30, at => (F64(10 * at) + 1.5, totals[at]))
  matching = Matching.new(:absolute(0.2), max_shift: :absolute(2.0))
  for (hum, min_share) in [(0.0, 0.01), (0.0, 0.0), (100.0, 0.01), (1e30, 0.0)] {
    fit = library.fit(PeakList.of(peaks + [(-50.0, hum)]), matching, Thresholds { min_share })
    expect fit.shift.value().is_near(1.5, 1e-12) and fit.components.size == 3
    expect fit.components.all(found => found.amount.is_near(recipe[found.index], 1e-13))
    expect fit.missing.is_empty() and fit.unexplained.size == Int(hum > 0.0)
  }
}

// Two faults at a shift of 2%, and a neighboring machine's line that looks like unbalance at -3%.
const beside_neighbor: Peaks = [
  (24.25, 5.0),
  (25.5, 1.2),
  (51.0, 2.0),
  (76.5, 0.8),
  (91.392, 1.0),
  (182.784, 0.7),
  (274.176, 0.4),
]

fn pump_fit(shift: Distance?, thresholds: Thresholds = Thresholds {}) -> Fit {
  library = library_of([unbalance, misalignment, bearing])
  matching = Matching.new(:relative(0.003), max_shift: :relative(0.05))
  library.fit(PeakList.of(beside_neighbor), matching, thresholds, shift)
}

test "a given shift is used in place of the first hit's, and isn't refined" {
  shift = Distance.relative(each(0.02, 0.021))
  fit = pump_fit(shift)
  expect summary(fit) == "2 x B + 1 x C; unexplained [(24.25, 5)]; missing []; misfit 0.874"
  expect shares(fit) == [0.3604, 0.1892]
  expect fit.shift == shift and fit.components.all(found => found.shift == shift)
}

test "with no shift given, a neighbor's line leads, and giving that shift changes nothing" {
  fit = pump_fit(none)
  expect fit.shift is :relative(fraction) and fraction.is_near(-0.03, 1e-12)
  expect summary(fit) == "5 x A; unexplained {beside_neighbor[1..]}; missing []; misfit 0.486"
  expect shares(fit) == [0.4505]
  expect pump_fit(fit.shift) == fit
}

test "a given shift is reported even if there are no components" {
  (shift, unexplained) = (Distance.relative(0.04), PeakList.of(beside_neighbor).peaks)
  expect pump_fit(shift) == Fit { shift, components: [], unexplained, missing: [], misfit: 1.0 }
}

test "the least share is dropped at a given shift" {
  thresholds = each(Thresholds { max_components: 1 }, Thresholds { min_share: 0.2 })
  fit = pump_fit(:relative(0.02), thresholds)
  expect summary(fit).starts_with("2 x B;")
  expect fit.unexplained == PeakList.of(beside_neighbor[..1] + beside_neighbor[4..]).peaks
}

test "a shift that isn't finite is refused, but a bad threshold comes first" {
  bad = each(F64.nan(), F64.infinity(), -F64.infinity())
  shift = each(Distance.relative(bad), Distance.absolute(bad))
  expect pump_fit(shift) fails :bad_shift
  expect pump_fit(shift, Thresholds { min_share: 2.0 }) fails :bad_threshold
  matching = Matching.new(:relative(0.003), max_shift: shift.with_value(0.05))
  expect Library.new().fit(PeakList.of(beside_neighbor), matching, shift: shift) fails :bad_shift
}

test "a given shift has to be within max_shift, and of its kind" {
  sign = each(1.0, -1.0)
  expect pump_fit(:relative(sign * 0.05)).shift == :relative(sign * 0.05)
  expect pump_fit(:relative(sign * each(F64(0.05).nextafter(1.0), 1.0, 2.0))) fails :bad_shift
  expect pump_fit(:absolute(sign * 0.01)) fails :bad_shift
}

test "a refused shift's message says what's wanted" {
  expect "{CantExplain.bad_shift}"
    == "the shift must be a finite number, within max_shift, and of the same kind unless it's 0"
}

test "a given shift may be negative, and moves the unpaired peaks that are missing" {
  library = library_of([[(10.0, 2.0), (20.0, 2.0), (30.0, 1.0)]])
  matching = Matching.new(:absolute(0.2), max_shift: :absolute(2.0))
  fit = library.fit(PeakList.of([(9.5, 6.0), (19.5, 3.0)]), matching, shift: :absolute(-0.4))
  expect summary(fit)
    == "2 x A; unexplained [(9.5, 2)]; missing [(19.5, 1), (29.6, 2)]; misfit 0.4472"
  expect fit.components[0].coverage == 0.8 and shares(fit) == [0.7778]
}

test "a given shift of 0 finds an entry that no hit of a search would" {
  library = library_of([[(10.0, 1.0), (20.0, 1.0)]])
  query = PeakList.of([(10.0, 1.0), (11.0, 10.0), (20.0, 1.0)])
  matching = Matching.new(:absolute(0.2), max_shift: :absolute(2.0))
  expect library.fit(query, matching).components.is_empty()
  fit = library.fit(query, matching, shift: :absolute(0.0))
  expect summary(fit) == "1 x A; unexplained [(11, 10)]; missing []; misfit 0.9901"
  expect fit.components[0].coverage == 1.0 and shares(fit) == [0.1667]
}

test "a shift of 0 of either kind is within any max_shift, and is reported as it was given" {
  limit = each(Distance.absolute(0.0), Distance.absolute(2.0), Distance.relative(0.05))
  shift = each(Distance.absolute(0.0), Distance.relative(0.0), Distance.relative(-0.0))
  library = library_of([unbalance, misalignment])
  fit = library.fit(PeakList.of(both_faults), Matching.new(:absolute(0.2), limit), shift: shift)
  expect summary(fit) == "5 x A + 1 x B; unexplained []; missing []; misfit 0"
  expect fit.shift == shift and fit.components.all(found => found.shift == shift)
}
