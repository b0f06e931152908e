// Scales a query's strengths, for `compare`, `search`, `explain` and `fit`. Whole strengths come
// first, and then those in which rounding matters: faint peaks beside strong ones, and near ties.
import ./comparison { Matching, compare }
import ./component { CantExplain, Thresholds }
import ./generators {
  Blend, Scale, Sketch, Width, anything, blend, delicate_strength, drawn, drawn_library,
  drawn_thresholds, whole_strength,
}
import ./library { Library }
import ./mixture_model { subtracted }
import ./model { plain_score, rounding, tabled_score }
import ./peak_list { PeakList, greatest_strength }
import ./samples { Peaks, fit_of, labels, scores, shares, summary }

test "scaling a query leaves its score unchanged" (
  a: Sketch,
  b: Sketch,
  width: Width,
  limit: Width,
  scale: Scale,
) {
  matching = Matching.new(width.distance(), limit.shift_limit())
  scaled = compare(drawn(a, scale.factor()), drawn(b), matching)
  expect scaled == compare(drawn(a), drawn(b), matching)
}

test "scaling a query leaves its ranking unchanged" (
  entries: List<Sketch>,
  sketch: Sketch,
  width: Width,
  limit: Width,
  scale: Scale,
) {
  library = drawn_library(entries)
  matching = Matching.new(width.distance(), limit.shift_limit())
  expect library.search(drawn(sketch, scale.factor()), matching)
    == library.search(drawn(sketch), matching)
}

test "scaling a query scales its amounts, and leaves its components' scores unchanged" (
  entries: List<Sketch>,
  sketch: Sketch,
  width: Width,
  limit: Width,
  scale: Scale,
) {
  library = drawn_library(entries)
  matching = Matching.new(width.distance(), limit.shift_limit())
  plain = library.explain(drawn(sketch), matching, anything)
  scaled = library.explain(drawn(sketch, scale.factor()), matching, anything)
  expect scaled.components.size == plain.components.size
  expect scaled.unexplained.size == plain.unexplained.size
  for at, found in scaled.components {
    expected = plain.components[at]
    expect found.index == expected.index and found.score.is_near(expected.score, rounding)
    expect (found.amount / scale.factor()).is_near(expected.amount, 1e-12)
  }
}

test "a component of exactly 1% is found at every scale" {
  scale = F64(each(1..100)) / 7.0
  library = drawn_library([[(1, 1)], [(2, 1)]])
  query = PeakList.of([(1.0, 99.0 * scale), (2.0, scale)])
  expect library.explain(query, Matching.new(:absolute(0.0))).components.size == 2
}

test "a trace that shares a peak with a strong component leaves nothing at any scale" {
  scale = F64(each(1..100)) / 7.0
  faint = each(1e-4, 1e-7, 1e-8)
  library = drawn_library([[(1, 1), (2, 1), (3, 1)], [(3, 1), (4, 1)]])
  query =
    PeakList.of([(1.0, scale), (2.0, scale), (3.0, (1.0 + faint) * scale), (4.0, faint * scale)])
  mixture = library.explain(query, Matching.new(:absolute(0.0)), Thresholds { min_share: 1e-9 })
  expect mixture.components.size == 2 and mixture.unexplained.is_empty()
}

test "a fit's amounts and lists scale with the query, and nothing else does" {
  unit = each(1.0, 1e200, 1e-200)
  query = [(10.0, 5.0 * unit), (20.0, 4.0 * unit), (30.0, 2.0 * unit)]
  fit = fit_of([[(10.0, 1.0), (20.0, 1.0)], [(20.0, 1.0), (30.0, 1.0)]], query)
  expect summary(fit, unit)
    == "4 x A + 1 x B; unexplained [(10, 1), (30, 1)]; missing [(20, 1)]; misfit 0.2582"
  expect shares(fit) == [0.6545, 0.1636] and scores(fit) == [0.9487, 0.6325]
}

test "at every scale, equal shares are in the library's order, and the last is dropped" {
  unit = F64(each(1..50)) / 7.0
  entries: List<Peaks> = [
    [(30.0, 3.0), (40.0, 0.7)],
    [(10.0, 3.0), (40.0, 0.7)],
    [(20.0, 3.0), (40.0, 0.7)],
  ]
  query = [(10.0, 3.0 * unit), (20.0, 3.0 * unit), (30.0, 3.0 * unit), (40.0, 2.0 * unit)]
  for most in 1..=3 {
    expect labels(fit_of(entries, query, Thresholds { max_components: most })) == "ABC"[..most]
  }
}

// From 1e-250 to 1e255, so that the faintest peaks keep all their digits.
fn factor_of(scale: Scale) -> F64 { scale.factor().pow(5.0 / 6.0) }

fn scaled(list: PeakList, factor: F64) -> PeakList {
  PeakList.of(list.peaks.map(peak => (peak.position, peak.strength * factor)))
}

test "faint peaks and near ties get the best score at any scale" (
  seed: u32,
  width: Width,
  scale: Scale,
) {
  Blend { library, query } = blend(seed, delicate_strength)
  for entry in library.entries {
    found = compare(scaled(query, factor_of(scale)), entry.list, Matching.new(width.distance()))
    best = tabled_score(query, entry.list, width.distance(), :absolute(0.0))
    expect found.score.is_near(best, rounding)
    expect found.score.is_near(plain_score(query, entry.list, found.pairs), rounding)
  }
}

test "scaling faint peaks and near ties keeps every hit and its score" (
  seed: u32,
  width: Width,
  limit: Width,
  scale: Scale,
) {
  Blend { library, query } = blend(seed, delicate_strength)
  matching = Matching.new(width.distance(), limit.shift_limit())
  plain = library.search(query, matching)
  hits = library.search(scaled(query, factor_of(scale)), matching)
  expect hits.size == plain.size
  for at, hit in hits {
    expect hit.score.is_near(plain[at].score, rounding)
    expect plain.any(other => other.index == hit.index and other.score.is_near(hit.score, rounding))
  }
}

type Doublings = Int where -800 <= it <= 800

test "a power of two rounds nothing, so it changes only a mixture's strengths" (
  seed: u32,
  width: Width,
  limit: Width,
  doublings: Doublings,
) {
  Blend { library, query } = blend(seed, delicate_strength)
  matching = Matching.new(width.distance(), limit.shift_limit())
  factor = F64(1.0).ldexp(doublings)
  for thresholds in [anything, drawn_thresholds(seed)] {
    var expected = library.explain(query, matching, thresholds)
    for edit found in expected.components { found.amount *= factor }
    for edit peak in expected.unexplained { peak.strength *= factor }
    expect library.explain(scaled(query, factor), matching, thresholds) == expected
  }
}

// Four times this many doublings take an amount to about the end of a float's range.
type Stretch = Int where 230 <= it <= 290

test "in any units, explain fails just when a component's amount doesn't fit" (
  seed: u32,
  stretch: Stretch,
  is_upward: Bool,
) {
  Blend { library, query } = blend(seed, delicate_strength)
  (matching, thresholds) = (Matching.new(:absolute(0.0)), drawn_thresholds(seed))
  factor = F64(1.0).ldexp(if is_upward { 2 * stretch } else { -2 * stretch })
  var converted = Library.new()
  for entry in library.entries { converted.add(entry.label, scaled(entry.list, 1.0 / factor)) }

  var expected = library.explain(query, matching, thresholds).components
  for edit found in expected { found.amount = found.amount * factor * factor }
  unfit =
    expected.first_where(found => not (F64.smallest_normal() <= found.amount < F64.infinity()))
  mixture = converted.explain(
    scaled(query, factor),
    matching,
    thresholds,
  ) catch CantExplain(problem) {
    expect unfit is some(found) and problem == :amount_out_of_range(found.index)
    return
  }

  expect unfit is none and mixture.components == expected
}

test "scaling faint peaks and near ties keeps the score of each step" (
  seed: u32,
  width: Width,
  limit: Width,
  scale: Scale,
) {
  mixed = blend(seed, delicate_strength)
  expect_same_scores(mixed, Matching.new(:absolute(0.0)), factor_of(scale))
  expect_same_scores(mixed, Matching.new(width.distance(), limit.shift_limit()), factor_of(scale))
}

test "rounding error isn't taken for one more component" {
  Blend { library, query } = blend(4_256_095_612, delicate_strength)
  mixture = library.explain(scaled(query, F64(each(1..50))), Matching.new(:absolute(0.0)), anything)
  expect mixture.components.map(found => found.index) == [5, 3, 0, 2]
}

test "scores hold where an amount is fitted to a remainder with only eight good digits" {
  (seed, digits, exponent) = each((1_086_991_576, 0, -280), (334_013_141, 35_645, 11))
  factor = factor_of(Scale { digits: u16(digits), exponent })
  expect_same_scores(blend(u32(seed), delicate_strength), Matching.new(:absolute(0.0)), factor)
}

fn expect_same_scores(mixed: Blend, matching: Matching, factor: F64) {
  Blend { library, query } = mixed
  plain = library.explain(query, matching, anything).components
  other = library.explain(scaled(query, factor), matching, anything).components

  // Rounding decides whether a remainder this faint is kept. That counts for more as less is left.
  var left = query, noise = greatest_strength(query.peaks) * 2e-13
  for step in 0..=plain.size {
    (ours, theirs) = (plain.get(step)?.score else 0.0, other.get(step)?.score else 0.0)
    expect (ours - theirs).abs() <= rounding + noise / greatest_strength(left.peaks)
    expected = plain.get(step) else return
    found = other.get(step) else return

    // Rounding may settle a tie either way, and then different peaks are left.
    if (found.index, found.pairs) != (expected.index, expected.pairs) { return }
    entry = library.entries[found.index].list

    // The amount is one pair's ratio, so a faint peak of the entry magnifies the query's rounding.
    drift = (found.amount / factor - expected.amount).abs()
    expect found.pairs.any(pair => drift * entry.peaks[pair.entry].strength <= noise)
    noise += drift * found.pairs.sum(pair => entry.peaks[pair.entry].strength)
    left = subtracted(query, left, entry, found.pairs, expected.amount)
  }
}

test "a power of two changes only a fit's amounts and strengths" (
  seed: u32,
  width: Width,
  limit: Width,
  doublings: Doublings,
) {
  Blend { library, query } = blend(seed, delicate_strength)
  matching = Matching.new(width.distance(), limit.shift_limit())
  factor = F64(1.0).ldexp(doublings)
  for thresholds in [anything, drawn_thresholds(seed)] {
    var expected = library.fit(query, matching, thresholds)
    for edit found in expected.components { found.amount *= factor }
    for edit peak in expected.unexplained { peak.strength *= factor }
    for edit peak in expected.missing { peak.strength *= factor }
    expect library.fit(scaled(query, factor), matching, thresholds) == expected
  }
}

// Whole strengths make amounts and shares tie. Each peak has one partner, so pairings don't.
test "no scale changes a fit's components, or how their ties are settled" (
  seed: u32,
  scale: Scale,
) {
  Blend { library, query } = blend(seed, whole_strength)
  (matching, factor) = (Matching.new(:absolute(0.2)), factor_of(scale))
  for thresholds in [anything, drawn_thresholds(seed)] {
    plain = library.fit(query, matching, thresholds)
    other = library.fit(scaled(query, factor), matching, thresholds)
    expect other.components.map(found => found.index) == plain.components.map(found => found.index)
    expect other.unexplained.size == plain.unexplained.size
    expect other.missing.size == plain.missing.size
    expect other.misfit.is_near(plain.misfit, 1e-14)
    for at, found in other.components {
      expected = plain.components[at]
      expect found.score.is_near(expected.score, rounding)
      expect found.share.is_near(expected.share, 1e-12)
      expect (found.amount / factor).is_near(expected.amount, 1e-11)
    }
  }
}
