// Explains queries that have a strong peak which no entry has, such as mains hum or a solvent line.
import random { Rng }
import ./comparison { Matching }
import ./component { Component, Thresholds }
import ./generators {
  Blend, Place, Width, blend, delicate_strength, measured_strength, whole_strength,
}
import ./library { Library, Mixture }
import ./mixture_model { subtracted }
import ./model { length, rounding }
import ./pairing { Pair }
import ./peak_list { Peak, PeakList }
import ./samples { bearing, misalignment }

fn explain_bearing(hum: F64, thresholds: Thresholds = Thresholds {}) -> Mixture {
  var library = Library.new()
  library.add("bearing", PeakList.of(bearing))
  library.explain(PeakList.of([(25.0, hum)] + bearing), Matching.new(:absolute(0.2)), thresholds)
}

test "a strong unknown peak doesn't hide a complete match" {
  mixture = explain_bearing(hum: 10.0)
  expect mixture.components.map(found => (found.label, found.amount)) == [("bearing", 1.0)]
  found = mixture.components[0]
  expect (found.score.round_to(4), found.coverage, found.share.round_to(4)) == (0.1274, 1.0, 0.1736)
  expect mixture.unexplained == [Peak { position: 25.0, strength: 10.0 }]
}

test "an unknown peak counts against a min_score that the caller gives" {
  mixture = explain_bearing(hum: 10.0, Thresholds { min_score: 0.2 })
  expect mixture.components.is_empty()
  expect mixture.unexplained == PeakList.of([(25.0, 10.0)] + bearing).peaks
}

test "a huge unknown peak calls for a lower min_share" {
  expect explain_bearing(hum: 1000.0).components.is_empty()
  mixture = explain_bearing(hum: 1000.0, Thresholds { min_share: 0.001 })
  expect mixture.components.map(found => (found.label, found.amount, found.share.round_to(4)))
    == [("bearing", 1.0, 0.0021)]
}

test "a strong unknown peak hides neither of two components" {
  var library = Library.new()
  library.add("bearing", PeakList.of(bearing))
  library.add("misalignment", PeakList.of(misalignment))
  query = PeakList.of([(25.0, 1.2), (50.0, 2.0), (75.0, 0.8), (120.0, 20.0)] + bearing)
  mixture = library.explain(query, Matching.new(:absolute(0.2)))
  expect mixture.components.map(found => (found.label, found.amount, found.score.round_to(4)))
    == [("misalignment", 2.0, 0.1221), ("bearing", 1.0, 0.0641)]
  expect mixture.unexplained == [Peak { position: 120.0, strength: 20.0 }]
}

type Strengths = measured | whole | delicate

fn Strengths.draw(self, edit rng: Rng) -> F64 {
  match self {
    :measured => measured_strength(edit rng)
    :whole => whole_strength(edit rng)
    :delicate => delicate_strength(edit rng)
  }
}

test "an unknown peak changes no component or amount, while each has its min_share" (
  seed: u32,
  strengths: Strengths,
  width: Width,
  limit: Width,
  place: Place,
) {
  mixed = blend(seed, (edit rng) => strengths.draw(edit rng))
  for matching in [
    Matching.new(:absolute(0.2)),
    Matching.new(width.distance(), limit.shift_limit()),
  ] {
    strongest = strongest_harmless(mixed, matching)
    for position in [-1000.0, F64(place) + 0.5, 1000.0] {
      can_pair = not mixed.library.search(PeakList.of([(position, 1.0)]), matching).is_empty()
      if can_pair { continue }
      for strength in [strongest * 1e-9, strongest * 0.1, strongest] {
        expect_same_components(mixed, matching, Peak { position, strength })
      }
    }
  }
}

// The strength that an unknown peak needs to bring the smallest component's share down to 1%.
fn strongest_harmless(mixed: Blend, matching: Matching) -> F64 {
  shares = mixed.library.explain(mixed.query, matching).components.map(found => found.share)
  least_share = shares.min_by(share => share) else 1.0
  mixed.query.peaks.sum(peak => peak.strength) * max(least_share / 0.01 - 1.0, 0.0)
}

// The mixtures have to agree exactly, until rounding settles a tie the other way or drops a trace
// from only one of them.
fn expect_same_components(mixed: Blend, matching: Matching, unknown: Peak) {
  Blend { library, query } = mixed
  noisy = with_peak(query, unknown)
  (plain, other) = (library.explain(query, matching), library.explain(noisy, matching))
  var left = query
  for step in 0..=plain.components.size {
    expected = plain.components.get(step)?.outline(query)
    if other.components.get(step)?.outline(noisy) != expected {
      expect is_tie_settled_differently(library, left, matching, unknown)
      return
    }

    found = plain.components.get(step) else break
    entry = library.entries[found.index].list
    after = subtracted(query, left, entry, found.pairs, found.amount)

    // What's dropped as rounding error depends on the strongest peak, which may be the unknown one.
    if subtracted(noisy, left, entry, found.pairs, found.amount).peaks != after.peaks { return }
    left = after
  }

  expect other.unexplained.filter(peak => peak != unknown) == plain.unexplained
}

fn with_peak(list: PeakList, peak: Peak) -> PeakList { PeakList.new(list.peaks + [peak]) }

fn Component.outline(self, query: PeakList) -> (Size, F64, List<(F64, Size)>) {
  (@index, @amount, by_position(@pairs, query))
}

// An added peak changes the indexes of the query's later ones, but not their positions.
fn by_position(pairs: [Pair], query: PeakList) -> List<(F64, Size)> {
  pairs.map(pair => (query.peaks[pair.query].position, pair.entry))
}

// Whether the unknown peak changes a search's order or pairs, and only where they tie.
fn is_tie_settled_differently(
  library: Library,
  left: PeakList,
  matching: Matching,
  unknown: Peak,
) -> Bool {
  noisy = with_peak(left, unknown)
  dilution = length(left) / length(noisy)
  other = library.search(noisy, matching)
  var has_changed = false
  for rank, hit in library.search(left, matching) {
    rival = other[rank]
    if not rival.score.is_near(hit.score * dilution, 2.0 * rounding) { return false }
    if rival.index != hit.index or by_position(rival.pairs, noisy) != by_position(hit.pairs, left) {
      has_changed = true
    }
  }

  has_changed
}

// Each peak has one partner, so no pairings tie, and the amounts have to be the same to the last
// bit.
test "an unknown peak changes no component or amount of a fit, while each has its min_share" (
  seed: u32,
  strengths: Strengths,
  place: Place,
) {
  Blend { library, query } = blend(seed, (edit rng) => strengths.draw(edit rng))
  matching = Matching.new(:absolute(0.2))
  least_share = library.fit(query, matching).components.last()?.share else 1.0
  strongest = query.peaks.sum(peak => peak.strength) * max(least_share / 0.01 - 1.0, 0.0)
  for (strength, thresholds) in [
    (strongest * 1e-9, Thresholds {}),
    (strongest, Thresholds {}),
    (1e200, Thresholds { min_share: 0.0 }),
  ] {
    noisy = with_peak(query, Peak { position: F64(place) + 0.5, strength })
    expect library.fit(noisy, matching, thresholds).components.map(found => found.outline(noisy))
      == library.fit(query, matching, thresholds).components.map(found => found.outline(query))
  }
}
