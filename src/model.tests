// Slow models of pairing, ranking and good matches, written from README.md and NOTES.md. None calls
// the code that it checks.
import ./comparison { Matching, compare }
import ./component { Component, Thresholds }
import ./distance { Distance }
import ./generators { Sketch, Width, drawn }
import ./library { Library }
import ./pairing { Pair }
import ./peak_list { PeakList }

pub fn moved(position: F64, shift: Distance) -> F64 {
  match shift {
    :absolute(offset) => position + offset
    :relative(fraction) => position * (1.0 + fraction)
  }
}

pub fn shifted(list: PeakList, shift: Distance) -> PeakList {
  PeakList.of(list.peaks.map(peak => (moved(peak.position, shift), peak.strength)))
}

pub fn is_close(tolerance: Distance, query: F64, entry: F64) -> Bool {
  match tolerance {
    :absolute(width) => (query - entry).abs() <= width
    :relative(fraction) => (query - entry).abs() <= fraction * query.abs()
  }
}

// Every way to pair the lists in order and within tolerance.
pub fn all_pairings(query: PeakList, entry: PeakList, tolerance: Distance) -> List<List<Pair>> {
  var pairings: List<List<Pair>> = [[]]
  for i, a in query.peaks {
    for j, b in entry.peaks {
      if not is_close(tolerance, a.position, b.position) { continue }
      for earlier in copy pairings {
        if earlier.all(pair => pair.query < i and pair.entry < j) {
          pairings.push(earlier + [Pair { query: i, entry: j }])
        }
      }
    }
  }

  pairings
}

// The score of a pairing, from the strengths themselves.
pub fn plain_score(query: PeakList, entry: PeakList, pairs: [Pair]) -> F64 {
  dot = pairs.sum(pair => query.peaks[pair.query].strength * entry.peaks[pair.entry].strength)
  as_cosine(dot, query, entry)
}

// The sum of the gaps between the paired peaks, after a shift.
pub fn plain_total_gap(query: PeakList, entry: PeakList, pairs: [Pair], shift: Distance) -> F64 {
  pairs.sum(pair => {
    (query.peaks[pair.query].position - moved(entry.peaks[pair.entry].position, shift)).abs()
  })
}

fn as_cosine(dot: F64, query: PeakList, entry: PeakList) -> F64 {
  if dot == 0.0 { 0.0 } else { dot / length(query) / length(entry) }
}

pub fn length(list: PeakList) -> F64 {
  list.peaks.sum(peak => peak.strength * peak.strength).sqrt()
}

pub fn best_score(query: PeakList, entry: PeakList, tolerance: Distance) -> F64 {
  scores = all_pairings(query, entry, tolerance).map(pairs => plain_score(query, entry, pairs))
  scores.max_by(score => score) else panic("the empty pairing is always there")
}

// The same as `best_score` at a shift, for lists that have too many pairings to try. `scores[i][j]`
// is the best for the query's first i peaks and the entry's first j.
pub fn tabled_score(query: PeakList, entry: PeakList, tolerance: Distance, shift: Distance) -> F64 {
  var scores = List.filled(query.peaks.size + 1, List.filled(entry.peaks.size + 1, 0.0))
  for i, a in query.peaks {
    for j, b in entry.peaks {
      can_pair = is_close(tolerance, a.position, moved(b.position, shift))
      paired = if can_pair { scores[i][j] + a.strength * b.strength } else { 0.0 }
      scores[i + 1][j + 1] = max(paired, max(scores[i][j + 1], scores[i + 1][j]))
    }
  }

  as_cosine(scores[query.peaks.size][entry.peaks.size], query, entry)
}

// No shift, and the allowed ones just to each side of where two peaks come into tolerance or leave
// it. So each range in which a pairing holds has one next to its least shift, unless the range is
// narrower than the nudge.
pub fn telling_shifts(
  query: PeakList,
  entry: PeakList,
  tolerance: Distance,
  limit: Distance,
) -> List<Distance> {
  var values: List<F64> = [0.0]
  for a in query.peaks {
    width = tolerance.value() * if tolerance is :relative(_) { a.position.abs() } else { 1.0 }
    for b in entry.peaks {
      for target in [a.position - width, a.position + width] {
        value = if limit is :relative(_) { target / b.position - 1.0 } else { target - b.position }
        values.extend([value - nudge, value + nudge])
      }
    }
  }

  values.retain(value => value.abs() <= limit.value())
  values.map(value => if limit is :relative(_) {
    Distance.relative(value)
  } else {
    :absolute(value)
  })
}

const nudge = 1e-12

// How far a short list's score may be from the exact cosine, since weights are rounded to 2^-30.
pub const rounding = 3e-9

// The entry with the least of these ranks first. Pairings can tie, so this takes its pairs from
// `compare`, which is checked against the models above.
pub fn standing(
  library: Library,
  index: Size,
  query: PeakList,
  matching: Matching,
) -> (F64, F64, F64, Size) {
  entry = library.entries[index].list
  found = compare(query, entry, matching)
  total_gap = plain_total_gap(query, entry, found.pairs, found.shift)
  (-found.score, found.shift.value().abs(), total_gap, index)
}

pub fn is_good(found: Component, thresholds: Thresholds) -> Bool {
  found.score >= thresholds.min_score * 0.999_999
    and found.coverage >= thresholds.min_coverage * 0.999_999
    and found.share >= thresholds.min_share * 0.999_999
}

// Whether a component is the one that a model worked out, apart from its share.
pub fn is_same_match(a: Component, b: Component, amount_margin: F64 = 0.0) -> Bool {
  (a.index, a.label, a.shift, a.pairs) == (b.index, b.label, b.shift, b.pairs)
    and a.amount.is_near(b.amount, amount_margin)
    and a.score.is_near(b.score, rounding)
    and a.coverage.is_near(b.coverage, 1e-12)
}

test "the model for long lists agrees with trying every pairing" (
  a: Sketch,
  b: Sketch,
  width: Width,
  offset: Width,
) {
  (query, entry, tolerance, shift) = (drawn(a), drawn(b), width.distance(), offset.shift_limit())
  expect tabled_score(query, entry, tolerance, shift)
    == best_score(query, shifted(entry, shift), tolerance)
}
