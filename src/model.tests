// Small generated inputs, and a slow model of pairing that tries every possibility. The model is
// written from the spec, and calls none of the code that it checks.
import ./distance { Distance }
import ./library { Library }
import ./pairing { Pair }
import ./peak_list { PeakList }

// With so few values, peaks often crowd, coincide and tie.
pub type Place = Int where -4 <= it <= 12
pub type Height = Int where 0 <= it <= 5
pub type Sketch = List<(Place, Height)> where it.size <= 6
pub type Steps = Int where 0 <= it <= 12
pub data Width { is_relative: Bool, steps: Steps }

pub fn drawn(sketch: [(Place, Height)], scale: F64 = 1.0) -> PeakList {
  PeakList.of(sketch.map(((place, height)) => (F64(place), F64(height) * scale)))
}

pub fn Width.distance(self) -> Distance {
  if @is_relative { :relative(F64(@steps) / 8.0) } else { :absolute(F64(@steps) / 2.0) }
}

pub fn Width.shift_limit(self) -> Distance {
  if @is_relative { :relative(F64(@steps) / 16.0) } else { :absolute(F64(@steps) / 2.0) }
}

pub fn moved(position: F64, shift: Distance) -> F64 {
  match shift {
    :absolute(offset) => position + offset
    :relative(fraction) => position * (1.0 + fraction)
  }
}

pub fn shifted(list: PeakList, shift: Distance) -> PeakList {
  PeakList.of(list.peaks.map(peak => (moved(peak.position, shift), peak.strength)))
}

pub fn is_close(tolerance: Distance, query: F64, entry: F64) -> Bool {
  match tolerance {
    :absolute(width) => (query - entry).abs() <= width
    :relative(fraction) => (query - entry).abs() <= fraction * query.abs()
  }
}

// Every way to pair the lists in order and within tolerance.
pub fn all_pairings(query: PeakList, entry: PeakList, tolerance: Distance) -> List<List<Pair>> {
  var pairings: List<List<Pair>> = [[]]
  for i, a in query.peaks {
    for j, b in entry.peaks {
      if not is_close(tolerance, a.position, b.position) { continue }
      for earlier in copy pairings {
        if earlier.all(pair => pair.query < i and pair.entry < j) {
          pairings.push(earlier + [Pair { query: i, entry: j }])
        }
      }
    }
  }

  pairings
}

// The score of a pairing, from the strengths themselves.
pub fn plain_score(query: PeakList, entry: PeakList, pairs: [Pair]) -> F64 {
  dot = pairs.sum(pair => query.peaks[pair.query].strength * entry.peaks[pair.entry].strength)
  as_cosine(dot, query, entry)
}

// The total distance between the paired peaks, after a shift.
pub fn plain_distance(query: PeakList, entry: PeakList, pairs: [Pair], shift: Distance) -> F64 {
  pairs.sum(pair => {
    (query.peaks[pair.query].position - moved(entry.peaks[pair.entry].position, shift)).abs()
  })
}

fn as_cosine(dot: F64, query: PeakList, entry: PeakList) -> F64 {
  if dot == 0.0 { 0.0 } else { dot / length(query) / length(entry) }
}

pub fn length(list: PeakList) -> F64 {
  list.peaks.sum(peak => peak.strength * peak.strength).sqrt()
}

pub fn best_score(query: PeakList, entry: PeakList, tolerance: Distance) -> F64 {
  scores = all_pairings(query, entry, tolerance).map(pairs => plain_score(query, entry, pairs))
  scores.max_by(score => score) else panic("the empty pairing is always there")
}

// The same as `best_score` at a shift, for lists that have too many pairings to try. `scores[i][j]`
// is the best for the query's first i peaks and the entry's first j.
pub fn tabled_score(query: PeakList, entry: PeakList, tolerance: Distance, shift: Distance) -> F64 {
  var scores = List.filled(query.peaks.size + 1, List.filled(entry.peaks.size + 1, 0.0))
  for i, a in query.peaks {
    for j, b in entry.peaks {
      can_pair = is_close(tolerance, a.position, moved(b.position, shift))
      paired = if can_pair { scores[i][j] + a.strength * b.strength } else { 0.0 }
      scores[i + 1][j + 1] = max(paired, max(scores[i][j + 1], scores[i + 1][j]))
    }
  }

  as_cosine(scores[query.peaks.size][entry.peaks.size], query, entry)
}

// No shift, and the allowed ones just to each side of where two peaks come into tolerance or leave
// it. So each range in which a pairing holds has one next to its least shift, unless the range is
// narrower than the nudge.
pub fn telling_shifts(
  query: PeakList,
  entry: PeakList,
  tolerance: Distance,
  limit: Distance,
) -> List<Distance> {
  var values: List<F64> = [0.0]
  for a in query.peaks {
    width = tolerance.value() * if tolerance is :relative(_) { a.position.abs() } else { 1.0 }
    for b in entry.peaks {
      for target in [a.position - width, a.position + width] {
        value = if limit is :relative(_) { target / b.position - 1.0 } else { target - b.position }
        values.extend([value - nudge, value + nudge])
      }
    }
  }

  values.retain(value => value.abs() <= limit.value())
  values.map(value => if limit is :relative(_) {
    Distance.relative(value)
  } else {
    :absolute(value)
  })
}

const nudge = 1e-12

// How far a short list's score may be from the exact cosine, since weights are rounded to 2^-30.
pub const rounding = 3e-9

// A factor for strengths, from anywhere in a float's range.
pub type Exponent = Int where -300 <= it <= 300
pub data Scale { digits: u16, exponent: Exponent }

pub fn Scale.factor(self) -> F64 { F64.from_decimal(Int(@digits) + 1, @exponent) }

// Park and Miller's generator of numbers from 0 to 1, which is easy to repeat in any language.
pub data Draws { state: Int }

pub fn Draws.next(edit self) -> F64 {
  @state = 48_271 * @state % 2_147_483_647
  F64(@state) / 2_147_483_647.0
}

pub fn library_of(sketches: [Sketch]) -> Library {
  var library = Library.new()
  for index, sketch in sketches { library.add("entry {index}", drawn(sketch)) }
  library
}

test "the model for long lists agrees with trying every pairing" (
  a: Sketch,
  b: Sketch,
  width: Width,
  offset: Width,
) {
  (query, entry, tolerance, shift) = (drawn(a), drawn(b), width.distance(), offset.shift_limit())
  expect tabled_score(query, entry, tolerance, shift)
    == best_score(query, shifted(entry, shift), tolerance)
}
