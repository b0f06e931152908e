// Small generated inputs, and a slow model of pairing that tries every possibility. The model is
// written from the spec, and calls none of the code that it checks.
import ./distance { Distance }
import ./pairing { Pair }
import ./peak_list { PeakList }

// With so few values, peaks often crowd, coincide and tie.
pub type Place = Int where -4 <= it <= 12
pub type Height = Int where 0 <= it <= 5
pub type Sketch = List<(Place, Height)> where it.size <= 6
pub type Steps = Int where 0 <= it <= 12
pub data Width { is_relative: Bool, steps: Steps }

pub fn drawn(sketch: [(Place, Height)], scale: F64 = 1.0) -> PeakList {
  PeakList.of(sketch.map(((place, height)) => (F64(place), F64(height) * scale)))
}

pub fn Width.distance(self) -> Distance {
  if @is_relative { :relative(F64(@steps) / 8.0) } else { :absolute(F64(@steps) / 2.0) }
}

pub fn is_close(tolerance: Distance, query: F64, entry: F64) -> Bool {
  match tolerance {
    :absolute(width) => (query - entry).abs() <= width
    :relative(fraction) => (query - entry).abs() <= fraction * query.abs()
  }
}

// Every way to pair the lists in order and within tolerance.
pub fn all_pairings(query: PeakList, entry: PeakList, tolerance: Distance) -> List<List<Pair>> {
  var pairings: List<List<Pair>> = [[]]
  for i, a in query.peaks {
    for j, b in entry.peaks {
      if not is_close(tolerance, a.position, b.position) { continue }
      for earlier in copy pairings {
        if earlier.all(pair => pair.query < i and pair.entry < j) {
          pairings.push(earlier + [Pair { query: i, entry: j }])
        }
      }
    }
  }

  pairings
}
