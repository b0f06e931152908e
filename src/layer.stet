// An entry that's been paired with a query, and where it predicts strengths in a fit.

import ./distance { Distance }
import ./pairing { Pair }
import ./peak_list { Peak, greatest_strength }

// An entry's peaks, and their pairs with the query's.
pub data Layer { peaks: [Peak], pairs: [Pair] }

// The index of a partner in the query, or else a peak's own shifted position.
pub type Place = paired(Size) | unpaired(F64)

// The height is a peak's strength, as a fraction of its layer's strongest.
pub data Point { place: Place, height: F64 }

// One for each peak that has any strength. The paired come first, and each kind is in order.
pub fn Layer.points(self, shift: Distance) -> List<Point> {
  strongest = greatest_strength(@peaks)
  var points = List<Point>(), is_paired = List.filled(@peaks.size, false)
  points.reserve(@peaks.size)
  for pair in @pairs {
    is_paired[pair.entry] = true
    points.push(Point {
      place: :paired(pair.query),
      height: @peaks[pair.entry].strength / strongest,
    })
  }

  for at, peak in @peaks {
    if is_paired[at] or peak.strength == 0.0 { continue }
    position = shift.move(peak.position) + 0.0  // This gives -0 the same bits as 0.
    points.push(Point { place: :unpaired(position), height: peak.strength / strongest })
  }

  points
}
