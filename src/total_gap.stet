// Adds up the gaps between paired peaks, after a shift. Of two matches that tie in other ways, the
// one with the lesser total is the closer.

import ./distance { Distance }
import ./pairing { Pair }
import ./peak_list { PeakList }
import ./rules { gap_of }

pub data TotalGap {
  // In the positions' own units. It's infinite if it overflows.
  sum: F64,
  // The sum in a larger unit if it overflows, so that two such totals still compare. Otherwise 0.
  scaled_sum: F64,
}

pub TotalGap is Ordered

// Each gap fits in a float, and a list has under 1e17 of them. So at this scale, no sum overflows.
const overflow_scale = 1e-20

pub fn TotalGap.of(query: PeakList, entry: PeakList, pairs: [Pair], shift: Distance) -> TotalGap {
  claim identical(result.sum, pairs.sum(pair => gap_of(pair, query, entry, shift)))
  claim if pairs.all(pair => gap_of(pair, query, entry, shift) >= 0.0) {
    result.sum >= 0.0 and result.scaled_sum >= 0.0
  }

  claim if result.sum.is_finite() { result.scaled_sum == 0.0 }

  var sum = 0.0, scaled_sum = 0.0
  for done, pair in pairs {
    invariant identical(sum, pairs[..done].sum(other => gap_of(other, query, entry, shift)))
    invariant if pairs.all(other => gap_of(other, query, entry, shift) >= 0.0) {
      sum >= 0.0 and scaled_sum >= 0.0
    }

    gap = (query.peaks[pair.query].position - shift.move(entry.peaks[pair.entry].position)).abs()
    sum += gap
    scaled_sum += gap * overflow_scale
  }

  TotalGap { sum, scaled_sum: if sum.is_finite() { 0.0 } else { scaled_sum } }
}
