// What `explain` and `fit` share: a mixture's components, what makes one good, and how they fail.

import ./distance { Distance }
import ./pairing { Pair }
import ./peak_list { PeakList }

pub data Component {
  label: Text,
  // In the library's `entries`.
  index: Size,
  // What the entry's strengths were multiplied by.
  amount: F64,
  // Against what the earlier components had left of the query, or in a fit, against all of it.
  score: F64,
  // The fraction of the entry's total strength that was paired.
  coverage: F64,
  // The fraction of the whole query's total strength that this explains.
  share: F64,
  shift: Distance,
  // Their query indexes are those of the whole query.
  pairs: List<Pair>,
}

// What counts as a good match. Each minimum is from 0 to 1, and is for that field of a Component.
pub data Thresholds {
  // A peak that no entry has lowers every score, so any default above 0 would let it hide a match.
  min_score: F64 = 0.0,
  min_coverage: F64 = 0.6,
  min_share: F64 = 0.01,
  max_components: Size? = none,
}

internal fn Thresholds.are_fractions(self) -> Bool {
  [@min_score, @min_coverage, @min_share].all(minimum => 0.0 <= minimum <= 1.0)
}

// The fraction of the entry that's paired, or none if a match misses `min_score` or `min_coverage`.
internal fn Thresholds.admitted_coverage(self, score: F64, entry: PeakList, pairs: [Pair]) -> F64? {
  if not meets(score, @min_score) { return none }
  coverage = entry.fraction_in(pairs.map(pair => entry.peaks[pair.entry].strength))
  if meets(coverage, @min_coverage) { coverage } else { none }
}

// Allows for rounding, which would otherwise decide whether a value exactly at its minimum passes.
pub fn meets(value: F64, minimum: F64) -> Bool { value >= minimum * (1.0 - 1e-6) }

// Smaller floats lose digits, so what they left behind would depend on the query's scale.
pub fn fits_in_float(amount: F64) -> Bool { amount.is_finite() and amount >= F64.smallest_normal() }

// `amount_out_of_range` holds the index of an entry whose strengths are about 10^308 or more times
// the query's, or the other way around. Only `fit` fails with `bad_shift`.
pub type CantExplain = bad_threshold | amount_out_of_range(Size) | bad_shift

pub CantExplain is Shown {
  fn text(self) -> Text {
    match self {
      :bad_threshold => "min_score, min_coverage and min_share must each be from 0 to 1"
      :amount_out_of_range(index) =>
        "the amount of the entry at index {index} doesn't fit in a float"
      :bad_shift =>
        "the shift must be a finite number, within max_shift, and of the same kind unless it's 0"
    }
  }
}
