// A measurement's peaks, checked and put in order once so that it can be compared many times.

import ./rules { are_by_position }

pub data Peak { position: F64, strength: F64 }

// Each case holds the peak's index in the list that the caller gave.
pub type BadPeak = position(Size) | strength(Size)

pub BadPeak is Shown {
  fn text(self) -> Text {
    match self {
      :position(index) => "the peak at index {index} needs a finite position"
      :strength(index) => "the peak at index {index} needs a finite strength of 0 or more"
    }
  }
}

// A weight is a strength in a list that's been scaled to this Euclidean length. Weights are whole
// numbers so that sums are exact, and a tie is a tie in whatever order it's added up. At this
// length, the dot product of two lists is at most about 2^60, which fits in an Int.
const unit_length = 1 << 30

pub type Weight = Int where 0 <= it <= unit_length

pub type PeakList {
  pub readonly peaks: List<Peak>,
  internal readonly weights: List<Weight>,
  // The sum of the weights' squares, which their rounding makes differ a little from list to list.
  internal readonly squared_length: Int,
} where weights.size == peaks.size
  claim every peak in @peaks { peak.position.is_finite() and is_strength(peak.strength) }
  claim are_by_position(@peaks)
  claim every at, peak in @peaks { (@weights[at] > 0) == (peak.strength > 0.0) }
  claim @squared_length == @weights.sum(weight => weight * weight)

// Takes peaks in any order. One of strength 0 keeps its place in the list, but is never paired.
pub fn PeakList.new(peaks: [Peak]) -> PeakList fails BadPeak {
  claim succeeds == peaks.all(peak => {
    peak.position.is_finite() and peak.strength.is_finite() and peak.strength >= 0.0
  })

  claim if succeeds { is_permutation(result.peaks, peaks) }

  for index, peak in peaks {
    if not peak.position.is_finite() { fail :position(index) }
    if not is_strength(peak.strength) { fail :strength(index) }
  }

  PeakList.of_checked(peaks.sorted_by(peak => (peak.position, peak.strength)))
}

internal fn PeakList.of_checked(take sorted: List<Peak>) -> PeakList {
  proved require every peak in sorted { peak.position.is_finite() and is_strength(peak.strength) }
  proved require are_by_position(sorted)
  claim identical(result.peaks, sorted)

  weights = weights_of(sorted)
  squared_length = weights.sum(weight => weight * weight)
  PeakList { peaks: sorted, weights, squared_length }
}

// The same as `new`, from (position, strength) tuples.
pub fn PeakList.of(peaks: [(F64, F64)]) -> PeakList fails BadPeak {
  spec named = peaks.map(peak => Peak { position: peak.0, strength: peak.1 })

  claim succeeds == peaks.all(peak => peak.0.is_finite() and peak.1.is_finite() and peak.1 >= 0.0)
  claim if succeeds { is_permutation(result.peaks, named) }

  PeakList.new(peaks.map(((position, strength)) => Peak { position, strength }))
}

fn is_strength(number: F64) -> Bool { number.is_finite() and number >= 0.0 }

// It's 0 if there are no peaks.
pub fn greatest_strength(peaks: [Peak]) -> F64 {
  peaks.max_by(peak => peak.strength)?.strength else 0.0
}

// What fraction of the list's total strength some strengths add up to.
internal fn PeakList.fraction_in(self, strengths: [F64]) -> F64 {
  // Dividing by the strongest keeps the sums from overflowing.
  strongest = greatest_strength(@peaks)
  strengths.sum(strength => strength / strongest) / @peaks.sum(peak => peak.strength / strongest)
}

fn weights_of(peaks: [Peak]) -> List<Weight> {
  proved require every peak in peaks { is_strength(peak.strength) }
  claim result.size == peaks.size
  claim every at, peak in peaks { (result[at] > 0) == (peak.strength > 0.0) }

  // Dividing by the strongest first keeps the squares from overflowing, or all vanishing.
  strongest = greatest_strength(peaks)
  if strongest == 0.0 { return List.filled(peaks.size, Weight(0)) }
  length = peaks.sum(peak => (peak.strength / strongest).powi(2)).sqrt()
  peaks.map(peak => {
    scaled = peak.strength / strongest / length * F64(unit_length)
    weight = scaled.round().to_int(0, unit_length) else panic("a peak outweighs its whole list")

    // However faint a peak is, it's worth pairing.
    Weight(if peak.strength > 0.0 { max(weight, 1) } else { 0 })
  })
}
