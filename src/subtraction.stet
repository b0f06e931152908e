// Works out how much of an entry a query holds, and takes that much away.

import ./component { Component }
import ./floats { unbounded_ratio }
import ./library { Entry }
import ./pairing { Pair }
import ./peak_list { Peak, PeakList, greatest_strength }
import ./rules { are_subtracted, has_lost, is_paired, is_remainder_of, keeps_unpaired }

// Returns the factor that takes the entry's strengths to the query's. At the ends of a float's
// range, it may be 0 or infinite.
pub fn fitted_amount(query: PeakList, entry: PeakList, pairs: [Pair]) -> F64 {
  median = median_pair(query, entry, pairs)
  query.peaks[median.query].strength / entry.peaks[median.entry].strength
}

// The part of each paired peak that the fitted amount explains, even if no float holds that amount.
pub fn explained_parts(query: PeakList, entry: PeakList, pairs: [Pair]) -> List<F64> {
  median = median_pair(query, entry, pairs)
  pairs.map(pair => {
    proportion = entry.peaks[pair.entry].strength / entry.peaks[median.entry].strength
    min(query.peaks[pair.query].strength, query.peaks[median.query].strength * proportion)
  })
}

// The pair whose ratio of strengths is the weighted median. A mean or a least-squares fit would be
// inflated by every peak that another component shares.
fn median_pair(query: PeakList, entry: PeakList, pairs: [Pair]) -> Pair {
  require not pairs.is_empty()

  // Strong peaks are measured better. The square root keeps one from outvoting all the others.
  var votes = pairs.map(pair => {
    (ours, theirs) = (query.peaks[pair.query].strength, entry.peaks[pair.entry].strength)
    Vote { pair, ratio: unbounded_ratio(ours, theirs), weight: theirs.sqrt() }
  })

  votes.sort_by(vote => vote.ratio)

  // This is just under half, so that rounding can't give a tie to the higher ratio.
  half = votes.sum(vote => vote.weight) / 2.0 * (1.0 - 1e-12)
  var counted = 0.0
  for vote in votes[..votes.size - 1] {
    counted += vote.weight
    if counted >= half { return vote.pair }
  }

  votes[votes.size - 1].pair
}

data Vote { pair: Pair, ratio: (Int, F64), weight: F64 }

// Takes an amount of the entry from the paired peaks of `before`, which is what's left of the
// query.
pub fn subtract(
  query: PeakList,
  before: PeakList,
  entry: PeakList,
  pairs: [Pair],
  amount: F64,
) -> PeakList {
  require amount.is_finite(), amount > 0.0
  proved require is_remainder_of(before.peaks, query.peaks)
  claim is_remainder_of(result.peaks, before.peaks)
  claim has_lost(result.peaks, query.peaks, entry, pairs, amount)
  claim every at, peak in before.peaks { identical(result.peaks[at], peak) or is_paired(at, pairs) }

  strongest = greatest_strength(query.peaks)
  var peaks = copy before.peaks
  for done, pair in pairs {
    invariant is_remainder_of(peaks, before.peaks)
    invariant has_lost(peaks, query.peaks, entry, pairs[..done], amount)

    taken = amount * entry.peaks[pair.entry].strength
    strength = peaks[pair.query].strength
    prove strength - taken <= query.peaks[pair.query].strength - taken
    peaks[pair.query].strength = remainder(strength, taken, strongest)
  }

  PeakList.of_checked(peaks)
}

// Returns what's left of each peak, once all that the components predict for it is taken away.
pub fn subtract_together(query: PeakList, components: [Component], entries: [Entry]) -> PeakList {
  proved require every found in components {
    found.index < entries.size and found.amount.is_finite() and found.amount > 0.0
  }

  claim is_remainder_of(result.peaks, query.peaks)
  claim keeps_unpaired(result.peaks, query.peaks, components)
  claim are_subtracted(result.peaks, query.peaks, components, entries)

  predicted = predictions(query, components, entries)
  prove every found in components {
    every pair in found.pairs {
      strength = query.peaks[pair.query].strength
      part = found.amount * entries[found.index].list.peaks[pair.entry].strength
      predicted[pair.query] is some(total) and strength - total <= strength - part
    }
  }

  strongest = greatest_strength(query.peaks)
  PeakList.of_checked(List.filled_by(query.peaks.size, at => {
    peak = query.peaks[at]
    taken = predicted[at] else return peak
    Peak { ..peak, strength: remainder(peak.strength, taken, strongest) }
  }))
}

// For each of the query's peaks. One that no component pairs has none, so the cutoffs spare it.
fn predictions(query: PeakList, components: [Component], entries: [Entry]) -> List<F64?> {
  proved require every found in components {
    found.index < entries.size and found.amount.is_finite() and found.amount > 0.0
  }

  claim result.size == query.peaks.size and are_from(result, components)
  claim every found in components {
    includes(result, entries[found.index].list, found.pairs, found.amount)
  }

  var predicted = List<F64?>.filled(query.peaks.size, none)
  for count, found in components {
    entry = entries[found.index].list
    for done, pair in found.pairs {
      invariant are_from(predicted, components)
      invariant includes(predicted, entry, found.pairs[..done], found.amount)
      invariant every earlier in components[..count] {
        includes(predicted, entries[earlier.index].list, earlier.pairs, earlier.amount)
      }

      part = found.amount * entry.peaks[pair.entry].strength
      predicted[pair.query] = (predicted[pair.query] else 0.0) + part
    }
  }

  predicted
}

// Each prediction is 0 or more, and is for a peak that a component pairs.
spec fn are_from(predicted: [F64?], components: [Component]) -> Bool {
  every at, prediction in predicted {
    if prediction is some(total) {
      total >= 0.0 and any found in components { is_paired(at, found.pairs) }
    }
  }
}

// Each paired peak's prediction is at least this amount of its partner.
spec fn includes(predicted: [F64?], entry: PeakList, pairs: [Pair], amount: F64) -> Bool {
  every pair in pairs {
    pair.query < predicted.size
      and predicted[pair.query] is some(total)
      and entry.peaks.get(pair.entry) is some(partner)
      and total >= amount * partner.strength
  }
}

// Less than this fraction of a peak is rounding error. If it were kept, an exact mixture would have
// unexplained peaks, and which ones would depend on the query's scale.
const dust = 1e-9

// So is less than this fraction of the query's strongest peak. A faint remainder of a strong peak
// has all of that peak's rounding error, and an amount that's fitted to it passes the error on.
const inherited_dust = 1e-13

// Whether a difference from a peak's strength is more than rounding error.
pub fn is_over_cutoffs(difference: F64, strength: F64, strongest: F64) -> Bool {
  difference > strength * dust and difference > strongest * inherited_dust
}

fn remainder(strength: F64, taken: F64, strongest: F64) -> F64 {
  claim if strength >= 0.0 and taken >= 0.0 { 0.0 <= result <= strength }

  left = strength - taken
  if is_over_cutoffs(left, strength, strongest) { left } else { 0.0 }
}

// The fraction of a query's total strength that was taken from the paired peaks, in one step.
pub fn share_removed(query: PeakList, before: PeakList, after: PeakList, pairs: [Pair]) -> F64 {
  query.fraction_in(pairs.map(pair => {
    before.peaks[pair.query].strength - after.peaks[pair.query].strength
  }))
}
