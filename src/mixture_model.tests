// A plain model of one step of `explain`, written from README.md and NOTES.md. Pairings can tie, so
// it takes its pairs from `compare`, which has a model of its own.
import ./comparison { Matching, compare }
import ./component { Component, Thresholds }
import ./library { Library }
import ./model { plain_score }
import ./pairing { Pair }
import ./peak_list { Peak, PeakList }

// The component that an entry would be if it were subtracted next, or none if it has no pairs.
pub fn candidate(
  library: Library,
  index: Size,
  query: PeakList,
  left: PeakList,
  matching: Matching,
) -> Component? {
  entry = library.entries[index].list
  found = compare(left, entry, matching)
  if found.pairs.is_empty() { return none }
  amount = median_ratio(left, entry, found.pairs)
  after = subtracted(query, left, entry, found.pairs, amount)
  removed =
    found.pairs.sum(pair => left.peaks[pair.query].strength - after.peaks[pair.query].strength)
  Component {
    label: library.entries[index].label,
    index,
    amount,
    score: plain_score(left, entry, found.pairs),
    coverage: found.pairs.sum(pair => entry.peaks[pair.entry].strength) / total_strength(entry),
    share: removed / total_strength(query),
    shift: found.shift,
    pairs: found.pairs,
  }
}

pub fn subtracted(
  query: PeakList,
  left: PeakList,
  entry: PeakList,
  pairs: [Pair],
  amount: F64,
) -> PeakList {
  var peaks = copy left.peaks
  for pair in pairs {
    edit peak = peaks[pair.query]
    rest = peak.strength - amount * entry.peaks[pair.entry].strength
    is_dust =
      rest <= peak.strength * 1e-9 or query.peaks.any(other => rest <= other.strength * 1e-13)
    peak.strength = if is_dust { 0.0 } else { rest }
  }

  // Sorting again could swap two peaks at one position.
  PeakList.of_checked(peaks)
}

// The lowest ratio that has half of the votes at it or below it, up to rounding.
fn median_ratio(left: PeakList, entry: PeakList, pairs: [Pair]) -> F64 {
  votes = pairs.map(pair => {
    strength = entry.peaks[pair.entry].strength
    (left.peaks[pair.query].strength / strength, strength.sqrt())
  })

  half = votes.sum(vote => vote.1) * 0.499_999_999_999_5
  winners = votes.filter(own => votes.filter(vote => vote.0 <= own.0).sum(vote => vote.1) >= half)
  winners.map(vote => vote.0).min_by(ratio => ratio) else panic("the highest ratio has every vote")
}

fn total_strength(list: PeakList) -> F64 { list.peaks.sum(peak => peak.strength) }
