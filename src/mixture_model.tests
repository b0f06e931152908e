// Generated mixtures, and a plain model of one step of `explain`, written from README.md and
// NOTES.md. Pairings can tie, so it takes its pairs from `compare`, which model.tests checks.
import random { Rng }
import ./comparison { Matching, compare }
import ./library { Component, Library, Thresholds }
import ./model { plain_distance, plain_score }
import ./pairing { Pair }
import ./peak_list { Peak, PeakList }

pub data Blend { library: Library, query: PeakList }

const places = 12

// Six entries that share places, and a query that adds up some of them and a stray peak.
pub fn blend(seed: u32, strength: fn(edit Rng) -> F64) -> Blend {
  var rng = random.new(seed), library = Library.new(), totals = List.filled(places, 0.0)
  for index in 0..6 {
    amount = if rng.chance(0.6) { strength(edit rng) } else { 0.0 }
    var peaks = List<(F64, F64)>()
    for place in 0..places {
      if not rng.chance(0.25) { continue }
      own = strength(edit rng)
      peaks.push((F64(place), own))
      if rng.chance(0.9) { totals[place] += amount * own }
    }

    library.add("entry {index}", PeakList.of(peaks))
  }

  stray = rng.below(places)
  totals[stray] += strength(edit rng)
  Blend {
    library,
    query: PeakList.of(List.filled_by(places, place => (F64(place), totals[place]))),
  }
}

pub fn whole_strength(edit rng: Rng) -> F64 { F64(1 + rng.below(5)) }

// A small whole number, which may be made up to 10^15 times fainter, or be off by as little.
pub fn delicate_strength(edit rng: Rng) -> F64 {
  faintness = if rng.chance(0.3) { small_fraction(edit rng) } else { 1.0 }
  offset = if rng.chance(0.3) { small_fraction(edit rng) } else { 0.0 }
  F64(1 + rng.below(3)) * (1.0 + offset) * faintness
}

// About half are near 1, and at least one is. The rest are of any size down to the smallest float,
// and many are near that.
pub fn partly_vanishing(edit rng: Rng, size: Size) -> List<F64> {
  var numbers = List.filled_by(size, _ => {
    halvings = match rng.below(4) {
      0 => rng.below(1075)
      1 => 1074 - rng.below(30)
      else => 0
    }

    (1.0 + rng.float()).ldexp(-halvings)
  })

  numbers[rng.below(size)] = 1.0
  numbers
}

fn small_fraction(edit rng: Rng) -> F64 { F64(10.0).pow(-15.0 * rng.float()) }

pub const anything = Thresholds { min_score: 0.0, min_coverage: 0.0, min_share: 0.0 }

// Low minimums are likelier, since three high ones leave nothing to find.
pub fn drawn_thresholds(seed: u32) -> Thresholds {
  var rng = random.new(seed)
  minimums = [0.0, 0.0, 0.01, 0.05, 0.1, 0.2, 0.25, 0.5, 0.6, 0.8, 1.0]
  Thresholds {
    min_score: minimums[rng.below(minimums.size)],
    min_coverage: minimums[rng.below(minimums.size)],
    min_share: minimums[rng.below(minimums.size)],
    max_components: if rng.chance(0.2) { Size(rng.below(4)) } else { none },
  }
}

// The entry with the least of these ranks first.
pub fn standing(
  library: Library,
  index: Size,
  query: PeakList,
  matching: Matching,
) -> (F64, F64, F64, Size) {
  entry = library.entries[index].list
  found = compare(query, entry, matching)
  distance = plain_distance(query, entry, found.pairs, found.shift)
  (-found.score, found.shift.value().abs(), distance, index)
}

// The component that an entry would be if it were subtracted next, or none if it has no pairs.
pub fn candidate(
  library: Library,
  index: Size,
  query: PeakList,
  left: PeakList,
  matching: Matching,
) -> Component? {
  entry = library.entries[index].list
  found = compare(left, entry, matching)
  if found.pairs.is_empty() { return none }
  amount = median_ratio(left, entry, found.pairs)
  after = subtracted(query, left, entry, found.pairs, amount)
  removed =
    found.pairs.sum(pair => left.peaks[pair.query].strength - after.peaks[pair.query].strength)
  Component {
    label: library.entries[index].label,
    index,
    amount,
    score: plain_score(left, entry, found.pairs),
    coverage: found.pairs.sum(pair => entry.peaks[pair.entry].strength) / total_strength(entry),
    share: removed / total_strength(query),
    shift: found.shift,
    pairs: found.pairs,
  }
}

pub fn is_good(found: Component, thresholds: Thresholds) -> Bool {
  found.score >= thresholds.min_score * 0.999_999
    and found.coverage >= thresholds.min_coverage * 0.999_999
    and found.share >= thresholds.min_share * 0.999_999
}

pub fn subtracted(
  query: PeakList,
  left: PeakList,
  entry: PeakList,
  pairs: [Pair],
  amount: F64,
) -> PeakList {
  var peaks = copy left.peaks
  for pair in pairs {
    edit peak = peaks[pair.query]
    rest = peak.strength - amount * entry.peaks[pair.entry].strength
    is_dust =
      rest <= peak.strength * 1e-9 or query.peaks.any(other => rest <= other.strength * 1e-13)
    peak.strength = if is_dust { 0.0 } else { rest }
  }

  // Sorting again could swap two peaks at one position.
  PeakList.of_checked(peaks)
}

// The lowest ratio that has half of the votes at it or below it, up to rounding.
fn median_ratio(left: PeakList, entry: PeakList, pairs: [Pair]) -> F64 {
  votes = pairs.map(pair => {
    strength = entry.peaks[pair.entry].strength
    (left.peaks[pair.query].strength / strength, strength.sqrt())
  })

  half = votes.sum(vote => vote.1) * 0.499_999_999_999_5
  winners = votes.filter(own => votes.filter(vote => vote.0 <= own.0).sum(vote => vote.1) >= half)
  winners.map(vote => vote.0).min_by(ratio => ratio) else panic("the highest ratio has every vote")
}

fn total_strength(list: PeakList) -> F64 { list.peaks.sum(peak => peak.strength) }
