// The terms that the package's claims use. They're written from the spec, and call none of the code
// that they judge.

import ./comparison { Matching }
import ./component { Component, Thresholds }
import ./distance { Distance }
import ./library { Entry, Hit }
import ./pairing { Pair }
import ./peak_list { Peak, PeakList }

pub spec fn are_by_position(peaks: [Peak]) -> Bool {
  every later in 0..peaks.size {
    every earlier in 0..later { peaks[earlier].position <= peaks[later].position }
  }
}

// No peak is in two pairs, and no two pairs cross.
pub spec fn are_in_order(pairs: [Pair]) -> Bool {
  every later in 0..pairs.size {
    every earlier in 0..later {
      pairs[earlier].query < pairs[later].query and pairs[earlier].entry < pairs[later].entry
    }
  }
}

pub spec fn is_within_tolerance(
  pair: Pair,
  query: PeakList,
  entry: PeakList,
  tolerance: Distance,
  shift: Distance,
) -> Bool {
  ours = query.peaks.get(pair.query) else return false
  theirs = entry.peaks.get(pair.entry) else return false
  gap = gap_between(ours.position, theirs.position, shift)
  gap.is_finite() and match tolerance {
    :absolute(width) => gap <= width
    :relative(fraction) => gap <= fraction * ours.position.abs()
  }
}

// It's infinite if either peak isn't there.
pub spec fn gap_of(pair: Pair, query: PeakList, entry: PeakList, shift: Distance) -> F64 {
  ours = query.peaks.get(pair.query) else return F64.infinity()
  theirs = entry.peaks.get(pair.entry) else return F64.infinity()
  gap_between(ours.position, theirs.position, shift)
}

spec fn gap_between(query_position: F64, entry_position: F64, shift: Distance) -> F64 {
  shifted = match shift {
    :absolute(offset) => entry_position + offset
    :relative(fraction) => entry_position * (1.0 + fraction)
  }

  (query_position - shifted).abs()
}

pub spec fn is_allowed_shift(shift: Distance, limit: Distance) -> Bool {
  match limit {
    :absolute(most) => shift is :absolute(offset) and offset.abs() <= most
    :relative(most) => shift is :relative(fraction) and fraction.abs() <= most
  }
}

// A shift of 0 moves nothing, so it's within a limit of either kind.
pub spec fn is_within_limit(shift: Distance, limit: Distance) -> Bool {
  is_allowed_shift(shift, limit) or shift == :absolute(0.0) or shift == :relative(0.0)
}

pub spec fn is_fair_pairing(
  pairs: [Pair],
  shift: Distance,
  query: PeakList,
  entry: PeakList,
  matching: Matching,
) -> Bool {
  are_in_order(pairs) and is_within_limit(shift, matching.max_shift) and every pair in pairs {
    is_within_tolerance(pair, query, entry, matching.tolerance, shift)
      and has_strength(pair, query, entry)
  }
}

pub spec fn has_strength(pair: Pair, query: PeakList, entry: PeakList) -> Bool {
  ours = query.peaks.get(pair.query) else return false
  theirs = entry.peaks.get(pair.entry) else return false
  ours.strength > 0.0 and theirs.strength > 0.0
}

pub spec fn agreement_of(pairs: [Pair], query: PeakList, entry: PeakList) -> Int {
  pairs.sum(pair => worth(query, entry, pair.query, pair.entry))
}

// What pairing the query's peak i with the entry's peak j adds to the agreement.
pub spec fn worth(query: PeakList, entry: PeakList, i: Int, j: Int) -> Int {
  claim result >= 0

  (query.weights.get(i) else 0) * (entry.weights.get(j) else 0)
}

// No pairing that's in order, and within tolerance at this shift, agrees better.
pub spec fn is_unbeaten(
  agreement: Int,
  query: PeakList,
  entry: PeakList,
  tolerance: Distance,
  shift: Distance,
) -> Bool {
  every rival: List<Pair> {
    if are_in_order(rival)
        and rival.all(pair => is_within_tolerance(pair, query, entry, tolerance, shift)) {
      agreement_of(rival, query, entry) <= agreement
    }
  }
}

pub spec fn is_fair_hit(hit: Hit, entries: [Entry], query: PeakList, matching: Matching) -> Bool {
  entries.get(hit.index) is some(entry)
    and hit.label == entry.label
    and 0.0 < hit.score <= 1.0
    and hit.pairs.size > 0
    and is_fair_pairing(hit.pairs, hit.shift, query, entry.list, matching)
}

// The best come first, and no entry comes twice.
pub spec fn are_ranked(hits: [Hit], query: PeakList, entries: [Entry]) -> Bool {
  every later in 0..hits.size {
    every earlier in 0..later {
      (a, b) = (hits[earlier], hits[later])
      a.index != b.index and outranks(a, b, query, entries)
    }
  }
}

// The library's order decides only if the scores, the shifts' sizes and the total gaps are all
// equal. Two total gaps that are both too great for a float aren't judged here.
pub spec fn outranks(a: Hit, b: Hit, query: PeakList, entries: [Entry]) -> Bool {
  if a.score != b.score { return a.score > b.score }
  (our_shift, their_shift) = (a.shift.value().abs(), b.shift.value().abs())
  if our_shift != their_shift { return our_shift < their_shift }
  (ours, theirs) = (total_gap_of(a, query, entries), total_gap_of(b, query, entries))
  if ours != theirs { return ours < theirs }
  ours == F64.infinity() or a.index < b.index
}

// The sum of the gaps between a hit's paired peaks, after its shift.
pub spec fn total_gap_of(hit: Hit, query: PeakList, entries: [Entry]) -> F64 {
  entry = entries.get(hit.index) else return 0.0
  hit.pairs.sum(pair => gap_of(pair, query, entry.list, hit.shift))
}

pub spec fn is_fair_component(
  found: Component,
  entries: [Entry],
  query: PeakList,
  matching: Matching,
) -> Bool {
  entries.get(found.index) is some(entry)
    and found.label == entry.label
    and 0.0 < found.score <= 1.0
    and found.pairs.size > 0
    and is_fair_pairing(found.pairs, found.shift, query, entry.list, matching)
}

// The component has this shift, and no pairing there agrees better than its own.
pub spec fn is_best_at(
  shift: Distance,
  found: Component,
  entries: [Entry],
  query: PeakList,
  matching: Matching,
) -> Bool {
  entry = entries.get(found.index) else return false
  agreement = agreement_of(found.pairs, query, entry.list)
  identical(found.shift, shift)
    and is_unbeaten(agreement, query, entry.list, matching.tolerance, shift)
}

// A value within a millionth part of its minimum meets it.
pub spec fn is_good_match(found: Component, thresholds: Thresholds) -> Bool {
  nearly = 1.0 - 1e-6
  found.score >= thresholds.min_score * nearly
    and found.coverage >= thresholds.min_coverage * nearly
    and found.share >= thresholds.min_share * nearly
    and 0.0 < found.amount < F64.infinity()
}

pub spec fn are_different_entries(components: [Component]) -> Bool {
  every later in 0..components.size {
    every earlier in 0..later { components[earlier].index != components[later].index }
  }
}

// The greatest share comes first, and ties are in the library's order.
pub spec fn are_by_share(components: [Component]) -> Bool {
  every later in 0..components.size {
    every earlier in 0..later {
      (a, b) = (components[earlier], components[later])
      a.share > b.share or (a.share == b.share and a.index < b.index)
    }
  }
}

// The unexplained peaks are those that have any strength, once the components are subtracted.
// What's left has one peak for each of the query's, so none is reported twice or lost.
pub spec fn is_left_over(
  unexplained: [Peak],
  query: PeakList,
  components: [Component],
  entries: [Entry],
) -> Bool {
  any rest: PeakList {
    identical(unexplained, rest.peaks.filter(peak => peak.strength > 0.0))
      and is_remainder_of(rest.peaks, query.peaks)
      and keeps_unpaired(rest.peaks, query.peaks, components)
      and are_subtracted(rest.peaks, query.peaks, components, entries)
  }
}

// Each peak is where it was, and is neither stronger than it was nor negative.
pub spec fn is_remainder_of(after: [Peak], before: [Peak]) -> Bool {
  after.size == before.size and every at in 0..after.size {
    identical(after[at].position, before[at].position)
      and 0.0 <= after[at].strength <= before[at].strength
  }
}

// Each paired peak has lost at least this amount of its partner, or else all that it had.
pub spec fn has_lost(
  after: [Peak],
  before: [Peak],
  entry: PeakList,
  pairs: [Pair],
  amount: F64,
) -> Bool {
  every pair in pairs {
    after.get(pair.query) is some(left)
      and before.get(pair.query) is some(whole)
      and entry.peaks.get(pair.entry) is some(partner)
      and (left.strength == 0.0 or left.strength <= whole.strength - amount * partner.strength)
  }
}

pub spec fn are_subtracted(
  after: [Peak],
  before: [Peak],
  components: [Component],
  entries: [Entry],
) -> Bool {
  every found in components {
    entries.get(found.index) is some(entry)
      and has_lost(after, before, entry.list, found.pairs, found.amount)
  }
}

// Subtracting the components has changed no peak that they don't pair.
pub spec fn keeps_unpaired(after: [Peak], before: [Peak], components: [Component]) -> Bool {
  after.size == before.size and every at in 0..after.size {
    identical(after[at], before[at]) or any found in components { is_paired(at, found.pairs) }
  }
}

pub spec fn is_paired(query_index: Int, pairs: [Pair]) -> Bool {
  any pair in pairs { pair.query == query_index }
}
