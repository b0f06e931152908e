// A library of labeled peak lists, and the search that ranks them against a query.

part candidates, fit, mixture

import ./comparison { Comparison, Matching, compare, compare_at }
import ./component { CantExplain, Component, Thresholds, fits_in_float, meets }
import ./distance { Distance }
import ./layer { Layer }
import ./overlay { Overlay }
import ./pairing { Pair }
import ./peak_list { Peak, PeakList }
import ./rules {
  agreement_of, are_by_share, are_different_entries, are_ranked, are_subtracted, is_allowed_shift,
  is_best_at, is_fair_component, is_fair_hit, is_good_match, is_left_over, is_paired,
  is_remainder_of, is_unbeaten, is_within_limit, keeps_unpaired, outranks, total_gap_of,
}
import ./shape { Shape }
import ./subtraction { explained_parts, fitted_amount, share_removed, subtract, subtract_together }
import ./total_gap { TotalGap }

pub data Entry { label: Text, list: PeakList }
pub type Library { pub readonly entries: List<Entry> }

pub fn Library.new() -> Library {
  claim result.entries.is_empty()

  Library { entries: [] }
}

// Entries may share a label, as several measurements of one thing do.
pub fn Library.add(edit self, take label: Text, take list: PeakList) {
  claim identical(@entries, old @entries + [Entry { label: old label, list: old list }])

  @entries.push(Entry { label, list })
}

// An entry's label and its index in `entries`, with the fields of its Comparison.
pub data Hit { label: Text, index: Size, score: F64, shift: Distance, pairs: List<Pair> }

spec fn Hit.reports(self, found: Comparison) -> Bool {
  @score == found.score and identical(@shift, found.shift) and @pairs == found.pairs
}

// Returns the entries that pair with any of the query's peaks, best first, or just the `top` few.
// Of equal scores, the lesser shift comes first, then the closer pairs, and then the first added.
pub fn Library.search(self, query: PeakList, matching: Matching, top: Size? = none) -> List<Hit> {
  claim every hit in result {
    is_fair_hit(hit, @entries, query, matching) and is_allowed_shift(hit.shift, matching.max_shift)
  }

  claim every hit in result {
    hit.reports(compare(query, @entries[hit.index].list, matching))
  }

  claim are_ranked(result, query, @entries)
  claim if top is some(count) { result.size <= count }

  // An entry that has pairs is left out only when the top is full of ones that rank above it.
  claim every index, entry in @entries {
    Comparison { score, shift, pairs } = compare(query, entry.list, matching)
    own = Hit { label: entry.label, index, score, shift, pairs }
    pairs.is_empty()
      or result.any(hit => hit.index == index)
      or (top == result.size and result.all(hit => outranks(hit, own, query, @entries)))
  }

  var contenders = List<Contender>()
  contenders.reserve(@entries.size)
  for index, entry in @entries {
    invariant every at, contender in contenders {
      contender.hit.index < index
        and every earlier in 0..at { contenders[earlier].hit.index < contender.hit.index }
    }

    invariant every contender in contenders {
      is_fair_hit(contender.hit, @entries, query, matching)
        and is_allowed_shift(contender.hit.shift, matching.max_shift)
        and contender.hit.reports(compare(query, @entries[contender.hit.index].list, matching))
    }

    invariant every done in 0..index {
      compare(query, @entries[done].list, matching).pairs.is_empty()
        or contenders.any(contender => contender.hit.index == done)
    }

    Comparison { score, shift, pairs } = compare(query, entry.list, matching)
    if pairs.is_empty() { continue }

    // The gap is quickest to work out now, while the entry's peaks are still in the cache.
    gap = TotalGap.of(query, entry.list, pairs, shift)
    contenders.push(Contender { hit: Hit { label: entry.label, index, score, shift, pairs }, gap })
  }

  @rank(edit contenders, query)
  var hits = hits_of(contenders)
  if top is some(count) { hits.truncate(count) }
  hits
}

// A hit, with the total gap that may settle a tie.
data Contender { hit: Hit, gap: TotalGap }

fn Contender.beats(self, other: Contender) -> Bool {
  if @hit.score != other.hit.score { return @hit.score > other.hit.score }
  (@hit.shift.value().abs(), @gap, @hit.index)
    < (other.hit.shift.value().abs(), other.gap, other.hit.index)
}

// It has the hit's true gap, and none of the numbers that it's ranked by is a NaN.
spec fn Contender.can_be_ranked(self, query: PeakList, entries: [Entry]) -> Bool {
  @hit.score > 0.0
    and @hit.shift.value().is_finite()
    and @gap.sum == total_gap_of(@hit, query, entries)
    and @gap.sum >= 0.0
    and @gap.scaled_sum >= 0.0
    and (@gap.scaled_sum == 0.0 or not @gap.sum.is_finite())
}

fn Library.rank(self, edit contenders: List<Contender>, query: PeakList) {
  proved require every contender in contenders { contender.can_be_ranked(query, @entries) }
  proved require every later in 0..contenders.size {
    every earlier in 0..later { contenders[earlier].hit.index != contenders[later].hit.index }
  }

  claim is_permutation(contenders, old contenders)
  claim are_ranked(contenders.map(contender => contender.hit), query, @entries)

  contenders.sort_with((a, b) => a.beats(b))
}

// This moves each hit, where `map` would copy its label and its pairs.
fn hits_of(take contenders: List<Contender>) -> List<Hit> {
  claim identical(result, (old contenders).map(contender => contender.hit))

  var hits = List<Hit>()
  hits.reserve(contenders.size)
  for contender in take contenders { hits.push(take contender.hit) }
  hits
}
