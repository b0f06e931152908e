// A library of labeled peak lists, and the search that ranks them against a query.

part fit, mixture

import ./comparison { Comparison, Matching, TotalDistance, compare, compare_at, total_distance }
import ./component { CantExplain, Component, Thresholds, fits_in_float, meets }
import ./distance { Distance }
import ./overlay { Layer, Overlay, distinct_layers }
import ./pairing { Pair }
import ./peak_list { Peak, PeakList }
import ./rules {
  are_by_share, are_different_entries, are_ranked, are_subtracted, distance_of, is_allowed_shift,
  is_best_at, is_fair_component, is_fair_pairing, is_good_match, is_left_over, is_paired,
  is_remainder_of, is_within_limit, keeps_unpaired, outranks,
}
import ./subtraction { explained_parts, fitted_amount, share_removed, subtract, subtract_together }

pub data Entry { label: Text, list: PeakList }
pub type Library { pub readonly entries: List<Entry> }

pub fn Library.new() -> Library {
  claim result.entries.is_empty()

  Library { entries: [] }
}

// Entries may share a label, as several measurements of one thing do.
pub fn Library.add(edit self, take label: Text, take list: PeakList) {
  claim identical(@entries, old @entries + [Entry { label: old label, list: old list }])

  @entries.push(Entry { label, list })
}

// An entry's label and its index in `entries`, with the fields of its Comparison.
pub data Hit { label: Text, index: Size, score: F64, shift: Distance, pairs: List<Pair> }

spec fn Hit.reports(self, found: Comparison) -> Bool {
  @score == found.score and identical(@shift, found.shift) and @pairs == found.pairs
}

// The hit's entry has its true distance in the list, and neither part of that is a NaN.
spec fn Hit.is_measured(
  self,
  distances: [TotalDistance],
  query: PeakList,
  entries: [Entry],
) -> Bool {
  (total, overflow) = distances.get(@index) else return false
  total == distance_of(self, query, entries)
    and total >= 0.0
    and overflow >= 0.0
    and (overflow == 0.0 or not total.is_finite())
}

// Returns the entries that pair with any of the query's peaks, best first, or just the `top` few.
// Of equal scores, the lesser shift comes first, then the closer pairs, and then the first added.
pub fn Library.search(self, query: PeakList, matching: Matching, top: Size? = none) -> List<Hit> {
  claim every hit in result {
    @entries.get(hit.index) is some(entry)
      and hit.label == entry.label
      and 0.0 < hit.score <= 1.0
      and hit.pairs.size > 0
      and is_fair_pairing(hit.pairs, hit.shift, query, entry.list, matching)
      and is_allowed_shift(hit.shift, matching.max_shift)
  }

  claim every hit in result {
    hit.reports(compare(query, @entries[hit.index].list, matching))
  }

  claim are_ranked(result, query, @entries)
  claim if top is some(count) { result.size <= count }

  // An entry that has pairs is left out only when the top is full of ones that rank above it.
  claim every index, entry in @entries {
    Comparison { score, shift, pairs } = compare(query, entry.list, matching)
    own = Hit { label: entry.label, index, score, shift, pairs }
    pairs.is_empty()
      or result.any(hit => hit.index == index)
      or (top == result.size and result.all(hit => outranks(hit, own, query, @entries)))
  }

  // A distance is quickest to work out while its entry's peaks are still in the cache.
  var hits = List<Hit>(), distances = List<TotalDistance>()
  for index, entry in @entries {
    invariant distances.size == index
    invariant every done in 0..index {
      compare(query, @entries[done].list, matching).pairs.is_empty()
        or hits.any(hit => hit.index == done)
    }

    Comparison { score, shift, pairs } = compare(query, entry.list, matching)
    distances.push(total_distance(query, entry.list, pairs, shift))
    if not pairs.is_empty() {
      hits.push(Hit { label: entry.label, index, score, shift, pairs })
    }
  }

  @rank(edit hits, query, distances)
  if top is some(count) { hits.truncate(count) }
  hits
}

// `distances` has one for each entry.
fn Library.rank(self, edit hits: List<Hit>, query: PeakList, distances: [TotalDistance]) {
  proved require every hit in hits {
    hit.score > 0.0
      and hit.shift.value().is_finite()
      and hit.is_measured(distances, query, @entries)
  }

  proved require every later in 0..hits.size {
    every earlier in 0..later { hits[earlier].index != hits[later].index }
  }

  claim are_ranked(hits, query, @entries) and is_permutation(hits, old hits)

  hits.sort_with((a, b) => {
    if a.score != b.score { return a.score > b.score }
    (a.shift.value().abs(), distances[a.index], a.index)
      < (b.shift.value().abs(), distances[b.index], b.index)
  })
}
