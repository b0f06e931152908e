// A library of labeled peak lists, and the search that ranks them against a query.

part mixture

import ./comparison { Comparison, Matching, compare }
import ./distance { Distance }
import ./pairing { Pair }
import ./peak_list { Peak, PeakList }
import ./rules {
  are_different_entries, is_fair_component, is_fair_pairing, is_good_match, is_paired,
  is_remainder_of, keeps_unpaired,
}
import ./subtraction { fitted_amount, share_removed, subtract }

pub data Entry { label: Text, list: PeakList }
pub type Library { pub readonly entries: List<Entry> }

pub fn Library.new() -> Library { Library { entries: [] } }

// Entries may share a label, as several measurements of one thing do.
pub fn Library.add(edit self, take label: Text, take list: PeakList) {
  @entries.push(Entry { label, list })
}

// An entry's label and its index in `entries`, with the fields of its Comparison.
pub data Hit { label: Text, index: Size, score: F64, shift: Distance, pairs: List<Pair> }

// Returns the entries that pair with any of the query's peaks, best first, or just the `top` few.
// Those with equal scores stay in the order that they were added.
pub fn Library.search(self, query: PeakList, matching: Matching, top: Size? = none) -> List<Hit> {
  claim every hit in result {
    @entries.get(hit.index) is some(entry)
      and hit.label == entry.label
      and 0.0 < hit.score <= 1.0
      and hit.pairs.size > 0
      and is_fair_pairing(hit.pairs, hit.shift, query, entry.list, matching)
  }

  var hits = List<Hit>()
  for index, entry in @entries {
    Comparison { score, shift, pairs } = compare(query, entry.list, matching)
    if not pairs.is_empty() {
      hits.push(Hit { label: entry.label, index, score, shift, pairs })
    }
  }

  hits.sort_by(hit => -hit.score)
  if top is some(count) { hits.truncate(count) }
  hits
}
