// Compares one query with one entry, and scores how well they agree.

import ./distance { Distance, is_length, is_shift_limit }
import ./pairing { Pair, best_pairing }
import ./peak_list { PeakList }
import ./rules { agreement_of, is_allowed_shift, is_fair_pairing, is_unbeaten, is_within_limit }
import ./shifting { best_shifted_pairing }

// The rules for pairing peaks.
pub type Matching { pub readonly tolerance: Distance, pub readonly max_shift: Distance }
  claim is_length(@tolerance) and is_shift_limit(@max_shift)

pub type BadMatching = tolerance | max_shift

pub BadMatching is Shown {
  fn text(self) -> Text {
    match self {
      :tolerance => "the tolerance must be finite, and 0 or more"
      :max_shift => "max_shift must be finite, 0 or more, and under 1 if it's relative"
    }
  }
}

// A relative tolerance is a fraction of the query peak's position. An entry's peaks may first be
// shifted together, by up to `max_shift` in either direction.
pub fn Matching.new(tolerance: Distance, max_shift: Distance = :absolute(0.0)) -> Matching
    fails BadMatching {
  spec too_far = if max_shift is :relative(_) { 1.0 } else { F64.infinity() }

  claim succeeds
    == (0.0 <= tolerance.value() < F64.infinity() and 0.0 <= max_shift.value() < too_far)
  claim if succeeds {
    identical(result.tolerance, tolerance) and identical(result.max_shift, max_shift)
  }

  if not is_length(tolerance) { fail :tolerance }
  if not is_shift_limit(max_shift) { fail :max_shift }
  Matching { tolerance, max_shift }
}

// A limit of one kind can't bound a shift of the other, unless that's 0 and so moves nothing.
internal fn Matching.allows(self, shift: Distance) -> Bool {
  claim result == is_within_limit(shift, @max_shift)

  is_same_kind = (shift is :absolute(_)) == (@max_shift is :absolute(_))
  shift.value() == 0.0 or (is_same_kind and shift.value().abs() <= @max_shift.value())
}

pub data Comparison {
  // From 0, if no peaks pair, to 1, if they all do and their strengths are in proportion.
  score: F64,
  // What moves the entry's positions onto the query's. It's of the same kind as `max_shift`.
  shift: Distance,
  // In order of position.
  pairs: List<Pair>,
}

pub fn compare(query: PeakList, entry: PeakList, matching: Matching) -> Comparison {
  claim is_fair_pairing(result.pairs, result.shift, query, entry, matching)
  claim is_allowed_shift(result.shift, matching.max_shift)
  claim if result.pairs.is_empty() { result.score == 0.0 } else { 0.0 < result.score <= 1.0 }
  claim result.score == cosine(agreement_of(result.pairs, query, entry), query, entry)
  claim is_unbeaten(
    agreement_of(result.pairs, query, entry),
    query,
    entry,
    matching.tolerance,
    :absolute(0.0),
  )

  found = best_shifted_pairing(query, entry, matching.tolerance, matching.max_shift)
  Comparison {
    score: cosine(found.agreement, query, entry),
    shift: found.shift,
    pairs: found.pairs,
  }
}

// Compares at exactly this shift, and tries no other.
pub fn compare_at(
  query: PeakList,
  entry: PeakList,
  matching: Matching,
  shift: Distance,
) -> Comparison {
  proved require is_within_limit(shift, matching.max_shift)
  claim is_fair_pairing(result.pairs, shift, query, entry, matching)
  claim result.pairs.is_empty() or 0.0 < result.score <= 1.0
  claim is_unbeaten(
    agreement_of(result.pairs, query, entry),
    query,
    entry,
    matching.tolerance,
    shift,
  )

  found = best_pairing(query, entry, matching.tolerance, shift)
  Comparison { score: cosine(found.agreement, query, entry), shift, pairs: found.pairs }
}

fn cosine(agreement: Int, query: PeakList, entry: PeakList) -> F64 {
  claim if agreement > 0 and query.squared_length > 0 and entry.squared_length > 0 {
    0.0 < result <= 1.0
  }

  if agreement == 0 { return 0.0 }

  // Rounding can take the quotient just over 1.
  min(F64(agreement) / (F64(query.squared_length) * F64(entry.squared_length)).sqrt(), 1.0)
}
