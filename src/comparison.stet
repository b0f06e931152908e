// Compares one query with one entry, and scores how well they agree.

import ./distance { Distance }
import ./pairing { Pair, best_pairing }
import ./peak_list { PeakList }

// The rules for pairing peaks.
pub type Matching { pub readonly tolerance: Distance }

pub type BadMatching = tolerance

pub BadMatching is Shown {
  fn text(self) -> Text { "the tolerance must be finite, and 0 or more" }
}

pub fn Matching.new(tolerance: Distance) -> Matching fails BadMatching {
  if not is_length(tolerance) { fail :tolerance }
  Matching { tolerance }
}

fn is_length(length: Distance) -> Bool { length.value().is_finite() and length.value() >= 0.0 }

pub data Comparison {
  // From 0, if no peaks pair, to 1, if they all do and their strengths are in proportion.
  score: F64,
  // In order of position.
  pairs: List<Pair>,
}

pub fn compare(query: PeakList, entry: PeakList, matching: Matching) -> Comparison {
  found = best_pairing(query, entry, matching.tolerance)
  Comparison { score: cosine(found.agreement, query, entry), pairs: found.pairs }
}

fn cosine(agreement: Int, query: PeakList, entry: PeakList) -> F64 {
  if agreement == 0 { return 0.0 }

  // Rounding can take the quotient just over 1.
  min(F64(agreement) / (F64(query.squared_length) * F64(entry.squared_length)).sqrt(), 1.0)
}
