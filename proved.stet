// Rules about more than one call of the package.

import ./peaksearch { Distance, Library, Matching, PeakList, Thresholds }

// If a fit has components, asking again with the shift that it reported gives the same answer.
pub fn reported_shift_repeats_fit(
  library: Library,
  query: PeakList,
  matching: Matching,
  thresholds: Thresholds,
  shift: Distance?,
) -> ProofOnly<Bool> {
  claim result

  first = library.fit(query, matching, thresholds, shift) catch _ { return proof_only(true) }
  if first.components.is_empty() { return proof_only(true) }
  again = library.fit(query, matching, thresholds, first.shift) catch _ { return proof_only(false) }
  proof_only(identical(again, first))
}
