// Chooses the entries whose amounts a fit solves for.

part of library

// A hit at the fit's shift that meets `min_score` and `min_coverage`.
data Candidate { hit: Hit, coverage: F64 }

fn Candidate.component(self, amount: F64, share: F64) -> Component {
  Hit { label, index, score, shift, pairs } = @hit
  Component { label, index, amount, score, coverage: @coverage, share, shift, pairs }
}

spec fn are_different_candidates(candidates: [Candidate]) -> Bool {
  every later in 0..candidates.size {
    every earlier in 0..later { candidates[earlier].hit.index != candidates[later].hit.index }
  }
}

// It has all that's claimed of a component, apart from an amount and a share.
spec fn Library.is_sound(
  self,
  candidate: Candidate,
  query: PeakList,
  matching: Matching,
  thresholds: Thresholds,
  shift: Distance,
) -> Bool {
  Candidate { hit, coverage } = candidate
  entry = @entries.get(hit.index) else return false
  agreement = agreement_of(hit.pairs, query, entry.list)
  is_fair_hit(hit, @entries, query, matching)
    and identical(hit.shift, shift)
    and is_unbeaten(agreement, query, entry.list, matching.tolerance, shift)
    and meets(hit.score, thresholds.min_score)
    and meets(coverage, thresholds.min_coverage)
}

// They're in the library's order.
fn Library.candidates(
  self,
  query: PeakList,
  matching: Matching,
  thresholds: Thresholds,
  shift: Distance,
) -> List<Candidate> {
  proved require is_within_limit(shift, matching.max_shift)
  claim are_different_candidates(result)
  claim every candidate in result { @is_sound(candidate, query, matching, thresholds, shift) }

  var candidates = List<Candidate>()
  for index, entry in @entries {
    invariant are_different_candidates(candidates)
    invariant every candidate in candidates { candidate.hit.index < index }

    Comparison { score, pairs, .. } = compare_at(query, entry.list, matching, shift)
    if pairs.is_empty() { continue }
    coverage = thresholds.admitted_coverage(score, entry.list, pairs) else continue
    hit = Hit { label: entry.label, index, score, shift, pairs }
    candidates.push(Candidate { hit, coverage })
  }

  @drop_look_alikes(edit candidates, query)
  candidates.sort_by(candidate => candidate.hit.index)
  candidates
}

// Of the candidates that have one shape, this keeps the closest, or in a tie, the first added.
fn Library.drop_look_alikes(self, edit candidates: List<Candidate>, query: PeakList) {
  proved require are_different_candidates(candidates)
  claim are_different_candidates(candidates)
  claim every kept in candidates {
    any candidate in old candidates { identical(kept, candidate) }
  }

  candidates.sort_by(candidate => {
    hit = candidate.hit
    (TotalGap.of(query, @entries[hit.index].list, hit.pairs, hit.shift), hit.index)
  })

  var seen = List<Shape>()
  candidates.retain(candidate => {
    shape = Shape.of(@layer_of(candidate), candidate.hit.shift)
    if seen.any(closer => closer.is_like(shape)) { return false }
    seen.push(shape)
    true
  })
}

fn Library.layer_of(self, candidate: Candidate) -> Layer {
  Layer { peaks: @entries[candidate.hit.index].list.peaks, pairs: candidate.hit.pairs }
}
