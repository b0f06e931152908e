// Explains a query as a mixture at one shift, by fitting all its amounts together.

part of library

pub data Fit {
  // Every component has this one. It's the caller's, or else of the same kind as `max_shift`.
  shift: Distance,
  // The greatest share comes first, and ties are in the library's order.
  components: List<Component>,
  // The query's peaks that are stronger than predicted, with the difference.
  unexplained: List<Peak>,
  // Where more was predicted than measured, with the difference, in order of position.
  missing: List<Peak>,
  // From 0, if the components predict the query exactly, to 1, if they predict none of it.
  misfit: F64,
}

// The amounts have the least sum of squared differences between predicted and measured strengths.
// A `shift` is used just as it's given, and has to be within `max_shift`. Without one, the shift is
// that of a search's first hit that meets `min_score` and `min_coverage`.
pub fn Library.fit(
  self,
  query: PeakList,
  matching: Matching,
  thresholds: Thresholds = Thresholds {},
  shift: Distance? = none,
) -> Fit fails CantExplain {
  spec minimums = [thresholds.min_score, thresholds.min_coverage, thresholds.min_share]

  claim (fails :bad_threshold) == minimums.any(minimum => not (0.0 <= minimum <= 1.0))
  claim (fails :bad_shift)
    == (minimums.all(minimum => 0.0 <= minimum <= 1.0)
      and shift is some(given)
      and not is_within_limit(given, matching.max_shift))
  claim if succeeds and shift is none { is_allowed_shift(result.shift, matching.max_shift) }
  claim if succeeds and shift is some(given) {
    given.value().is_finite()
      and identical(result.shift, given)
      and every found in result.components { identical(found.shift, given) }
  }

  claim if succeeds {
    every found in result.components {
      is_fair_component(found, @entries, query, matching)
        and is_best_at(result.shift, found, @entries, query, matching)
        and is_good_match(found, thresholds)
    }
  }

  claim if succeeds {
    are_different_entries(result.components) and are_by_share(result.components)
  }

  claim if succeeds and thresholds.max_components is some(most) { result.components.size <= most }
  claim if succeeds {
    every peak in result.missing { peak.strength > 0.0 }
  }

  claim if succeeds {
    is_left_over(result.unexplained, query, result.components, @entries)
  }

  // A fit at one shift is the same whether that was found or given.
  claim if succeeds and not result.components.is_empty() {
    identical(result, @fit_at(query, matching, thresholds, result.shift))
  }

  claim if thresholds.are_fractions() and shift is some(given) and matching.allows(given) {
    if @fit_at(query, matching, thresholds, given) returns there {
      succeeds and identical(result, there)
    }
  }

  if not thresholds.are_fractions() { fail :bad_threshold }
  if shift is some(given) and not matching.allows(given) { fail :bad_shift }
  if (shift else @leading_shift(query, matching, thresholds)) is some(chosen) {
    @fit_at(query, matching, thresholds, chosen)
  } else {
    // No hit is good enough to give a shift, so there are no candidates.
    @fit_together([], query, thresholds, matching.max_shift.with_value(0.0))
  }
}

fn Library.fit_at(
  self,
  query: PeakList,
  matching: Matching,
  thresholds: Thresholds,
  shift: Distance,
) -> Fit fails CantExplain {
  proved require is_within_limit(shift, matching.max_shift)

  @fit_together(@candidates(query, matching, thresholds, shift), query, thresholds, shift)
}

// Solves for the candidates' amounts, and reports what they leave of the query.
fn Library.fit_together(
  self,
  candidates: [Candidate],
  query: PeakList,
  thresholds: Thresholds,
  shift: Distance,
) -> Fit fails CantExplain {
  proved require are_different_candidates(candidates)
  proved require every candidate in candidates { candidate.hit.index < @entries.size }

  var layers = List<Layer>()
  for candidate in candidates { layers.push(@layer_of(candidate)) }
  var overlay = Overlay.new(query, layers, shift)
  components = survivors(edit overlay, candidates, thresholds)
  for found in components {
    if not fits_in_float(found.amount) { fail :amount_out_of_range(found.index) }
  }

  left = subtract_together(query, components, @entries)
  unexplained = left.peaks.filter(peak => peak.strength > 0.0)
  Fit { shift, components, unexplained, missing: overlay.missing(), misfit: overlay.misfit() }
}

// The shift of a search's first hit that meets `min_score` and `min_coverage`.
fn Library.leading_shift(
  self,
  query: PeakList,
  matching: Matching,
  thresholds: Thresholds,
) -> Distance? {
  claim if result is some(shift) { is_allowed_shift(shift, matching.max_shift) }

  for hit in @search(query, matching) {
    entry = @entries[hit.index].list
    if thresholds.admitted_coverage(hit.score, entry, hit.pairs) is not none { return hit.shift }
  }

  none
}

// Drops the candidate with the least share and refits, until those above 0 meet the thresholds.
fn survivors(
  edit overlay: Overlay,
  candidates: [Candidate],
  thresholds: Thresholds,
) -> List<Component> {
  proved require are_different_candidates(candidates)
  claim are_different_entries(result) and are_by_share(result)
  claim if thresholds.max_components is some(most) { result.size <= most }
  claim every found in result {
    meets(found.share, thresholds.min_share) and any candidate in candidates {
      identical(found, candidate.component(found.amount, found.share))
    }
  }

  loop {
    shares = overlay.shares()
    var ranked = List.filled_by(candidates.size, at => at).filter(at => overlay.is_present(at))
    ranked.sort_by(at => (-shares[at], candidates[at].hit.index))
    weakest = ranked.last() else return []
    has_room = ranked.size <= (thresholds.max_components else ranked.size)
    if has_room and ranked.all(at => meets(shares[at], thresholds.min_share)) {
      return ranked.map(at => candidates[at].component(overlay.amount(at), shares[at]))
    }

    overlay.drop_layer(weakest)
  }
}
