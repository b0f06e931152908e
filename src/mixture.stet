// Explains a query as a mixture, by subtracting the best good match until there isn't one.

part of library

pub data Mixture {
  // In the order that they were subtracted.
  components: List<Component>,
  // The query's peaks that have any strength left, with that strength.
  unexplained: List<Peak>,
}

// Each entry is subtracted at most once, and an earlier choice is never revised.
pub fn Library.explain(
  self,
  query: PeakList,
  matching: Matching,
  thresholds: Thresholds = Thresholds {},
) -> Mixture fails CantExplain {
  spec minimums = [thresholds.min_score, thresholds.min_coverage, thresholds.min_share]

  claim (fails :bad_threshold) == minimums.any(minimum => not (0.0 <= minimum <= 1.0))
  claim never fails :bad_shift
  claim if succeeds {
    every found in result.components {
      is_fair_component(found, @entries, query, matching)
        and is_allowed_shift(found.shift, matching.max_shift)
        and is_good_match(found, thresholds)
    }
  }

  claim if succeeds { are_different_entries(result.components) }
  claim if succeeds and thresholds.max_components is some(most) { result.components.size <= most }
  claim if succeeds {
    is_left_over(result.unexplained, query, result.components, @entries)
  }

  if not thresholds.are_fractions() { fail :bad_threshold }
  var components = List<Component>(), left = query
  while components.size < (thresholds.max_components else @entries.size) {
    invariant is_remainder_of(left.peaks, query.peaks)
    invariant keeps_unpaired(left.peaks, query.peaks, components)
    invariant are_subtracted(left.peaks, query.peaks, components, @entries)
    invariant every found in components {
      is_fair_component(found, @entries, query, matching) and is_good_match(found, thresholds)
    }

    unused = @search(left, matching).filter(hit => components.all(used => used.index != hit.index))
    step = @first_good_step(unused, query, left, thresholds) else break
    components.push(step.component)
    left = step.left
  }

  Mixture { components, unexplained: left.peaks.filter(peak => peak.strength > 0.0) }
}

// A component, and what's left of the query once it's subtracted.
data Step { component: Component, left: PeakList }

spec fn Hit.became(self, found: Component) -> Bool {
  @label == found.label
    and @index == found.index
    and @pairs == found.pairs
    and identical(@score, found.score)
    and identical(@shift, found.shift)
}

fn Library.first_good_step(
  self,
  hits: [Hit],
  query: PeakList,
  before: PeakList,
  thresholds: Thresholds,
) -> Step? fails CantExplain {
  proved require is_remainder_of(before.peaks, query.peaks)
  claim never fails :bad_threshold
  claim never fails :bad_shift
  claim if succeeds and result is some(step) { is_remainder_of(step.left.peaks, before.peaks) }
  claim if succeeds and result is some(step) {
    every at, peak in before.peaks {
      identical(step.left.peaks[at], peak) or is_paired(at, step.component.pairs)
    }
  }

  claim if succeeds and result is some(step) {
    are_subtracted(step.left.peaks, query.peaks, [step.component], @entries)
  }

  claim if succeeds and result is some(step) {
    is_good_match(step.component, thresholds) and any hit in hits { hit.became(step.component) }
  }

  for hit in hits {
    Hit { label, index, score, shift, pairs } = hit
    entry = @entries[index].list
    coverage = thresholds.admitted_coverage(score, entry, pairs) else continue
    amount = fitted_amount(before, entry, pairs)
    if not fits_in_float(amount) {
      explained = query.fraction_in(explained_parts(before, entry, pairs))
      if meets(explained, thresholds.min_share) { fail :amount_out_of_range(index) }
      continue
    }

    left = subtract(query, before, entry, pairs, amount)
    share = share_removed(query, before, left, pairs)
    if not meets(share, thresholds.min_share) { continue }
    component = Component { label, index, amount, score, coverage, share, shift, pairs }
    return Step { component, left }
  }

  none
}
