// Explains a query as a mixture, by subtracting the best good match until there isn't one.

part of library

// What counts as a good match. Each minimum is from 0 to 1, and is for that field of a Component.
pub data Thresholds {
  // A peak that no entry has lowers every score, so any default above 0 would let it hide a match.
  min_score: F64 = 0.0,
  min_coverage: F64 = 0.6,
  min_share: F64 = 0.01,
  max_components: Size? = none,
}

pub data Component {
  label: Text,
  // In the library's `entries`.
  index: Size,
  // What the entry's strengths were multiplied by.
  amount: F64,
  // Against what the earlier components had left of the query, or in a fit, against all of it.
  score: F64,
  // The fraction of the entry's total strength that was paired.
  coverage: F64,
  // The fraction of the whole query's total strength that this explains.
  share: F64,
  shift: Distance,
  // Their query indexes are those of the whole query.
  pairs: List<Pair>,
}

pub data Mixture {
  // In the order that they were subtracted.
  components: List<Component>,
  // The query's peaks that have any strength left, with that strength.
  unexplained: List<Peak>,
}

// `amount_out_of_range` holds the index of an entry whose strengths are about 10^308 or more times
// the query's, or the other way around. Only `fit` fails with `bad_shift`.
pub type CantExplain = bad_threshold | amount_out_of_range(Size) | bad_shift

pub CantExplain is Shown {
  fn text(self) -> Text {
    match self {
      :bad_threshold => "min_score, min_coverage and min_share must each be from 0 to 1"
      :amount_out_of_range(index) =>
        "the amount of the entry at index {index} doesn't fit in a float"
      :bad_shift =>
        "the shift must be a finite number, within max_shift, and of the same kind unless it's 0"
    }
  }
}

// Each entry is subtracted at most once, and an earlier choice is never revised.
pub fn Library.explain(
  self,
  query: PeakList,
  matching: Matching,
  thresholds: Thresholds = Thresholds {},
) -> Mixture fails CantExplain {
  spec minimums = [thresholds.min_score, thresholds.min_coverage, thresholds.min_share]

  claim (fails :bad_threshold) == minimums.any(minimum => not (0.0 <= minimum <= 1.0))
  claim never fails :bad_shift
  claim if succeeds {
    every found in result.components {
      is_fair_component(found, @entries, query, matching)
        and is_allowed_shift(found.shift, matching.max_shift)
        and is_good_match(found, thresholds)
    }
  }

  claim if succeeds { are_different_entries(result.components) }
  claim if succeeds and thresholds.max_components is some(most) { result.components.size <= most }
  claim if succeeds {
    every peak in result.unexplained {
      any source in query.peaks {
        peak.position == source.position and 0.0 < peak.strength <= source.strength
      }
    }
  }

  // What's left has one peak for each of the query's, so none is reported twice or lost.
  claim if succeeds {
    any rest: PeakList {
      identical(result.unexplained, rest.peaks.filter(peak => peak.strength > 0.0))
        and is_remainder_of(rest.peaks, query.peaks)
        and keeps_unpaired(rest.peaks, query.peaks, result.components)
        and are_subtracted(rest.peaks, query.peaks, result.components, @entries)
    }
  }

  if not thresholds.are_fractions() { fail :bad_threshold }
  var components = List<Component>(), left = query
  while components.size < (thresholds.max_components else @entries.size) {
    invariant is_remainder_of(left.peaks, query.peaks)
    invariant keeps_unpaired(left.peaks, query.peaks, components)
    invariant are_subtracted(left.peaks, query.peaks, components, @entries)
    invariant every found in components {
      is_fair_component(found, @entries, query, matching) and is_good_match(found, thresholds)
    }

    unused = @search(left, matching).filter(hit => components.all(used => used.index != hit.index))
    step = @first_good_step(unused, query, left, thresholds) else break
    components.push(step.component)
    left = step.left
  }

  Mixture { components, unexplained: left.peaks.filter(peak => peak.strength > 0.0) }
}

fn Thresholds.are_fractions(self) -> Bool {
  [@min_score, @min_coverage, @min_share].all(minimum => 0.0 <= minimum <= 1.0)
}

// Allows for rounding, which would otherwise decide whether a value exactly at its minimum passes.
fn meets(value: F64, minimum: F64) -> Bool { value >= minimum * (1.0 - 1e-6) }

fn coverage_of(entry: PeakList, pairs: [Pair]) -> F64 {
  entry.fraction_in(pairs.map(pair => entry.peaks[pair.entry]))
}

// Smaller floats lose digits, so what they left behind would depend on the query's scale.
fn fits_in_float(amount: F64) -> Bool { amount.is_finite() and amount >= F64.smallest_normal() }

// A component, and what's left of the query once it's subtracted.
data Step { component: Component, left: PeakList }

spec fn Component.is_from(self, hit: Hit) -> Bool {
  @label == hit.label
    and @index == hit.index
    and @pairs == hit.pairs
    and identical(@score, hit.score)
    and identical(@shift, hit.shift)
}

fn Library.first_good_step(
  self,
  hits: [Hit],
  query: PeakList,
  before: PeakList,
  thresholds: Thresholds,
) -> Step? fails CantExplain {
  proved require is_remainder_of(before.peaks, query.peaks)
  claim never fails :bad_threshold
  claim never fails :bad_shift
  claim if succeeds and result is some(step) { is_remainder_of(step.left.peaks, before.peaks) }
  claim if succeeds and result is some(step) {
    every at, peak in before.peaks {
      identical(step.left.peaks[at], peak) or is_paired(at, step.component.pairs)
    }
  }

  claim if succeeds and result is some(step) {
    are_subtracted(step.left.peaks, query.peaks, [step.component], @entries)
  }

  claim if succeeds and result is some(step) {
    is_good_match(step.component, thresholds) and any hit in hits { step.component.is_from(hit) }
  }

  for hit in hits {
    Hit { label, index, score, shift, pairs } = hit
    entry = @entries[index].list
    if not meets(score, thresholds.min_score) { continue }
    coverage = coverage_of(entry, pairs)
    if not meets(coverage, thresholds.min_coverage) { continue }
    amount = fitted_amount(before, entry, pairs)
    if not fits_in_float(amount) {
      explained = query.fraction_in(explained_parts(before, entry, pairs))
      if meets(explained, thresholds.min_share) { fail :amount_out_of_range(index) }
      continue
    }

    left = subtract(query, before, entry, pairs, amount)
    share = share_removed(query, before, left)
    if not meets(share, thresholds.min_share) { continue }
    component = Component { label, index, amount, score, coverage, share, shift, pairs }
    return Step { component, left }
  }

  none
}
