// A slow model of `fit`, written from README.md and NOTES.md. It tries every subset of the
// candidates, and follows every way to settle a tie between amounts. Its pairs and hits come from
// `compare` and `search`, which have models of their own.
import random
import ./comparison { Matching, compare }
import ./component { Component, Thresholds }
import ./distance { Distance }
import ./generators {
  Blend, Sketch, Width, anything, blend, delicate_strength, drawn, drawn_library, drawn_thresholds,
  partly_vanishing, whole_strength,
}
import ./library { Fit, Library }
import ./model { is_good, is_same_match, length, moved, plain_score, plain_total_gap, shifted }
import ./pairing { Pair }
import ./peak_list { Peak, PeakList }

// Its amount and share are 1, until they're worked out.
fn Blend.component(self, index: Size, shift: Distance, pairs: [Pair]) -> Component {
  entry = @library.entries[index]
  paired = pairs.sum(pair => entry.list.peaks[pair.entry].strength)
  coverage = paired / entry.list.peaks.sum(peak => peak.strength)
  score = plain_score(@query, entry.list, pairs)
  Component { label: entry.label, index, amount: 1.0, score, coverage, share: 1.0, shift, pairs }
}

fn Blend.candidates(
  self,
  matching: Matching,
  thresholds: Thresholds,
  shift: Distance,
) -> List<Component> {
  var candidates = List<Component>()
  for index, entry in @library.entries {
    pairs = compare(@query, shifted(entry.list, shift), Matching.new(matching.tolerance)).pairs
    found = @component(index, shift, pairs)
    if not pairs.is_empty() and is_good(found, thresholds) { candidates.push(found) }
  }

  candidates.filter(found => {
    alike = candidates.filter(other => @predict_alike(found, other))
    alike.min_by(other => (@total_gap(other), other.index))?.index == found.index
  })
}

fn Blend.total_gap(self, found: Component) -> F64 {
  plain_total_gap(@query, @library.entries[found.index].list, found.pairs, found.shift)
}

// Whether they predict the same at every spot, apart from one factor. Whole strengths round
// nothing.
fn Blend.predict_alike(self, a: Component, b: Component) -> Bool {
  spots = @spots([a, b])
  (ours, theirs) = (spots.sum(spot => spot.parts[0]), spots.sum(spot => spot.parts[1]))
  spots.all(spot => spot.parts[0] * theirs == spot.parts[1] * ours)
}

// `parts` has what each component predicts there.
data Spot { position: F64, measured: F64, parts: List<F64> }

fn Spot.shortfall(self) -> F64 { @measured - @parts.sum() }

fn Blend.spots(self, components: [Component]) -> List<Spot> {
  parts = List.filled(components.size, 0.0)
  var paired =
    @query.peaks.map(peak => Spot { position: peak.position, measured: peak.strength, parts })
  var unpaired = List<Spot>()
  for at, found in components {
    for index, peak in @library.entries[found.index].list.peaks {
      if found.pairs.first_where(pair => pair.entry == index) is some(pair) {
        paired[pair.query].parts[at] = found.amount * peak.strength
        continue
      }

      position = moved(peak.position, found.shift)
      place = unpaired.find_where(spot => spot.position == position) else unpaired.size
      unpaired.grow_to(place + 1, Spot { position, measured: 0.0, parts })
      unpaired[place].parts[at] += found.amount * peak.strength
    }
  }

  paired + unpaired
}

// Solves the normal equations of the candidates whose bits are set, with the others at 0. Returns
// none unless there's just one solution, and it has them all above 0.
fn solved(spots: [Spot], count: Size, subset: Int) -> List<F64>? {
  is_in = List.filled_by(count, at => ((subset >> at) & 1) == 1)
  var rows = List.filled_by(count, i => {
    if not is_in[i] { return List.filled_by(count + 1, j => F64(Int(i == j))) }
    List.filled_by(count, j => spots.sum(spot => spot.parts[i] * spot.parts[j]))
      + [spots.sum(spot => spot.parts[i] * spot.measured)]
  })

  for i in 0..count {
    if rows[i][i] < 1e-9 { return none }
    pivot = rows[i].map(value => value / rows[i][i])
    rows = rows.map(row => List.filled_by(count + 1, j => row[j] - row[i] * pivot[j]))
    rows[i] = pivot
  }

  amounts = rows.map(row => row[count])
  if amounts.map(amount => amount > 1e-10) == is_in { amounts } else { none }
}

// Whether more of one candidate would lower the squared differences.
fn would_help(spots: [Spot], amounts: [F64], candidate: Size) -> Bool {
  slope = spots.sum(spot => {
    var shortfall = spot.measured
    for at, amount in amounts { shortfall -= amount * spot.parts[at] }
    shortfall * spot.parts[candidate]
  })

  slope > 1e-9
}

fn share_of(spots: [Spot], at: Size) -> F64 {
  explained = spots.sum(spot => {
    spot.parts[at] * if spot.shortfall() < 0.0 { spot.measured / spot.parts.sum() } else { 1.0 }
  })

  explained / spots.sum(spot => spot.measured)
}

fn Blend.ranked(self, candidates: [Component], amounts: [F64]) -> List<Component> {
  var present =
    List.filled_by(amounts.size, at => Component { ..candidates[at], amount: amounts[at] })
  present.retain(found => found.amount > 0.0)
  spots = @spots(present)
  for at in 0..present.size { present[at].share = share_of(spots, at) }
  present.sort_with((a, b) => a.share > b.share * (1.0 + 1e-11))
  present
}

// Every list of components that the rules allow.
fn Blend.outcomes(self, candidates: [Component], thresholds: Thresholds) -> List<List<Component>> {
  (spots, count) = (@spots(candidates), candidates.size)
  solutions =
    List.filled_by(1 << count, subset => solved(spots, count, subset)).filter_map(it => it)
  var outcomes = List<List<Component>>(), seen = Set<List<Int>>()
  var waiting: List<List<Int>> = [List.filled_by(count, at => at)]
  while waiting.pop() is some(remaining) {
    if not seen.add(remaining) { continue }
    for amounts in solutions {
      is_allowed = remaining.count(at => amounts[at] > 0.0) == amounts.count(amount => amount > 0.0)
      if not is_allowed or remaining.any(at => would_help(spots, amounts, at)) { continue }
      present = @ranked(candidates, amounts)
      is_too_many = thresholds.max_components is some(most) and present.size > most
      if is_too_many or present.any(found => not is_good(found, thresholds)) {
        dropped = present[present.size - 1].index
        waiting.push(remaining.filter(at => candidates[at].index != dropped))
      } else {
        outcomes.push(present)
      }
    }
  }

  outcomes
}

fn Blend.expect_as_modeled(self, matching: Matching, thresholds: Thresholds) {
  fit = @library.fit(@query, matching, thresholds)
  @expect_consistent(fit)
  hits = @library.search(@query, matching).map(hit => @component(hit.index, hit.shift, hit.pairs))
  if hits.first_where(found => is_good(found, thresholds)) is some(first) {
    @expect_modeled_at(first.shift, fit, matching, thresholds)
  } else {
    expect fit.shift.value() == 0.0 and fit.components.is_empty()
  }
}

fn Blend.expect_modeled_at(
  self,
  shift: Distance,
  fit: Fit,
  matching: Matching,
  thresholds: Thresholds,
) {
  expect fit.shift == shift
  allowed = @outcomes(@candidates(matching, thresholds, shift), thresholds)
  expect allowed.any(expected => {
    expected.size == fit.components.size and every at, found in fit.components {
      is_same_match(found, expected[at], amount_margin: 1e-10)
    }
  })

  expect @library.fit(@query, matching, thresholds, fit.shift) == fit
}

// Works the rest of an answer out from its components, and checks that their amounts are the best.
fn Blend.expect_consistent(self, fit: Fit) {
  @expect_best_amounts(fit)
  spots = @spots(fit.components)
  expect_differences(fit.unexplained, spots, sign: 1.0)
  expect_differences(fit.missing, spots.sorted_by(spot => spot.position), sign: -1.0)
}

// The shares and the misfit have to follow from them too.
fn Blend.expect_best_amounts(self, fit: Fit) {
  (spots, size) = (@spots(fit.components), length(@query))
  for at, found in fit.components {
    expect found.share.is_near(share_of(spots, at), 2e-11 * found.share)

    // The squared differences are convex in the amounts, so they're least where they have no slope.
    slope = spots.sum(spot => spot.parts[at] * spot.shortfall())
    expect slope.abs() <= 1e-14 * size * spots.sum(spot => spot.parts[at])
  }

  error = spots.sum(spot => spot.shortfall().powi(2)).sqrt()
  expect 0.0 <= fit.misfit <= 1.0
  expect fit.misfit.is_near(if size == 0.0 { 0.0 } else { error / size }, 1e-14)
}

fn expect_differences(listed: [Peak], spots: [Spot], sign: F64) {
  strongest = spots.map(spot => spot.measured).max() else 0.0
  var next = 0
  for spot in spots {
    is_paired = spot.measured > 0.0 and spot.parts.sum() > 0.0
    cutoff = if is_paired { max(1e-9 * spot.measured, 1e-13 * strongest) } else { 0.0 }

    // Rounding decides a difference that's this near to its cutoff.
    (difference, slack) =
      (sign * spot.shortfall(), 2e-15 * spot.parts.sum() + 2e-16 * spot.measured)
    if listed.get(next) is some(peak)
        and peak.position == spot.position
        and peak.strength > cutoff
        and peak.strength.is_near(difference, slack) {
      next += 1
    } else {
      expect difference <= cutoff + slack
    }
  }

  expect next == listed.size
}

type Sketches = List<Sketch> where it.size <= 6

test "a fit of any small lists agrees with the model" (
  entries: Sketches,
  sketch: Sketch,
  width: Width,
  limit: Width,
  seed: u32,
) {
  mixed = Blend { library: drawn_library(entries + entries.first_items(2)), query: drawn(sketch) }
  for thresholds in [anything, drawn_thresholds(seed)] {
    mixed.expect_as_modeled(Matching.new(width.distance(), limit.shift_limit()), thresholds)
  }
}

test "a fit of a true mixture agrees with the model" (
  seeds: (u32, u32),
  width: Width,
  limit: Width,
) {
  mixed = blend(seeds.0, whole_strength)
  for thresholds in [Thresholds {}, drawn_thresholds(seeds.1)] {
    mixed.expect_as_modeled(Matching.new(:absolute(0.2)), thresholds)
    mixed.expect_as_modeled(Matching.new(width.distance(), limit.shift_limit()), thresholds)
  }
}

// Of `max_shift`.
type Quarters = Int where -4 <= it <= 4

test "a fit at any given shift within the limit agrees with the model" (
  entries: Sketches,
  sketch: Sketch,
  seeds: (u32, u32),
  width: Width,
  limit: Width,
  quarters: Quarters,
) {
  matching = Matching.new(width.distance(), limit.shift_limit())
  shift = matching.max_shift.with_value(matching.max_shift.value() * F64(quarters) / 4.0)
  Blend { library, query } = blend(seeds.0, whole_strength)
  for mixed in [
    Blend { library, query: shifted(query, shift) },
    Blend { library: drawn_library(entries + entries.first_items(2)), query: drawn(sketch) },
  ] {
    for thresholds in [anything, drawn_thresholds(seeds.1)] {
      fit = mixed.library.fit(mixed.query, matching, thresholds, shift)
      mixed.expect_consistent(fit)
      mixed.expect_modeled_at(shift, fit, matching, thresholds)
    }
  }
}

test "among faint peaks and near ties, no other amounts give a smaller misfit" (
  seeds: (u32, u32),
  width: Width,
  limit: Width,
) {
  mixed = blend(seeds.0, delicate_strength)
  for matching in [
    Matching.new(:absolute(0.2)),
    Matching.new(width.distance(), limit.shift_limit()),
  ] {
    for thresholds in [anything, drawn_thresholds(seeds.1)] {
      mixed.expect_consistent(mixed.library.fit(mixed.query, matching, thresholds))
    }
  }
}

test "however faint some of the entries' peaks are, no other amounts give a smaller misfit" (
  seed: u32,
) {
  var rng = random.new(seed), library = Library.new()
  for _ in 0..6 {
    strengths = partly_vanishing(edit rng, 8)
    library.add("entry", PeakList.of(List.filled_by(8, place => (F64(place), strengths[place]))))
  }

  query = PeakList.of(List.filled_by(8, place => (F64(place), F64(rng.below(6)))))
  for thresholds in [anything, drawn_thresholds(seed)] {
    fit = library.fit(query, Matching.new(:absolute(0.2)), thresholds)
    Blend { library, query }.expect_best_amounts(fit)
  }
}

test "a faint unpaired peak is missing at the position of a query's peak that's explained" {
  mixed = blend(2_700_093_663, delicate_strength)
  fit = mixed.library.fit(mixed.query, Matching.new(:relative(0.25)), anything)
  expect fit.missing.any(peak => peak.strength < 1e-20)
  mixed.expect_consistent(fit)
}
