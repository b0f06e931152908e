import random
import ./comparison { Matching, compare }
import ./generators { Resolution, Sketch, Steps, Width, drawn, random_list }
import ./model {
  all_pairings, best_score, is_close, length, moved, plain_score, rounding, shifted, tabled_score,
  telling_shifts,
}
import ./peak_list { Peak }

fn at(positions: [F64]) -> PeakList { PeakList.of(positions.map(position => (position, 1.0))) }

test "an offset is found in either direction, but only within the limit" {
  offset = each(-3.25, 3.25)
  entry = at([10.0, 24.0, 47.0])
  query = shifted(entry, :absolute(offset))
  found = best_shifted_pairing(query, entry, :absolute(0.1), :absolute(each(4.0, F64.max_value())))
  expect found.pairs.size == 3 and found.shift.value().is_near(offset, 1e-12)
  expect best_shifted_pairing(query, entry, :absolute(0.1), :absolute(3.0))
    == Pairing { pairs: [], agreement: 0, shift: :absolute(0.0) }
}

test "a machine that runs 4% fast needs a relative shift" {
  (query, entry) = (at([0.0, 26.0, 52.0, 104.0]), at([0.0, 25.0, 50.0, 100.0]))
  found = best_shifted_pairing(query, entry, :absolute(0.1), :relative(0.05))
  expect found.pairs.size == 4
  expect found.shift is :relative(fraction) and fraction.is_near(0.04, 1e-12)
  expect best_shifted_pairing(query, entry, :absolute(0.1), :absolute(5.0)).pairs.size == 1
}

test "of two equally good shifts, the smaller wins" {
  sign = each(1.0, -1.0)
  found =
    best_shifted_pairing(at([-4.0 * sign, 3.0 * sign]), at([0.0]), :absolute(0.5), :absolute(9.0))
  expect found.shift == :absolute(3.0 * sign)
}

test "the shift favors strong pairs, as far as the tolerance and the limit allow" {
  entry = PeakList.of([(10.0, 3.0), (20.0, 1.0)])
  query = PeakList.of([(12.0, 3.0), (21.0, 1.0)])
  (width, most, expected) = each((3.0, 5.0, 1.9), (1.0, 5.0, 1.9), (0.6, 5.0, 1.6), (1.0, 1.2, 1.2))
  found = best_shifted_pairing(query, entry, :absolute(width), :absolute(most))
  expect found.pairs.size == 2 and found.shift.value().is_near(expected, rounding)
}

test "the shift is fitted however large or small the positions are" {
  unit = each(1e144, 1e300, 1e-170, 1e-200)
  (query, entry) = (at([10.2 * unit]), at([10.0 * unit]))
  relative = compare(query, entry, Matching.new(:relative(0.05), :relative(0.1)))
  absolute = compare(query, entry, Matching.new(:absolute(unit), :absolute(unit)))
  expect relative.shift.value().is_near(0.02, 1e-12)
  expect (absolute.shift.value() / unit).is_near(0.2, 1e-12)
}

test "a fit that's far past the limit gives the limit" {
  matching = Matching.new(:absolute(2.0), max_shift: :relative(0.1))
  expect compare(at([1.0]), at([each(1e-20, 1e-320)]), matching).shift == :relative(0.1)
}

test "a pairing that holds at just one shift is found" {
  found = best_shifted_pairing(at([12.0, 21.0]), at([10.0, 20.0]), :absolute(0.5), :absolute(5.0))
  expect found.pairs.size == 2 and found.shift.value().is_near(1.5, 1e-12)
}

test "where rounding spoils that one shift, a pair is still found beside it" {
  for tenths in 0..200 {
    entry = at([F64(tenths) / 10.0, F64(tenths + 100) / 10.0])
    query = at([F64(tenths + 7) / 10.0, F64(tenths + 109) / 10.0])
    expect not best_shifted_pairing(query, entry, :absolute(0.1), :absolute(1.0)).pairs.is_empty()
  }
}

test "an exact copy that's been shifted scores 1 with no tolerance" {
  (shift, limit) = each(
    (Distance.absolute(-0.01), Distance.absolute(0.5)),
    (Distance.relative(-0.17), Distance.relative(0.5)),
  )

  entry = at([1.8, 48.2, 65.5])
  expect compare(shifted(entry, shift), entry, Matching.new(:absolute(0.0), limit)).score == 1.0
}

test "allowing more of a shift doesn't lose a match" {
  matching = Matching.new(:absolute(0.1), max_shift: :absolute(each(0.5, 1.0)))
  expect compare(at([1.2, 16.3]), at([0.6, 15.9]), matching).score == 1.0
}

test "a pair that needs all of the shift and all of the tolerance is found" {
  matching = Matching.new(:absolute(0.1), max_shift: :absolute(0.5))
  expect compare(at([2.1, 4.5]), at([1.6, 3.9]), matching).score == 1.0
}

test "a shift can close a gap that's too wide for a float" {
  matching = Matching.new(:absolute(1e308), max_shift: :absolute(1.5e308))
  expect compare(at([1e308]), at([-1e308]), matching).score == 1.0
}

// Every edge of an absolute shift is on the grid, so for those the model is exhaustive.
test "no shift on a fine grid scores better" (a: Sketch, b: Sketch, width: Width, most: Width) {
  (query, entry, tolerance, limit) = (drawn(a), drawn(b), width.distance(), most.shift_limit())
  found = compare(query, entry, Matching.new(tolerance, limit))
  expect found.shift.value().abs() <= limit.value()
  expect (found.shift is :relative(_)) == most.is_relative
  expect all_pairings(query, shifted(entry, found.shift), tolerance).has(found.pairs)
  expect found.score.is_near(plain_score(query, entry, found.pairs), rounding)
  for step in -4 * most.steps..=4 * most.steps {
    shift: Distance = if most.is_relative {
      :relative(F64(step) / 64.0)
    } else {
      :absolute(F64(step) / 8.0)
    }

    expect best_score(query, shifted(entry, shift), tolerance) <= found.score + rounding
  }
}

fn stepped_list(edit rng: random.Rng, resolution: Resolution) -> PeakList {
  size = 1 + rng.below(12)
  PeakList.of(List.filled_by(size, _ => (resolution.position(edit rng), rng.float())))
}

// Everything is a whole number of steps, so many pairs are right at the edge of the tolerance.
test "no allowed shift scores better, however the positions round" (
  seed: u32,
  width: Width,
  most: Width,
) {
  expect_no_better_step(seed, width, most)
}

test "a group of shifts isn't ruled out by a bound that overflows" {
  expect_no_better_step(
    3,
    Width { is_relative: true, steps: 0 },
    Width { is_relative: false, steps: 5 },
  )
}

fn expect_no_better_step(seed: u32, width: Width, most: Width) {
  var rng = random.new(seed)
  for resolution in Resolution.all {
    (query, entry) = (stepped_list(edit rng, resolution), stepped_list(edit rng, resolution))
    tolerance = resolution.distance(width.is_relative, width.steps)
    limit = resolution.distance(most.is_relative, most.steps)
    found = compare(query, entry, Matching.new(tolerance, limit))
    for steps in -most.steps..=most.steps {
      shift = resolution.distance(most.is_relative, steps)
      expect tabled_score(query, entry, tolerance, shift) <= found.score + rounding
    }
  }
}

// A query and an entry, with positions from -10 to 20. Ties come from making all strengths equal.
fn random_lists(
  edit rng: random.Rng,
  fewest: Size,
  most: Size,
  has_ties: Bool = false,
) -> (PeakList, PeakList) {
  lists = List.filled_by(2, _ => {
    size = fewest + rng.below(most - fewest + 1)
    random_list(edit rng, size, -10.0, 20.0, (edit it) => if has_ties { 1.0 } else { it.float() })
  })

  (lists[0], lists[1])
}

test "in crowded lists, the bounds never rule out the best span" (
  seed: u32,
  width: Width,
  most: Width,
) {
  var rng = random.new(seed)
  (query, entry) = random_lists(edit rng, fewest: 15, most: 15)
  (tolerance, limit) = (width.distance(), most.shift_limit())
  found = best_shifted_pairing(query, entry, tolerance, limit)
  for span in spans_of(query, entry, tolerance, limit) {
    shift = span.middle(limit)
    expect best_pairing(query, entry, tolerance, shift).agreement <= found.agreement
  }
}

test "halving groups of spans finds the same merit as trying every span" (
  seed: u32,
  width: Width,
  most: Width,
  has_ties: Bool,
) {
  var rng = random.new(seed)
  (query, entry) = random_lists(edit rng, fewest: 21, most: 60, has_ties: has_ties)
  (tolerance, limit) = (narrowed(width, edit rng), most.shift_limit())
  spans = spans_of(query, entry, tolerance, limit)
  merits = spans.map(span => {
    span.merit(best_pairing(query, entry, tolerance, span.middle(limit)).agreement)
  })

  expected = merits.max_by(merit => (merit.agreement, -merit.least_shift)) else return
  expect greatest_merit(query, entry, tolerance, limit, spans, known: merits[0]) == expected
}

test "no shift of a long list scores better" (seed: u32, width: Width, most: Width) {
  var rng = random.new(seed)
  (query, entry) = random_lists(edit rng, fewest: 7, most: 20)
  (tolerance, limit) = (narrowed(width, edit rng), most.shift_limit())
  found = compare(query, entry, Matching.new(tolerance, limit))
  expect found.score.is_near(plain_score(query, entry, found.pairs), rounding)
  for shift in telling_shifts(query, entry, tolerance, limit) {
    expect tabled_score(query, entry, tolerance, shift) <= found.score + rounding
  }
}

test "of a long list's best pairings, the one that needs the least shift wins" (
  seed: u32,
  width: Width,
  most: Width,
) {
  // With no tolerance a pairing holds at one exact shift, which the model's nudges step over.
  if width.steps == 0 { return }
  var rng = random.new(seed)
  (query, entry) = random_lists(edit rng, fewest: 7, most: 20, has_ties: true)
  (tolerance, limit) = (narrowed(width, edit rng), most.shift_limit())
  found = compare(query, entry, Matching.new(tolerance, limit))
  least = telling_shifts(query, entry, tolerance, limit).min_by(shift => {
    (-tabled_score(query, entry, tolerance, shift), shift.value().abs())
  }) else panic("no shift at all is always allowed")

  expect found.score.is_near(tabled_score(query, entry, tolerance, least), rounding)
  for pair in found.pairs {
    position = moved(entry.peaks[pair.entry].position, least)
    expect is_close(tolerance, query.peaks[pair.query].position, position)
  }
}

test "with no tolerance, the least of the best shifts wins" (seed: u32, most: Steps) {
  var rng = random.new(seed)
  query = at(List.filled_by(8, _ => Resolution.whole.position(edit rng)))
  entry = at(List.filled_by(8, _ => Resolution.whole.position(edit rng)))
  found = compare(query, entry, Matching.new(:absolute(0.0), :absolute(F64(most))))
  for offset in -most..=most {
    if F64(offset.abs()) < found.shift.value().abs().round() {
      score = tabled_score(query, entry, :absolute(0.0), :absolute(F64(offset)))
      expect score < found.score - rounding
    }
  }
}

test "mirroring both lists about 0 leaves the score unchanged" (
  seed: u32,
  width: Width,
  most: Width,
) {
  var rng = random.new(seed)
  (a, b) = random_lists(edit rng, fewest: 7, most: 20)
  (query, entry) = (shifted(a, :absolute(10.0)), shifted(b, :absolute(10.0)))
  matching = Matching.new(narrowed(width, edit rng), most.shift_limit())
  mirror: Distance = :relative(-2.0)
  expect compare(shifted(query, mirror), shifted(entry, mirror), matching).score
    == compare(query, entry, matching).score
}

test "no allowed shift beside the reported one fits its pairs better" (
  seed: u32,
  width: Width,
  most: Width,
) {
  var rng = random.new(seed)
  (query, entry) = random_lists(edit rng, fewest: 15, most: 15)
  (tolerance, limit) = (narrowed(width, edit rng), most.shift_limit())
  found = compare(query, entry, Matching.new(tolerance, limit))
  pairs = found.pairs.map(pair => (query.peaks[pair.query], entry.peaks[pair.entry]))
  for step in [-1e-5, 1e-5] {
    other = limit.with_value(found.shift.value() + step)
    all_hold = pairs.all(((a, b)) => is_close(tolerance, a.position, moved(b.position, other)))
    if all_hold and other.value().abs() <= limit.value() {
      expect misfit(pairs, found.shift) <= misfit(pairs, other)
    }
  }
}

type Doublings = Int where -900 <= it <= 1000

test "the unit of position changes nothing but an absolute shift" (
  seed: u32,
  width: Width,
  most: Width,
  doublings: Doublings,
) {
  var rng = random.new(seed)
  (query, entry) = random_lists(edit rng, fewest: 15, most: 15)
  (tolerance, limit) = (narrowed(width, edit rng), most.shift_limit())
  var expected = compare(query, entry, Matching.new(tolerance, limit))

  // A power of two rounds nothing.
  factor = F64(1.0).ldexp(doublings)
  expected.shift = converted(expected.shift, factor)
  matching = Matching.new(converted(tolerance, factor), converted(limit, factor))
  expect compare(stretched(query, factor), stretched(entry, factor), matching) == expected
}

fn converted(length: Distance, factor: F64) -> Distance {
  if length is :absolute(value) { :absolute(value * factor) } else { length }
}

fn stretched(list: PeakList, factor: F64) -> PeakList {
  PeakList.of(list.peaks.map(peak => (peak.position * factor, peak.strength)))
}

fn misfit(pairs: [(Peak, Peak)], shift: Distance) -> F64 {
  pairs.sum(((a, b)) => a.strength * b.strength * (a.position - moved(b.position, shift)).powi(2))
}

// From far less than the gaps in a long list to wider than all of it.
fn narrowed(width: Width, edit rng: random.Rng) -> Distance {
  value = width.distance().value() / F64(1 << rng.below(8))
  if width.is_relative { :relative(value) } else { :absolute(value) }
}

table Extreme | size: F64 {
  zero        | 0.0
  tiniest     | 5e-324
  tiny        | 1.5e-323
  half        | 0.5
  nearly_one  | 0.9999999999999999
  huge        | 1e308
  largest     | 1.7976931348623157e308
}

fn extreme_list(peaks: [(Bool, Extreme, Extreme)]) -> PeakList {
  PeakList.of(peaks.map(((is_negative, position, strength)) => {
    (if is_negative { -position.size } else { position.size }, strength.size)
  }))
}

fn extreme_distance(choice: (Bool, Extreme)) -> Distance {
  if choice.0 { :relative(choice.1.size) } else { :absolute(choice.1.size) }
}

test "the rules hold at the ends of a float's range" (
  a: List<(Bool, Extreme, Extreme)>,
  b: List<(Bool, Extreme, Extreme)>,
  width: (Bool, Extreme),
  most: (Bool, Extreme),
) {
  (query, entry, tolerance) = (extreme_list(a), extreme_list(b), extreme_distance(width))
  matching = Matching.new(tolerance, extreme_distance(most)) catch :max_shift { return }
  found = compare(query, entry, matching)
  expect 0.0 <= compare(query, entry, Matching.new(tolerance)).score <= found.score <= 1.0
  expect found.shift.value().abs() <= most.1.size
  for pair in found.pairs {
    position = moved(entry.peaks[pair.entry].position, found.shift)
    expect is_close(tolerance, query.peaks[pair.query].position, position)
  }
}
