// Finds the common shift at which an entry agrees best with a query.
//
// Two peaks are within tolerance over one interval of shifts. So the ends of those intervals cut
// the allowed shifts into spans, in each of which the same pairs are possible, and trying one shift
// from each span is as good as trying them all.

import ./distance { Distance, is_length, is_shift_limit, is_within, reach, sweep }
import ./floats { lowest_passing }
import ./pairing { Pair, Pairing, Window, best_pairing, find_partners }
import ./peak_list { PeakList }
import ./rules {
  agreement_of, are_in_order, has_strength, is_allowed_shift, is_unbeaten, is_within_tolerance,
}

// A shift at which a pair becomes possible and adds its agreement, or stops and takes it away.
data Edge { shift: F64, change: Int }

// No pairing in the span agrees better than the bound, which is the total of its possible pairs.
data Span { low: F64, high: F64, bound: i128 }

// A pairing's agreement, and then the least shift that it needs, negated. The greater merit wins.
type Merit = (i128, F64)

// Consecutive spans, in which no pairing has more merit than the bound.
data Group { spans: [Span], bound: Merit }

// Of the pairings that agree best at any shift within the limit, returns one that needs the least.
pub fn best_shifted_pairing(
  query: PeakList,
  entry: PeakList,
  tolerance: Distance,
  limit: Distance,
) -> Pairing {
  proved require is_length(tolerance), is_shift_limit(limit)
  claim are_in_order(result.pairs) and is_allowed_shift(result.shift, limit)
  claim every pair in result.pairs {
    is_within_tolerance(pair, query, entry, tolerance, result.shift)
      and has_strength(pair, query, entry)
  }

  claim result.agreement == agreement_of(result.pairs, query, entry)
  claim is_unbeaten(result.agreement, query, entry, tolerance, :absolute(0.0))

  var best = best_pairing(query, entry, tolerance, limit.with_value(0.0))
  prove is_unbeaten(best.agreement, query, entry, tolerance, :absolute(0.0))
  if limit.value() == 0.0 { return best }

  spans = spans_between(edges(query, entry, tolerance, limit))
  var waiting = Heap.of(spans, is_more_promising), tries_left = spans.size.isqrt()
  var merit: Merit = (best.agreement, 0.0), goal: Merit? = none
  while goal != merit and waiting.pop(is_more_promising) is some(span) {
    invariant every other in waiting.unordered() { other.is_inside(limit.value()) }
    invariant is_unbeaten(best.agreement, query, entry, tolerance, :absolute(0.0))

    if span.merit(span.bound) <= merit { break }

    // Their own bounds usually rule out all but a few spans, but not where peaks compete for
    // partners. Then it pays to find the winner's merit first, and try only spans that could have
    // it. If several do, as mirror shifts may, the queue's order still decides between them.
    if tries_left == 0 {
      goal = greatest_merit(query, entry, tolerance, limit, spans, merit)
    }

    tries_left -= 1
    if goal is some(greatest) and span.merit(greatest.0) != greatest { continue }

    prove span.is_inside(limit.value())
    found = best_pairing(query, entry, tolerance, span.middle(limit))
    if span.merit(found.agreement) > merit {
      merit = span.merit(found.agreement)
      best = found
    }
  }

  best.shift = centered_shift(query, entry, best, tolerance, limit)
  best
}

// The greatest merit in any span, or the known one if none is greater. One pairing can rule out a
// whole group of spans. If it doesn't, the group is halved, since a narrower one has a tighter
// bound.
fn greatest_merit(
  query: PeakList,
  entry: PeakList,
  tolerance: Distance,
  limit: Distance,
  spans: [Span],
  known: Merit,
) -> Merit {
  proved require is_length(tolerance)

  var greatest = known, waiting = Heap<Group>()
  for chunk in spans.chunks(spans.size.isqrt()) { waiting.push(Group.of(chunk), has_higher_bound) }
  while waiting.pop(has_higher_bound) is some(group) and group.bound > greatest {
    if group.spans is [span] {
      agreement = best_pairing(query, entry, tolerance, span.middle(limit)).agreement
      greatest = max(greatest, Group.of(group.spans, agreement).bound)
    } else {
      agreement = group_bound(query, entry, tolerance, limit, group.spans)
      half = group.spans.size / 2
      waiting.push(Group.of(group.spans[..half], agreement), has_higher_bound)
      waiting.push(Group.of(group.spans[half..], agreement), has_higher_bound)
    }
  }

  greatest
}

// No pairing in these spans agrees better than `most`.
fn Group.of(spans: [Span], most: Int = Int.max_value()) -> Group {
  var bound = spans[0].merit(0)
  for span in spans { bound = max(bound, span.merit(min(span.bound, most))) }
  Group { spans, bound }
}

fn has_higher_bound(a: Group, b: Group) -> Bool { a.bound > b.bound }

// No pairing in these consecutive spans agrees better than the best one in which each pair may take
// its own shift from among them.
fn group_bound(
  query: PeakList,
  entry: PeakList,
  tolerance: Distance,
  limit: Distance,
  spans: [Span],
) -> Int {
  proved require is_length(tolerance)

  (low, high) = (limit.with_value(spans[0].low), limit.with_value(spans[spans.size - 1].high))
  best_pairing(query, entry, tolerance, low, up_to: high).agreement
}

spec fn Span.is_inside(self, most: F64) -> Bool { @low.abs() <= most and @high.abs() <= most }

fn Span.least_shift(self) -> F64 { max(max(@low, -@high), 0.0) }

fn Span.middle(self, kind: Distance) -> Distance { kind.with_value(halfway(@low, @high)) }

fn Span.merit(self, agreement: i128) -> Merit { (agreement, -@least_shift()) }

fn is_more_promising(a: Span, b: Span) -> Bool {
  a.bound > b.bound or (a.bound == b.bound and a.least_shift() < b.least_shift())
}

// Returns two edges for each pair that some allowed shift makes possible, in order. Where edges
// coincide, those that add come first, since an interval includes both of its ends.
fn edges(query: PeakList, entry: PeakList, tolerance: Distance, limit: Distance) -> List<Edge> {
  proved require is_length(tolerance), is_shift_limit(limit)
  claim every edge in result { edge.shift.abs() <= limit.value() }

  most = limit.value()
  sweeps = entry.peaks.map(peak => sweep(limit.with_value(-most), limit, peak.position))
  var found = List<Edge>(), window = Window { start: 0, end: 0 }
  for i, peak in query.peaks {
    invariant every edge in found { edge.shift.abs() <= most }

    width = reach(tolerance, peak.position)
    window = find_partners(peak.position, sweeps, width, near: window.start)
    for j in window.start..window.end {
      agreement = query.weights[i] * entry.weights[j]
      if agreement == 0 { continue }
      position = entry.peaks[j].position
      (low, high) = shifts_that_pair(peak.position, position, width, limit) else continue
      found.push(Edge { shift: low, change: agreement })
      found.push(Edge { shift: high, change: -agreement })
    }
  }

  found.sort_with((a, b) => a.shift < b.shift or (a.shift == b.shift and a.change > b.change))
  found
}

// The lowest and highest allowed shifts that move a position to within a width of a target. They're
// exact to the last bit, since a pairing may hold only where two such intervals just touch.
fn shifts_that_pair(target: F64, position: F64, width: F64, limit: Distance) -> (F64, F64)? {
  proved require is_shift_limit(limit)
  claim if result is some((low, high)) { -limit.value() <= low <= high <= limit.value() }

  // A higher relative shift moves a negative position down, so its gaps are measured that way.
  direction = F64(1.0).copysign(limit.unit_at(position))
  near_low = guess_edge(target, position, -width * direction, limit)
  low = try lowest_passing(limit.value(), near_low, value => {
    (target - limit.with_value(value).move(position)) * direction <= width
  })

  near_high = guess_edge(target, position, width * direction, limit)
  negated_high = try lowest_passing(limit.value(), -near_high, negated => {
    (target - limit.with_value(-negated).move(position)) * direction >= -width
  })

  if low <= -negated_high { (low, -negated_high) } else { none }
}

// Guesses the shift at which a position comes to this offset from a target. Only speed depends on
// the guess. Results are rounded to the nearest float, so they change halfway between two.
fn guess_edge(target: F64, position: F64, offset: F64, kind: Distance) -> F64 {
  edge = target + offset
  is_inside = (edge - target).abs() <= offset.abs()
  across = edge.nextafter(if is_inside { F64.infinity().copysign(offset) } else { target })
  movement = (edge - position) + (across - edge) / 2.0
  if kind is :absolute(_) { return movement }

  // A fraction is rounded too, as it's added to 1.
  fraction = movement / position
  spacing = if fraction < 0.0 { F64.epsilon() / 2.0 } else { F64.epsilon() }
  ((fraction / spacing).floor() + 0.5) * spacing
}

fn spans_between(sorted: [Edge]) -> List<Span> {
  claim every most: F64 {
    if sorted.all(edge => edge.shift.abs() <= most) { result.all(span => span.is_inside(most)) }
  }

  var spans = List<Span>(), bound: i128 = 0
  for at in 1..sorted.size {
    (left, right) = (sorted[at - 1], sorted[at])
    bound += left.change

    // A single shift is only worth a try of its own where one interval ends as another starts.
    if left.shift < right.shift or (left.change > 0 and right.change < 0) {
      spans.push(Span { low: left.shift, high: right.shift, bound })
    }
  }

  spans
}

// A pairing holds over a range of shifts. This returns the allowed one that fits its pairs best.
fn centered_shift(
  query: PeakList,
  entry: PeakList,
  found: Pairing,
  tolerance: Distance,
  limit: Distance,
) -> Distance {
  proved require is_length(tolerance), is_shift_limit(limit)
  claim if is_allowed_shift(found.shift, limit) { is_allowed_shift(result, limit) }
  claim identical(result, found.shift)
    or every pair in found.pairs { is_within_tolerance(pair, query, entry, tolerance, result) }

  ideal = least_squares_shift(query, entry, found.pairs, limit) else return found.shift
  var good = found.shift, bad = ideal.clamp(-limit.value(), limit.value())

  // The ideal shift may pull a weak pair out of tolerance. Bisection finds the nearest that
  // doesn't, where a formula could be rounded to the wrong side of the edge.
  var value = bad
  for _ in 0..bisections {
    invariant identical(good, found.shift)
      or every pair in found.pairs { is_within_tolerance(pair, query, entry, tolerance, good) }

    shift = limit.with_value(value)
    if value.abs() <= limit.value() and all_fit(query, entry, found.pairs, tolerance, shift) {
      if value == bad { return shift }
      good = shift
    } else {
      bad = value
    }

    value = halfway(good.value(), bad)
  }

  good
}

// One for each bit of a float's precision.
const bisections = 53

fn all_fit(
  query: PeakList,
  entry: PeakList,
  pairs: [Pair],
  tolerance: Distance,
  shift: Distance,
) -> Bool {
  pairs.all(pair => {
    moved = shift.move(entry.peaks[pair.entry].position)
    is_within(tolerance, query.peaks[pair.query].position, moved)
  })
}

// Weighs each pair by its agreement. Returns none if no shift moves any pair.
fn least_squares_shift(query: PeakList, entry: PeakList, pairs: [Pair], kind: Distance) -> F64? {
  var farthest = 0.0, greatest_unit = 0.0
  for pair in pairs {
    (target, position) = (query.peaks[pair.query].position, entry.peaks[pair.entry].position)
    farthest = max(farthest, max(target.abs(), position.abs()))
    greatest_unit = max(greatest_unit, kind.unit_at(position).abs())
  }

  if greatest_unit == 0.0 { return none }

  // Scaling to about 1 keeps the sums from overflowing or vanishing. Powers of two round nothing.
  (gap_exponent, unit_exponent) = (farthest.frexp().1, greatest_unit.frexp().1)
  var pull = 0.0, total = 0.0
  for pair in pairs {
    (target, position) = (query.peaks[pair.query].position, entry.peaks[pair.entry].position)
    unit = kind.unit_at(position).ldexp(-unit_exponent)
    weight = F64(query.weights[pair.query] * entry.weights[pair.entry])
    pull += weight * unit * (target.ldexp(-gap_exponent) - position.ldexp(-gap_exponent))
    total += weight * unit * unit
  }

  (pull / total).ldexp(gap_exponent - unit_exponent)
}

// Halving first avoids an overflow, but among the tiniest floats it can round past either end.
fn halfway(a: F64, b: F64) -> F64 {
  claim if a.is_finite() and b.is_finite() { a <= result <= b or b <= result <= a }

  (a / 2.0 + b / 2.0).clamp(min(a, b), max(a, b))
}
