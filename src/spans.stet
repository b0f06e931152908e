// Cuts the allowed shifts into spans, in each of which the same pairs are possible.
//
// Two peaks are within tolerance over one interval of shifts, and the spans lie between the ends of
// those intervals. So trying one shift from each span is as good as trying them all.

import ./distance { Distance, is_length, is_shift_limit, reach, sweep }
import ./floats { halfway, lowest_passing }
import ./pairing { Window, find_partners }
import ./peak_list { PeakList }

// No pairing in the span agrees better than the bound, which is the total of its possible pairs.
pub data Span { low: F64, high: F64, bound: i128 }

pub spec fn Span.is_inside(self, most: F64) -> Bool { @low.abs() <= most and @high.abs() <= most }

pub fn Span.least_shift(self) -> F64 { max(max(@low, -@high), 0.0) }

pub fn Span.middle(self, kind: Distance) -> Distance { kind.with_value(halfway(@low, @high)) }

// What pairings at different shifts are judged by.
pub data Merit { agreement: i128, least_shift: F64 }

pub fn Merit.beats(self, other: Merit) -> Bool {
  @agreement > other.agreement
    or (@agreement == other.agreement and @least_shift < other.least_shift)
}

// The merit of a pairing in this span.
pub fn Span.merit(self, agreement: i128) -> Merit {
  Merit { agreement, least_shift: @least_shift() }
}

// No pairing in this span has more merit.
pub fn Span.promise(self) -> Merit { @merit(@bound) }

// They're in order of shift.
pub fn spans_of(
  query: PeakList,
  entry: PeakList,
  tolerance: Distance,
  limit: Distance,
) -> List<Span> {
  proved require is_length(tolerance), is_shift_limit(limit)
  claim every span in result { span.is_inside(limit.value()) }

  spans_between(edges(query, entry, tolerance, limit))
}

// A shift at which a pair becomes possible and adds its agreement, or stops and takes it away.
data Edge { shift: F64, change: Int }

// Returns two edges for each pair that some allowed shift makes possible, in order. Where edges
// coincide, those that add come first, since an interval includes both of its ends.
fn edges(query: PeakList, entry: PeakList, tolerance: Distance, limit: Distance) -> List<Edge> {
  proved require is_length(tolerance), is_shift_limit(limit)
  claim every edge in result { edge.shift.abs() <= limit.value() }

  most = limit.value()
  sweeps = entry.peaks.map(peak => sweep(limit.with_value(-most), limit, peak.position))
  var found = List<Edge>(), window = Window { start: 0, end: 0 }
  for i, peak in query.peaks {
    invariant every edge in found { edge.shift.abs() <= most }

    width = reach(tolerance, peak.position)
    window = find_partners(peak.position, sweeps, width, near: window.start)
    for j in window.start..window.end {
      agreement = query.weights[i] * entry.weights[j]
      if agreement == 0 { continue }
      position = entry.peaks[j].position
      (low, high) = shifts_that_pair(peak.position, position, width, limit) else continue
      found.push(Edge { shift: low, change: agreement })
      found.push(Edge { shift: high, change: -agreement })
    }
  }

  found.sort_with((a, b) => a.shift < b.shift or (a.shift == b.shift and a.change > b.change))
  found
}

// The lowest and highest allowed shifts that move a position to within a width of a target. They're
// exact to the last bit, since a pairing may hold only where two such intervals just touch.
fn shifts_that_pair(target: F64, position: F64, width: F64, limit: Distance) -> (F64, F64)? {
  proved require is_shift_limit(limit)
  claim if result is some((low, high)) { -limit.value() <= low <= high <= limit.value() }

  // A higher relative shift moves a negative position down, so its gaps are measured that way.
  direction = F64(1.0).copysign(limit.unit_at(position))
  near_low = guess_edge(target, position, -width * direction, limit)
  low = try lowest_passing(limit.value(), near_low, value => {
    (target - limit.with_value(value).move(position)) * direction <= width
  })

  near_high = guess_edge(target, position, width * direction, limit)
  negated_high = try lowest_passing(limit.value(), -near_high, negated => {
    (target - limit.with_value(-negated).move(position)) * direction >= -width
  })

  if low <= -negated_high { (low, -negated_high) } else { none }
}

// Guesses the shift at which a position comes to this offset from a target. Only speed depends on
// the guess. Results are rounded to the nearest float, so they change halfway between two.
fn guess_edge(target: F64, position: F64, offset: F64, kind: Distance) -> F64 {
  edge = target + offset
  is_inside = (edge - target).abs() <= offset.abs()
  across = edge.nextafter(if is_inside { F64.infinity().copysign(offset) } else { target })
  movement = (edge - position) + (across - edge) / 2.0
  if kind is :absolute(_) { return movement }

  // A fraction is rounded too, as it's added to 1.
  fraction = movement / position
  spacing = if fraction < 0.0 { F64.epsilon() / 2.0 } else { F64.epsilon() }
  ((fraction / spacing).floor() + 0.5) * spacing
}

fn spans_between(sorted: [Edge]) -> List<Span> {
  claim every most: F64 {
    if sorted.all(edge => edge.shift.abs() <= most) { result.all(span => span.is_inside(most)) }
  }

  var spans = List<Span>(), bound: i128 = 0
  for at in 1..sorted.size {
    (left, right) = (sorted[at - 1], sorted[at])
    bound += left.change

    // A single shift is only worth a try of its own where one interval ends as another starts.
    if left.shift < right.shift or (left.change > 0 and right.change < 0) {
      spans.push(Span { low: left.shift, high: right.shift, bound })
    }
  }

  spans
}
