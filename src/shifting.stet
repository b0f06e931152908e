// Finds the common shift at which an entry agrees best with a query.

import ./distance { Distance, is_length, is_shift_limit }
import ./pairing { Pairing, best_pairing }
import ./peak_list { PeakList }
import ./rules {
  agreement_of, are_in_order, has_strength, is_allowed_shift, is_unbeaten, is_within_tolerance,
}
import ./shift_fit { best_fitting_shift }
import ./spans { Merit, Span, spans_of }

// Consecutive spans, in which no pairing has more merit than the bound.
data Group { spans: [Span], bound: Merit }

// Of the pairings that agree best at any shift within the limit, returns one that needs the least.
pub fn best_shifted_pairing(
  query: PeakList,
  entry: PeakList,
  tolerance: Distance,
  limit: Distance,
) -> Pairing {
  proved require is_length(tolerance), is_shift_limit(limit)
  claim are_in_order(result.pairs) and is_allowed_shift(result.shift, limit)
  claim every pair in result.pairs {
    is_within_tolerance(pair, query, entry, tolerance, result.shift)
      and has_strength(pair, query, entry)
  }

  claim result.agreement == agreement_of(result.pairs, query, entry)
  claim is_unbeaten(result.agreement, query, entry, tolerance, :absolute(0.0))

  var best = best_pairing(query, entry, tolerance, limit.with_value(0.0))
  prove is_unbeaten(best.agreement, query, entry, tolerance, :absolute(0.0))
  if limit.value() == 0.0 { return best }

  spans = spans_of(query, entry, tolerance, limit)
  var waiting = Heap.of(spans, is_more_promising), tries_left = spans.size.isqrt()
  var merit: Merit = (best.agreement, 0.0), goal: Merit? = none
  while goal != merit and waiting.pop(is_more_promising) is some(span) {
    invariant every other in waiting.unordered() { other.is_inside(limit.value()) }
    invariant is_unbeaten(best.agreement, query, entry, tolerance, :absolute(0.0))

    if span.merit(span.bound) <= merit { break }

    // Their own bounds usually rule out all but a few spans, but not where peaks compete for
    // partners. Then it pays to find the winner's merit first, and try only spans that could have
    // it. If several do, as mirror shifts may, the queue's order still decides between them.
    if tries_left == 0 {
      goal = greatest_merit(query, entry, tolerance, limit, spans, merit)
    }

    tries_left -= 1
    if goal is some(greatest) and span.merit(greatest.0) != greatest { continue }

    prove span.is_inside(limit.value())
    found = best_pairing(query, entry, tolerance, span.middle(limit))
    if span.merit(found.agreement) > merit {
      merit = span.merit(found.agreement)
      best = found
    }
  }

  best.shift = best_fitting_shift(query, entry, best, tolerance, limit)
  best
}

// The greatest merit in any span, or the known one if none is greater. One pairing can rule out a
// whole group of spans. If it doesn't, the group is halved, since a narrower one has a tighter
// bound.
fn greatest_merit(
  query: PeakList,
  entry: PeakList,
  tolerance: Distance,
  limit: Distance,
  spans: [Span],
  known: Merit,
) -> Merit {
  proved require is_length(tolerance)

  var greatest = known, waiting = Heap<Group>()
  for chunk in spans.chunks(spans.size.isqrt()) { waiting.push(Group.of(chunk), has_higher_bound) }
  while waiting.pop(has_higher_bound) is some(group) and group.bound > greatest {
    if group.spans is [span] {
      agreement = best_pairing(query, entry, tolerance, span.middle(limit)).agreement
      greatest = max(greatest, Group.of(group.spans, agreement).bound)
    } else {
      agreement = group_bound(query, entry, tolerance, limit, group.spans)
      half = group.spans.size / 2
      waiting.push(Group.of(group.spans[..half], agreement), has_higher_bound)
      waiting.push(Group.of(group.spans[half..], agreement), has_higher_bound)
    }
  }

  greatest
}

// No pairing in these spans agrees better than `most`.
fn Group.of(spans: [Span], most: Int = Int.max_value()) -> Group {
  var bound = spans[0].merit(0)
  for span in spans { bound = max(bound, span.merit(min(span.bound, most))) }
  Group { spans, bound }
}

fn has_higher_bound(a: Group, b: Group) -> Bool { a.bound > b.bound }

// No pairing in these consecutive spans agrees better than the best one in which each pair may take
// its own shift from among them.
fn group_bound(
  query: PeakList,
  entry: PeakList,
  tolerance: Distance,
  limit: Distance,
  spans: [Span],
) -> Int {
  proved require is_length(tolerance)

  (low, high) = (limit.with_value(spans[0].low), limit.with_value(spans[spans.size - 1].high))
  best_pairing(query, entry, tolerance, low, up_to: high).agreement
}

fn is_more_promising(a: Span, b: Span) -> Bool {
  a.bound > b.bound or (a.bound == b.bound and a.least_shift() < b.least_shift())
}
