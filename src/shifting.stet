// Finds the common shift at which an entry agrees best with a query.
//
// There may be millions of spans of shifts, so the search pairs the peaks in as few as it can. It
// has two stages, which take the spans from one queue, the most promising first:
// 1. It tries a few spans. Usually no other promises more than the best of those, and it's done.
// 2. Where peaks compete for partners, most spans promise far more than they give. So it works out
//    the winner's merit from whole groups of spans, and then tries only spans that could have it.
// If several spans have that merit, as mirror shifts may, the first in the queue wins.

import ./distance { Distance, is_length, is_shift_limit }
import ./pairing { Pairing, best_pairing }
import ./peak_list { PeakList }
import ./rules {
  agreement_of, are_in_order, has_strength, is_allowed_shift, is_unbeaten, is_within_tolerance,
}
import ./shift_fit { best_fitting_shift }
import ./spans { Merit, Span, spans_of }

// Of the pairings that agree best at any shift within the limit, returns one that needs the least.
pub fn best_shifted_pairing(
  query: PeakList,
  entry: PeakList,
  tolerance: Distance,
  limit: Distance,
) -> Pairing {
  proved require is_length(tolerance), is_shift_limit(limit)
  claim are_in_order(result.pairs) and is_allowed_shift(result.shift, limit)
  claim every pair in result.pairs {
    is_within_tolerance(pair, query, entry, tolerance, result.shift)
      and has_strength(pair, query, entry)
  }

  claim result.agreement == agreement_of(result.pairs, query, entry)
  claim is_unbeaten(result.agreement, query, entry, tolerance, :absolute(0.0))

  unshifted = best_pairing(query, entry, tolerance, limit.with_value(0.0))
  prove is_unbeaten(unshifted.agreement, query, entry, tolerance, :absolute(0.0))
  if limit.value() == 0.0 { return unshifted }

  spans = spans_of(query, entry, tolerance, limit)
  var search = Search {
    query,
    entry,
    tolerance,
    limit,
    waiting: Heap.of(spans, is_more_promising),
    merit: Merit { agreement: unshifted.agreement, least_shift: 0.0 },
    best: unshifted,
  }

  // The second stage starts with this many groups, and may pair the peaks for each. So the first
  // gets as many tries, which adds little if the second is needed after all.
  search.try_most_promising(tries: spans.size.isqrt())
  if search.could_improve() {
    search.try_until(goal: greatest_merit(query, entry, tolerance, limit, spans, search.merit))
  }

  shift = best_fitting_shift(query, entry, search.best, tolerance, limit)
  Pairing { ..take search.best, shift }
}

// The spans that haven't been tried, and the best pairing so far, with its merit.
type Search {
  query: read PeakList,
  entry: read PeakList,
  tolerance: Distance,
  limit: Distance,
  waiting: Heap<Span>,
  best: Pairing,
  merit: Merit,
}
  claim is_length(@tolerance) and is_shift_limit(@limit)
  claim every span in @waiting.unordered() { span.is_inside(@limit.value()) }
  claim are_in_order(@best.pairs) and is_allowed_shift(@best.shift, @limit)
  claim every pair in @best.pairs {
    is_within_tolerance(pair, @query, @entry, @tolerance, @best.shift)
      and has_strength(pair, @query, @entry)
  }

  claim @best.agreement == agreement_of(@best.pairs, @query, @entry)
  claim @merit.agreement == @best.agreement
  claim is_unbeaten(@best.agreement, @query, @entry, @tolerance, :absolute(0.0))

fn is_more_promising(a: Span, b: Span) -> Bool {
  // The bounds usually decide, and that saves working out the least shifts.
  if a.bound != b.bound { return a.bound > b.bound }
  a.promise().beats(b.promise())
}

fn Search.could_improve(self) -> Bool {
  @waiting.peek() is some(next) and next.promise().beats(@merit)
}

fn Search.try_most_promising(edit self, tries: Size) {
  for _ in 0..tries {
    if not @could_improve() { return }
    @try_span(@next_span())
  }
}

// Some waiting span has to have the goal's merit, unless the best pairing already does.
fn Search.try_until(edit self, goal: Merit) {
  while goal.beats(@merit) and @could_improve() {
    span = @next_span()
    if span.least_shift() == goal.least_shift { @try_span(span) }
  }
}

fn Search.next_span(edit self) -> Span {
  @waiting.pop(is_more_promising) else panic("no span is waiting")
}

fn Search.try_span(edit self, span: Span) {
  proved require span.is_inside(@limit.value())

  found = best_pairing(@query, @entry, @tolerance, span.middle(@limit))
  merit = span.merit(found.agreement)
  if merit.beats(@merit) {
    @best = found
    @merit = merit
  }
}

// Consecutive spans, in which no pairing has more merit than the promise.
data Group { spans: [Span], promise: Merit }

// The greatest merit in any span, or the known one if none is greater. One pairing can rule out a
// whole group of spans. If it doesn't, the group is halved, since a narrower one has a tighter
// bound.
fn greatest_merit(
  query: PeakList,
  entry: PeakList,
  tolerance: Distance,
  limit: Distance,
  spans: [Span],
  known: Merit,
) -> Merit {
  proved require is_length(tolerance)

  // A wide group is slow to pair and seldom ruled out, and narrow ones are too many. The square
  // root is a balance, with as many groups as there are spans in each.
  var greatest = known, waiting = Heap<Group>()
  for chunk in spans.chunks(spans.size.isqrt()) { waiting.push(Group.of(chunk), promises_more) }
  while waiting.pop(promises_more) is some(group) and group.promise.beats(greatest) {
    if group.spans is [span] {
      agreement = best_pairing(query, entry, tolerance, span.middle(limit)).agreement
      merit = span.merit(min(span.bound, agreement))
      if merit.beats(greatest) { greatest = merit }
    } else {
      agreement = group_bound(query, entry, tolerance, limit, group.spans)
      half = group.spans.size / 2
      waiting.push(Group.of(group.spans[..half], agreement), promises_more)
      waiting.push(Group.of(group.spans[half..], agreement), promises_more)
    }
  }

  greatest
}

// No pairing in these spans agrees better than `most`.
fn Group.of(spans: [Span], most: Int = Int.max_value()) -> Group {
  var promise = spans[0].merit(0)
  for span in spans {
    merit = span.merit(min(span.bound, most))
    if merit.beats(promise) { promise = merit }
  }

  Group { spans, promise }
}

fn promises_more(a: Group, b: Group) -> Bool { a.promise.beats(b.promise) }

// No pairing in these consecutive spans agrees better than the best one in which each pair may take
// its own shift from among them.
fn group_bound(
  query: PeakList,
  entry: PeakList,
  tolerance: Distance,
  limit: Distance,
  spans: [Span],
) -> Int {
  proved require is_length(tolerance)

  (low, high) = (limit.with_value(spans[0].low), limit.with_value(spans[spans.size - 1].high))
  best_pairing(query, entry, tolerance, low, up_to: high).agreement
}
