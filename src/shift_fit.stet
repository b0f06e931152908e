// Fits the shift that's reported for a pairing. The pairs are already chosen, and don't change.

import ./distance { Distance, is_length, is_shift_limit, is_within }
import ./floats { halfway }
import ./pairing { Pair, Pairing }
import ./peak_list { PeakList }
import ./rules { is_allowed_shift, is_within_tolerance }

// A pairing holds over a range of shifts. This returns the allowed one that fits its pairs best.
pub fn best_fitting_shift(
  query: PeakList,
  entry: PeakList,
  found: Pairing,
  tolerance: Distance,
  limit: Distance,
) -> Distance {
  proved require is_length(tolerance), is_shift_limit(limit)
  claim if is_allowed_shift(found.shift, limit) { is_allowed_shift(result, limit) }
  claim identical(result, found.shift)
    or every pair in found.pairs { is_within_tolerance(pair, query, entry, tolerance, result) }

  ideal = least_squares_shift(query, entry, found.pairs, limit) else return found.shift
  var good = found.shift, bad = ideal.clamp(-limit.value(), limit.value())

  // The ideal shift may pull a weak pair out of tolerance. Bisection finds the nearest that
  // doesn't, where a formula could be rounded to the wrong side of the edge.
  var value = bad
  for _ in 0..bisections {
    invariant identical(good, found.shift)
      or every pair in found.pairs { is_within_tolerance(pair, query, entry, tolerance, good) }

    shift = limit.with_value(value)
    if value.abs() <= limit.value() and all_fit(query, entry, found.pairs, tolerance, shift) {
      if value == bad { return shift }
      good = shift
    } else {
      bad = value
    }

    value = halfway(good.value(), bad)
  }

  good
}

// One for each bit of a float's precision.
const bisections = 53

fn all_fit(
  query: PeakList,
  entry: PeakList,
  pairs: [Pair],
  tolerance: Distance,
  shift: Distance,
) -> Bool {
  pairs.all(pair => {
    moved = shift.move(entry.peaks[pair.entry].position)
    is_within(tolerance, query.peaks[pair.query].position, moved)
  })
}

// Weighs each pair by its agreement. Returns none if no shift moves any pair.
fn least_squares_shift(query: PeakList, entry: PeakList, pairs: [Pair], kind: Distance) -> F64? {
  var farthest = 0.0, greatest_unit = 0.0
  for pair in pairs {
    (target, position) = (query.peaks[pair.query].position, entry.peaks[pair.entry].position)
    farthest = max(farthest, max(target.abs(), position.abs()))
    greatest_unit = max(greatest_unit, kind.unit_at(position).abs())
  }

  if greatest_unit == 0.0 { return none }

  // Scaling to about 1 keeps the sums from overflowing or vanishing. Powers of two round nothing.
  (gap_exponent, unit_exponent) = (farthest.frexp().1, greatest_unit.frexp().1)
  var pull = 0.0, total = 0.0
  for pair in pairs {
    (target, position) = (query.peaks[pair.query].position, entry.peaks[pair.entry].position)
    unit = kind.unit_at(position).ldexp(-unit_exponent)
    weight = F64(query.weights[pair.query] * entry.weights[pair.entry])
    pull += weight * unit * (target.ldexp(-gap_exponent) - position.ldexp(-gap_exponent))
    total += weight * unit * unit
  }

  (pull / total).ldexp(gap_exponent - unit_exponent)
}
