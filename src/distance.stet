// Distances along the axis of positions, and the rule for when two positions are close enough.

// An absolute distance is in the positions' own units. A relative one is a fraction of a position,
// so 0.01 is 1% and 5e-6 is 5 ppm.
pub type Distance = absolute(F64) | relative(F64)

pub fn Distance.value(self) -> F64 {
  match self {
    :absolute(value) | :relative(value) => value
  }
}

pub fn is_length(length: Distance) -> Bool { length.value().is_finite() and length.value() >= 0.0 }

// A relative shift of -1 would put every peak at 0, and a lower one would reverse their order.
pub fn is_shift_limit(limit: Distance) -> Bool {
  is_length(limit) and (limit is :absolute(_) or limit.value() < 1.0)
}

// A distance of the same kind.
internal fn Distance.with_value(self, value: F64) -> Distance {
  match self {
    :absolute(_) => :absolute(value)
    :relative(_) => :relative(value)
  }
}

// Shifts a position by this distance, which may be negative.
pub fn Distance.move(self, position: F64) -> F64 {
  match self {
    :absolute(offset) => position + offset
    :relative(fraction) => position * (1.0 + fraction)
  }
}

internal data Sweep { low: F64, high: F64 }

// The ends of the range that a position moves through, as its shift goes from one value to another.
internal fn sweep(first: Distance, last: Distance, position: F64) -> Sweep {
  (a, b) = (first.move(position), last.move(position))
  if a <= b { Sweep { low: a, high: b } } else { Sweep { low: b, high: a } }
}

internal fn Sweep.comes_within(self, width: F64, position: F64) -> Bool {
  position - @high <= width and position - @low >= -width
}

// How far a position is moved by a distance of this kind whose value is 1.
internal fn Distance.unit_at(self, position: F64) -> F64 {
  match self {
    :absolute(_) => 1.0
    :relative(_) => position
  }
}

// How far a distance extends to each side of a position. It's kept finite, so that a gap which
// overflows is never within it.
pub fn reach(length: Distance, position: F64) -> F64 {
  match length {
    :absolute(width) => width
    :relative(fraction) => min(fraction * position.abs(), F64.max_value())
  }
}

pub fn is_within(tolerance: Distance, query_position: F64, entry_position: F64) -> Bool {
  (query_position - entry_position).abs() <= reach(tolerance, query_position)
}
