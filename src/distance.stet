// Distances along the axis of positions, and the rule for when two positions are close enough.

// An absolute distance is in the positions' own units. A relative one is a fraction of a position,
// so 0.01 is 1% and 5e-6 is 5 ppm.
pub type Distance = absolute(F64) | relative(F64)

pub fn Distance.value(self) -> F64 {
  match self {
    :absolute(value) | :relative(value) => value
  }
}

// How far a partner may be from a query's peak at this position. It's kept finite, so that a gap
// which overflows is never within it.
pub fn reach(tolerance: Distance, query_position: F64) -> F64 {
  match tolerance {
    :absolute(width) => width
    :relative(fraction) => min(fraction * query_position.abs(), F64.max_value())
  }
}

pub fn is_within(tolerance: Distance, query_position: F64, entry_position: F64) -> Bool {
  (query_position - entry_position).abs() <= reach(tolerance, query_position)
}
