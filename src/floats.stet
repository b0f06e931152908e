// Arithmetic that stays right where a plain formula would overflow, or be rounded the wrong way.

// The lowest float from -most to most that passes a test, given that all those above it pass too.
// Any guess gives the same answer, but a close one takes fewer tries.
pub fn lowest_passing(most: F64, guess: F64, passes: fn(F64) -> Bool) -> F64? {
  proved require most.is_finite(), most >= 0.0
  claim if result is some(value) { value.abs() <= most }

  (first, last) = ((-most.abs()).ordered_bits(), most.abs().ordered_bits())  // It may be -0.
  var failing = first - 1, passing = last + 1
  var next = guess.ordered_bits().clamp(first, last), stride: u64 = 1

  // Strides lengthen until one crosses the answer, and from then on they halve what's left.
  while passing - failing > 1 {
    invariant first - 1 <= failing < passing <= last + 1
    invariant passing - failing <= 1 or (failing < next < passing and stride > 0)

    has_passed = passes(F64.from_ordered_bits(next))
    if has_passed { passing = next } else { failing = next }
    stride = min(stride, (passing - failing) / 2)
    next = if has_passed { passing - stride } else { failing + stride }
    stride *= 2
  }

  if passing > last { none } else { F64.from_ordered_bits(passing) }
}

// Halving first avoids an overflow, but among the tiniest floats it can round past either end.
pub fn halfway(a: F64, b: F64) -> F64 {
  claim if a.is_finite() and b.is_finite() { a <= result <= b or b <= result <= a }

  (a / 2.0 + b / 2.0).clamp(min(a, b), max(a, b))
}

// A ratio as its exponent and its mantissa, which keep their order where a float would overflow.
pub fn unbounded_ratio(a: F64, b: F64) -> (Int, F64) {
  (top, bottom) = (a.frexp(), b.frexp())
  (mantissa, carry) = (top.0 / bottom.0).frexp()
  (top.1 - bottom.1 + carry, mantissa)
}
