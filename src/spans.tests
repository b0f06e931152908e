import random
import ./generators { Resolution, Width }
import ./model { is_close, moved }

test "a pair's interval of shifts is exact to the last bit" (seed: u32, width: Width, most: Width) {
  var rng = random.new(seed)
  for resolution in Resolution.all {
    (target, position) = (resolution.position(edit rng), resolution.position(edit rng))
    tolerance = resolution.distance(width.is_relative, width.steps)
    limit = resolution.distance(most.is_relative, most.steps)
    (low, high) = shifts_that_pair(target, position, reach(tolerance, target), limit) else continue
    for value in [low.nextafter(-limit.value()), low, high, high.nextafter(limit.value())] {
      is_paired = is_close(tolerance, target, moved(position, limit.with_value(value)))
      expect is_paired == (low <= value <= high)
    }
  }
}
