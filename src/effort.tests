// Limits the work of a comparison by counting its pairings, which doesn't depend on the machine.
import random
import ./comparison { Matching, compare }
import ./distance { Distance }
import ./generators { Width, measured_strength, random_list, uniform_strength }
import ./model { shifted }
import ./pairing { best_pairing }

// These lists have about 2,800 pairs within reach.
fn score_of_shifted_copy() -> F64 {
  tested claim best_pairing.calls.size <= 400

  var rng = random.new(1)
  entry = random_list(edit rng, 200, 0.0, 200.0, measured_strength)
  compare(shifted(entry, :absolute(3.0)), entry, Matching.new(:absolute(2.0), :absolute(5.0))).score
}

test "a perfect match isn't paired again at every shift that ties with it" {
  expect score_of_shifted_copy() == 1.0
}

// The copy is within tolerance as it stands, so no shift agrees better, and thousands may tie. The
// limit is in proportion to the square root of the number of pairs.
fn score_of_near_copy(seed: u32, width: Width, most: Width) -> F64 {
  tested claim best_pairing.calls.size <= 3 * near_copy_size

  var rng = random.new(seed)
  entry = random_list(edit rng, near_copy_size, 0.0, F64(near_copy_size), measured_strength)
  tolerance = width.distance()
  query = shifted(entry, tolerance.with_value(tolerance.value() * F64(seed % 3) / 8.0))
  compare(query, entry, Matching.new(tolerance, most.shift_limit())).score
}

const near_copy_size = 60

test "ties cost few pairings, with any tolerance and limit" (seed: u32, width: Width, most: Width) {
  expect score_of_near_copy(seed, width, most) == 1.0
}

const unrelated_size = 200

// The lists have thousands of pairs within reach, and no shift agrees much better than the rest.
fn score_of_unrelated(seed: u32, crowding: Crowding, is_relative: Bool) -> F64 {
  tested claim best_pairing.calls.size <= 5 * unrelated_size

  // Strengths that are alike leave the most shifts in doubt.
  var rng = random.new(seed)
  query = random_list(edit rng, unrelated_size, 0.0, F64(unrelated_size), uniform_strength)
  entry = random_list(edit rng, unrelated_size, 0.0, F64(unrelated_size), uniform_strength)
  limit: Distance = if is_relative { :relative(0.1) } else { :absolute(20.0) }
  compare(query, entry, Matching.new(:absolute(F64(crowding) / 2.0), limit)).score
}

// How many partners a peak has, on average.
type Crowding = Int where 1 <= it <= 4

test "unrelated lists cost few pairings" (seed: u32, crowding: Crowding, is_relative: Bool) {
  expect 0.0 < score_of_unrelated(seed, crowding, is_relative) < 1.0
}
