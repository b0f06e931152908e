// Limits the work of a comparison by counting its pairings, which doesn't depend on the machine.
import random
import ./comparison { Matching, compare }
import ./model { shifted }
import ./pairing { best_pairing }
import ./peak_list { PeakList }

// About one peak for each unit of position.
fn dense_list(seed: u32, size: Size) -> PeakList {
  var rng = random.new(seed)
  PeakList.of(List.filled_by(size, _ => (rng.float() * F64(size), rng.normal().exp())))
}

// These lists have about 2,800 pairs within reach.
fn score_of_shifted_copy() -> F64 {
  tested claim best_pairing.calls.size <= 400

  entry = dense_list(1, 200)
  compare(shifted(entry, :absolute(3.0)), entry, Matching.new(:absolute(2.0), :absolute(5.0))).score
}

test "a perfect match isn't paired again at every shift that ties with it" {
  expect score_of_shifted_copy() == 1.0
}
