// Compares long lists that have nothing to do with each other, as most of a search's entries have
// with its query. It panics if an answer is wrong or slow.
import peaksearch { Matching, PeakList, compare }

const time_limit = 10s

// Park and Miller's generator of numbers from 0 to 1, which is easy to repeat in any language.
fn draw(edit state: Int) -> F64 {
  state = 48_271 * state % 2_147_483_647
  F64(state) / 2_147_483_647.0
}

fn drawn_list(edit state: Int, size: Size) -> PeakList {
  PeakList.of(List.filled_by(size, _ => {
    position = F64(size) * draw(edit state)
    (position, draw(edit state))
  }))
}

fn check(size: Size, max_shift: F64, score: F64, shift: F64) {
  var state = 1
  query = drawn_list(edit state, size)
  entry = drawn_list(edit state, size)
  start = Clock.monotonic()
  found = compare(query, entry, Matching.new(:absolute(0.5), :absolute(max_shift)))
  time = Clock.monotonic() - start
  Console.print("compare {size} unrelated peaks, shift up to {max_shift}: {time.ms()} ms")
  if (found.score.round_to(6), found.shift.value().round_to(2)) != (score, shift) {
    panic("the score is {found.score}, at a shift of {found.shift}")
  }

  if time > time_limit { panic("the comparison took {time}") }
}

fn main() {
  check(1000, max_shift: 1000.0, score: 0.486907, shift: 21.96)
  check(2000, max_shift: 2000.0, score: 0.477813, shift: -4.73)
  check(5000, max_shift: 50.0, score: 0.465201, shift: -13.84)
}
