import ./generators { Sketch, Width, drawn }
import ./model { all_pairings }

fn paired(query: [(F64, F64)], entry: [(F64, F64)], width: F64) -> List<(Int, Int)> {
  pairing = best_pairing(PeakList.of(query), PeakList.of(entry), :absolute(width), :absolute(0.0))
  pairing.pairs.map(pair => (Int(pair.query), Int(pair.entry)))
}

test "a peak with two partners takes the stronger, or else the closer" {
  expect paired([(10.0, 1.0)], [(9.9, 1.0), (10.5, 2.0)], 1.0) == [(0, 1)]
  expect paired([(10.0, 1.0)], [(9.9, 1.0), (10.5, 1.0)], 1.0) == [(0, 0)]
  expect paired([(9.5, 1.0), (10.1, 1.0)], [(10.0, 1.0)], 1.0) == [(1, 0)]
}

test "the strongest and closest pair gives way to two that agree better together" {
  expect paired([(9.0, 4.0), (10.0, 5.0)], [(10.0, 5.0), (11.0, 4.0)], 1.0) == [(0, 0), (1, 1)]
}

test "pairs don't cross, even where crossing would agree better" {
  expect paired([(1.0, 3.0), (2.0, 1.0)], [(1.0, 1.0), (2.0, 3.0)], 1.0) == [(0, 1)]
}

test "a very faint peak is paired, and one of no strength isn't" {
  query = [(1.0, 1e20), (2.0, 1e-20), (3.0, 0.0), (4.0, 1.0)]
  entry = [(1.0, 1e20), (2.0, 1e-20), (3.0, 1.0), (4.0, 0.0)]
  expect paired(query, entry, 0.0) == [(0, 0), (1, 1)]
}

test "no pairing agrees better, or as well with closer pairs" (a: Sketch, b: Sketch, width: Width) {
  (query, entry) = (drawn(a), drawn(b))
  found = best_pairing(query, entry, width.distance(), :absolute(0.0))
  others = all_pairings(query, entry, width.distance())
  expect others.has(found.pairs)
  expect merit(query, entry, found.pairs).0 == found.agreement
  for pairs in others {
    expect merit(query, entry, pairs) <= merit(query, entry, found.pairs)
  }
}

fn merit(query: PeakList, entry: PeakList, pairs: [Pair]) -> (Int, F64) {
  agreement = pairs.sum(pair => query.weights[pair.query] * entry.weights[pair.entry])
  gap = pairs.sum(
    pair => (query.peaks[pair.query].position - entry.peaks[pair.entry].position).abs()
  )
  (agreement, -gap)
}
