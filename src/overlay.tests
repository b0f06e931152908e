import ./comparison { Matching, compare }

fn overlay_of(entries: [List<(F64, F64)>], peaks: [(F64, F64)]) -> Overlay {
  (query, lists) = (PeakList.of(peaks), entries.map(entry => PeakList.of(entry)))
  pairings = lists.map(list => compare(query, list, Matching.new(:absolute(0.2))).pairs)
  var layers = List<Layer>()
  for at, list in lists {
    layers.push(Layer { peaks: list.peaks, pairs: pairings[at] })
  }

  Overlay.new(query, layers, :relative(0.0))
}

fn Overlay.rounded_missing(self) -> List<(F64, F64)> {
  @missing().map(peak => (peak.position, peak.strength.round_to(12)))
}

test "a peak that's predicted too strong is shared in proportion" {
  overlay = overlay_of(
    [[(1.0, 1.0), (2.0, 1.0)], [(2.0, 1.0), (3.0, 1.0)]],
    [(1.0, 5.0), (2.1, 4.0), (3.0, 2.0)],
  )
  expect overlay.amount(0).is_near(4.0, 1e-14) and overlay.amount(1).is_near(1.0, 1e-14)
  expect overlay.shares().map(share => (share * 11.0).round_to(12)) == [7.2, 1.8]
  expect overlay.rounded_missing() == [(2.1, 1.0)]
  expect overlay.misfit().is_near(F64(3.0 / 45.0).sqrt(), 1e-15)
}

test "unpaired peaks add up only at exactly the same position" {
  query = [(1.0, 3.0), (2.0, 3.0)]
  same = overlay_of([[(0.0, 1.0), (1.0, 1.0)], [(each(0.0, -0.0), 1.0), (2.0, 1.0)]], query)
  expect same.amount(0).is_near(1.0, 1e-14) and same.rounded_missing() == [(0.0, 2.0)]
  apart = overlay_of([[(1e-9, 1.0), (1.0, 1.0)], [(0.0, 1.0), (2.0, 1.0)]], query)
  expect apart.rounded_missing() == [(0.0, 1.5), (1e-9, 1.5)]
}

test "a layer's own unpaired peaks add up, apart from the query's peak at their position" {
  overlay = overlay_of([[(1.0, 1.0), (1.0, 1.0), (1.0, 2.0)]], [(1.0, 4.0)])
  expect overlay.amount(0).is_near(1.0, 1e-14) and overlay.rounded_missing() == [(1.0, 2.0)]
}

test "an unpaired peak is missing however faint, unless its strength is 0" {
  overlay = overlay_of([[(1.0, 1.0), (2.0, 1e-30), (3.0, 0.0)]], [(1.0, 1.0)])
  expect overlay.missing() == [Peak { position: 2.0, strength: 1e-30 }]
}

test "a layer that shares no peak keeps its amount beside any other" {
  overlay = overlay_of([[(1.0, 1.0)], [(2.0, 1.0)]], [(1.0, 1e300), (2.0, 1e-300)])
  expect (overlay.amount(0), overlay.amount(1)) == (1e300, 1e-300)
}

test "a prediction needn't fit in a float" {
  overlay = overlay_of([[(1.0, 2.0), (2.0, 1.0)]], [(1.0, 1.7e308), (2.0, 1.7e308)])
  expect overlay.amount(0).is_near(1.02e308, 1e294) and overlay.shares()[0].is_near(0.8, 1e-15)
  expect overlay.missing().map(peak => (peak.strength / 1e308).round_to(12)) == [0.34]
  expect overlay.misfit().is_near(F64(0.1).sqrt(), 1e-15)
}

test "dropping a layer refits its group" {
  var overlay = overlay_of(
    [[(5.0, 1.0)], [(1.0, 1.0)], [(1.0, 1.0), (2.0, 1.0)]],
    [(1.0, 1.0), (2.0, 3.0), (5.0, 7.0)],
  )
  expect not overlay.is_present(1) and overlay.is_present(2)
  overlay.drop_layer(2)
  expect [0, 1, 2].map(layer => overlay.amount(layer).round_to(12)) == [7.0, 1.0, 0.0]
}
