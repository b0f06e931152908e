// Explains queries that have a strong peak which no entry has, such as mains hum or a solvent line.
import ./comparison { Matching }
import ./library { Library, Mixture, Thresholds }
import ./peak_list { Peak, PeakList }

const bearing = [(89.6, 1.0), (179.2, 0.7), (268.8, 0.4)]

fn explain_bearing(hum: F64, thresholds: Thresholds = Thresholds {}) -> Mixture {
  var library = Library.new()
  library.add("bearing", PeakList.of(bearing))
  library.explain(PeakList.of([(25.0, hum)] + bearing), Matching.new(:absolute(0.2)), thresholds)
}

test "a strong unknown peak doesn't hide a complete match" {
  mixture = explain_bearing(hum: 10.0)
  expect mixture.components.map(found => (found.label, found.amount)) == [("bearing", 1.0)]
  found = mixture.components[0]
  expect (found.score.round_to(4), found.coverage, found.share.round_to(4)) == (0.1274, 1.0, 0.1736)
  expect mixture.unexplained == [Peak { position: 25.0, strength: 10.0 }]
}

test "an unknown peak counts against a min_score that the caller gives" {
  mixture = explain_bearing(hum: 10.0, Thresholds { min_score: 0.2 })
  expect mixture.components.is_empty()
  expect mixture.unexplained == PeakList.of([(25.0, 10.0)] + bearing).peaks
}

test "a huge unknown peak calls for a lower min_share" {
  expect explain_bearing(hum: 1000.0).components.is_empty()
  mixture = explain_bearing(hum: 1000.0, Thresholds { min_share: 0.001 })
  expect mixture.components.map(found => (found.label, found.amount, found.share.round_to(4)))
    == [("bearing", 1.0, 0.0021)]
}

test "a strong unknown peak hides neither of two components" {
  var library = Library.new()
  library.add("bearing", PeakList.of(bearing))
  library.add("misalignment", PeakList.of([(25.0, 0.6), (50.0, 1.0), (75.0, 0.4)]))
  query = PeakList.of([(25.0, 1.2), (50.0, 2.0), (75.0, 0.8), (120.0, 20.0)] + bearing)
  mixture = library.explain(query, Matching.new(:absolute(0.2)))
  expect mixture.components.map(found => (found.label, found.amount, found.score.round_to(4)))
    == [("misalignment", 2.0, 0.1221), ("bearing", 1.0, 0.0641)]
  expect mixture.unexplained == [Peak { position: 120.0, strength: 20.0 }]
}
