import ./generators { Blend, Sketch, Width, blend, drawn, drawn_library, whole_strength }
import ./model { best_score, rounding, standing }
import ./samples { amounts, label_of }

fn lamps() -> Library {
  var library = Library.new()
  library.add("hydrogen", PeakList.of([(486.1, 80.0), (656.3, 180.0)]))
  library.add("helium", PeakList.of([(501.6, 100.0), (587.6, 500.0)]))
  library.add("sodium", PeakList.of([(589.0, 1000.0), (589.6, 500.0)]))
  library
}

fn labels(hits: [Hit]) -> List<Text> { hits.map(hit => hit.label) }

test "entries are ranked, and those with no pair are left out" {
  query = PeakList.of([(588.9, 2.1), (589.7, 1.0)])
  loose = Matching.new(:absolute(2.0))
  expect labels(lamps().search(query, loose)) == ["sodium", "helium"]
  expect labels(lamps().search(query, loose, top: 9)) == ["sodium", "helium"]
  expect labels(lamps().search(query, loose, top: 1)) == ["sodium"]
  expect labels(lamps().search(query, Matching.new(:relative(0.001)))) == ["sodium"]
  expect lamps().search(query, loose, top: 0).is_empty()
  expect lamps().search(PeakList.of([]), loose).is_empty()
  expect Library.new().search(query, loose).is_empty()
}

test "entries that differ only in scale tie, and keep their order" {
  var library = Library.new()
  for scale in [0.1, 7.0, 1e-9, 3.3] { library.add("pump", drawn([(1, 3), (2, 1), (5, 2)], scale)) }
  hits = library.search(drawn([(1, 5), (2, 2)]), Matching.new(:absolute(0.0)))
  expect hits.map(hit => hit.index) == [0, 1, 2, 3]
}

test "entries that share a label are searched, explained and fitted like any others" (seed: u32) {
  Blend { library, query } = blend(seed, whole_strength)
  var relabeled = Library.new()
  for entry in library.entries { relabeled.add("pump", entry.list) }
  matching = Matching.new(:absolute(0.2), max_shift: :absolute(1.0))
  expect relabeled.search(query, matching)
    == library.search(query, matching).map(hit => Hit { ..hit, label: "pump" })
  expect amounts(relabeled.explain(query, matching).components)
    == amounts(library.explain(query, matching).components)
  expect amounts(relabeled.fit(query, matching).components)
    == amounts(library.fit(query, matching).components)
}

test "every entry that can score is ranked by its best score" (
  entries: List<Sketch>,
  sketch: Sketch,
  width: Width,
) {
  (library, matching) = (drawn_library(entries), Matching.new(width.distance()))
  hits = library.search(drawn(sketch), matching)
  for index, entry in entries {
    expected = best_score(drawn(sketch), drawn(entry), width.distance())
    own = hits.filter(hit => hit.index == index)
    expect own.size == Int(expected > 0.0)
    expect own.all(hit => hit.label == label_of(index) and hit.score.is_near(expected, rounding))
  }

  expect hits.map(hit => standing(library, hit.index, drawn(sketch), matching)).is_sorted()
}
