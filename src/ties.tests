// Searches and mixtures in which several entries agree equally well with the query.
import random { Rng }
import ./comparison { Matching }
import ./generators { Width, anything }
import ./library { Library }
import ./model { standing }
import ./peak_list { Peak, PeakList }
import ./samples { Peaks, amounts, bearing, fit_of, library_of, shares, summary }

const doublet: Peaks = [(10.0, 1.0), (20.0, 2.0)]

test "an exact copy wins over a neighbor that was added first" {
  factor = each(1.0, 2.0)
  library = library_of([[(10.15, factor), (20.15, 2.0 * factor)], doublet])
  (query, matching) =
    (PeakList.of(doublet), Matching.new(:absolute(0.2), :absolute(each(0.0, 1.0))))
  expect library.search(query, matching).map(hit => (hit.index, hit.score)) == [(1, 1.0), (0, 1.0)]
  expect library.search(query, matching, top: 1).map(hit => hit.index) == [1]
  expect amounts(library.explain(query, matching).components, places: 4) == [(1, 1.0)]
  expect amounts(library.fit(query, matching).components, places: 4) == [(1, 1.0)]
}

test "a fit judges closeness at the shift that it's given" {
  library = library_of([[(10.15, 1.0), (20.15, 2.0)], doublet])
  matching = Matching.new(:absolute(0.2), max_shift: :absolute(1.0))
  (offset, index) = each((-0.15, Size(0)), (0.0, Size(1)))
  fit = library.fit(PeakList.of(doublet), matching, shift: :absolute(offset))
  expect amounts(fit.components, places: 4) == [(index, 1.0)]
}

test "a mixture takes the lesser shift of two hits that tie" {
  library = library_of([[(25.0, 1.0)], [(26.0, 1.0)], bearing])
  query = PeakList.of([(26.0, 5.0)] + bearing)
  matching = Matching.new(:relative(0.003), max_shift: :relative(0.05))
  (mixture, fit) = (library.explain(query, matching), library.fit(query, matching))
  expect mixture.unexplained.is_empty() and fit.unexplained.is_empty()
  for components in [mixture.components, fit.components] {
    expect amounts(components, places: 4) == [(1, 5.0), (2, 1.0)]
    expect components.map(found => found.share.round_to(4)) == [0.7042, 0.2958]
    expect components.all(found => found.shift == :relative(0.0))
  }
}

test "two neighbors' amounts aren't swapped" {
  library = library_of([[(10.15, 1.0)], [(10.0, 1.0)]])
  (query, matching) = (PeakList.of([(10.0, 5.0), (10.15, 3.0)]), Matching.new(:absolute(0.2)))
  (mixture, fit) = (library.explain(query, matching), library.fit(query, matching))
  expect amounts(mixture.components, places: 4) == [(1, 5.0), (0, 3.0)]
    and mixture.unexplained.is_empty()
  expect amounts(fit.components, places: 4) == [(1, 5.0)]
  expect fit.unexplained == [Peak { position: 10.15, strength: 3.0 }]
}

test "the lesser shift ranks first, even if the other hit is closer at its own" {
  library = library_of([[(10.0, 1.0), (20.0, 1.0)], [(10.375, 1.0), (20.625, 1.0)]])
  matching = Matching.new(:absolute(0.2), max_shift: :absolute(2.0))
  hits = library.search(PeakList.of([(11.0, 1.0), (21.0, 1.0)]), matching)
  expect hits.map(hit => (hit.index, hit.shift.value())) == [(1, 0.5), (0, 1.0)]
}

test "of two entries that are equally close, the first added wins" {
  offset = each(0.125, -0.125)
  library = library_of([[(10.0 + offset, 1.0)], [(10.0 - offset, 1.0)]])
  (query, matching) = (PeakList.of([(10.0, 1.0)]), Matching.new(:absolute(0.2)))
  expect library.search(query, matching).map(hit => hit.index) == [0, 1]
  expect amounts(library.explain(query, matching).components, places: 4) == [(0, 1.0)]
  expect amounts(library.fit(query, matching).components, places: 4) == [(0, 1.0)]
}

test "total gaps are told apart at both ends of a float's range" {
  (far, near) = each((1.7e308, 1.6e308), (1e-323, 5e-324))
  library = library_of([[(-far, 1.0), (far, 1.0)], [(-near, 1.0), (near, 1.0)]])
  (query, matching) = (PeakList.of([(0.0, 1.0), (0.0, 1.0)]), Matching.new(:absolute(far)))
  expect library.search(query, matching).map(hit => hit.index) == [1, 0]
  expect amounts(library.fit(query, matching).components, places: 4) == [(1, 1.0)]
}

test "candidates predict the same only if their unpaired peaks are at the same positions" {
  (position, count) = each((30.0, 1), (30.15, 2))
  library = library_of([[(10.15, 2.0), (position, 1.0)], [(10.0, 2.0), (30.0, 1.0)]])
  fit = library.fit(PeakList.of([(10.0, 5.0)]), Matching.new(:absolute(0.2)))
  expect fit.components.size == count and fit.components.any(found => found.index == 1)
}

test "two candidates that differ only in where their unpaired peaks are both count in a fit" {
  library = library_of([[(10.15, 2.0), (30.15, 1.0)], [(10.0, 2.0), (30.0, 1.0)]])
  (query, matching) = (PeakList.of([(10.0, 5.0)]), Matching.new(:absolute(0.2)))
  fit = library.fit(query, matching)
  expect summary(fit)
    == "1.1111 x A + 1.1111 x B; unexplained [(10, 0.5556)]; "
      + "missing [(30, 1.1111), (30.15, 1.1111)]; misfit 0.3333"
  expect shares(fit) == [0.4444, 0.4444]
  expect amounts(library.explain(query, matching).components) == [(1, 2.5)]
}

test "a candidate's unpaired peaks at one position predict their sum" {
  library = library_of([[(10.15, 1.0), (30.0, 1.0), (30.0, 1.0)], [(10.0, 1.0), (30.0, 2.0)]])
  fit = library.fit(PeakList.of([(10.0, 5.0)]), Matching.new(:absolute(0.2)), anything)
  expect amounts(fit.components, places: 4) == [(1, 1.0)]
}

test "candidates predict the same on whichever side of an unpaired peak their paired one is" {
  fit = fit_of([[(9.9, 2.0), (10.0, 1.0)], [(10.0, 1.0), (10.05, 2.0)]], [(10.0, 5.0)])
  expect amounts(fit.components, places: 4) == [(1, 2.0)]
}

test "a closer candidate doesn't displace one whose strengths differ by more than rounding" {
  library = library_of([[(10.15, 1.0), (20.15, 2.0)], [(10.0, 1.0), (20.0, 2.0 + 1e-11)]])
  fit = library.fit(PeakList.of(doublet), Matching.new(:absolute(0.2)))
  expect amounts(fit.components, places: 4) == [(0, 1.0)]
}

// Measurements of one pattern, each in its own units. Their peaks are up to 6/64 from the
// pattern's, so total gaps often tie. Some are so faint that a change of units rounds most of their
// digits.
fn neighbors(edit rng: Rng) -> Library {
  pattern = List.filled_by(1 + rng.below(4), at => {
    (0.1 + rng.float()) * if at > 0 and rng.chance(0.1) { 1e-319 } else { 1.0 }
  })

  library_of(List.filled_by(6, _ => {
    factor = 0.1 + 10.0 * rng.float()
    List.filled_by(pattern.size, at => {
      (F64(100 * (at + 1)) + F64(rng.below(13) - 6) / 64.0, pattern[at] * factor)
    })
  }))
}

test "neighbors rank by score, shift and total gap, and only then by their order" (
  seed: u32,
  limit: Width,
) {
  var rng = random.new(seed)
  library = neighbors(edit rng)
  (query, matching) = (library.entries[3].list, Matching.new(:absolute(0.2), limit.shift_limit()))
  expected = List.filled_by(6, index => standing(library, index, query, matching)).sorted()
  for top in 1..=6 {
    expect library.search(query, matching, top).map(hit => hit.index)
      == expected[..top].map(it => it.3)
  }
}

test "a copy of an entry is never reported as a neighbor at other positions" (
  seed: u32,
  limit: Width,
) {
  var rng = random.new(seed)
  (library, matching) = (neighbors(edit rng), Matching.new(:absolute(0.2), limit.shift_limit()))
  for entry in library.entries {
    query = entry.list
    first = library.entries.find_where(other => positions(other.list) == positions(query))
    expect library.search(query, matching).first()?.index == first
    for components in [
      library.explain(query, matching).components,
      library.fit(query, matching, anything).components,
    ] {
      expect components.size == 1 and components[0].index == first
    }
  }
}

fn positions(list: PeakList) -> List<F64> { list.peaks.map(peak => peak.position) }
