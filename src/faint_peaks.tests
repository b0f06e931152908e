// Fits entries that have vanishingly faint peaks, as the tails of computed bands are.
import ./generators { Draws }
import ./samples { Peaks, amounts, fit_of }

test "an entry's faint peaks pair, and change no amount" {
  faint = each(5e-324, 1e-320, 1e-300, 0.0)
  fit = fit_of(
    [
      [(10.0, faint), (20.0, faint), (30.0, 1.0)],
      [(10.0, 1.0), (20.0, 1.0), (30.0, 1.0), (40.0, 1.0)],
    ],
    [(10.0, 1.0), (20.0, 1.0), (30.0, 10.0), (40.0, 7.0)],
  )
  expect amounts(fit.components, places: 12) == [(1, 3.0), (0, 7.0)]
  expect fit.misfit.round_to(4) == 0.3987
  expect fit.components[1].pairs.size == if faint > 0.0 { 3 } else { 1 }
}

// Bell-shaped bands on one grid, and a query that has one of each, and a little noise.
data Bands { entries: List<Peaks>, query: Peaks }

fn drawn_bands(take draws: Draws, count: Size) -> Bands {
  size = 10 * count
  var query = List.filled_by(size, at => (F64(at), 0.05 * draws.next()))
  entries = List.filled_by(count, _ => {
    center = F64(size) * draws.next()
    width = 3.5 + 3.5 * draws.next()
    List.filled_by(size, at => (F64(at), (-0.5 * ((F64(at) - center) / width).powi(2)).exp()))
  })

  for entry in entries {
    for at, peak in entry { query[at].1 += peak.1 }
  }

  Bands { entries, query }
}

fn Bands.expect_same_without_tails(self) {
  whole = fit_of(@entries, @query)
  trimmed = fit_of(@entries.map(entry => entry.filter(peak => peak.1 >= 1e-30)), @query)
  expect whole.components.map(found => found.index) == trimmed.components.map(found => found.index)
  for at, found in whole.components {
    expect found.amount.is_near(trimmed.components[at].amount, 1e-9)
  }
}

test "forty computed bands have the same amounts with their tails as without" {
  bands = drawn_bands(Draws { state: 138 }, 40)
  twelfth = fit_of(bands.entries, bands.query).components.filter(found => found.index == 12)
  expect twelfth.map(found => found.amount.round_to(4)) == [0.9624]
  bands.expect_same_without_tails()
}

test "no bands' amounts depend on their tails" (seed: u16) {
  drawn_bands(Draws { state: Int(seed) + 1 }, 30).expect_same_without_tails()
}
