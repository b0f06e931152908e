# peaksearch

A Stet package that searches libraries of peak lists, such as vibration signatures and optical spectra. It pairs peaks within a tolerance, finds a common shift, ranks the entries, and can explain a query as a mixture of them.

Add it to your program with `stet add PATH/TO/THIS/FOLDER lab/peaksearch`.

```stet
import lab/peaksearch { Library, Matching, PeakList }

fn main() {
  // Each peak is (position, strength), in any units and any order.
  var lamps = Library.new()
  lamps.add("hydrogen", PeakList.of([(434.0, 1.0), (486.1, 3.0), (656.3, 6.0)]))
  lamps.add("mercury", PeakList.of([(404.7, 2.0), (435.8, 4.0), (546.1, 5.0)]))
  lamps.add("sodium", PeakList.of([(589.0, 2.0), (589.6, 1.0)]))

  query = PeakList.of([
    (435.1, 5.0), (487.1, 15.0), (520.0, 1.0), (590.0, 8.0), (590.6, 4.0), (657.3, 30.0),
  ])

  // Peaks pair within 0.2, once an entry has been shifted by up to 2.
  matching = Matching.new(:absolute(0.2), max_shift: :absolute(2.0))
  for hit in lamps.search(query, matching, top: 2) {
    Console.print("{hit.label}: {hit.score.to_fixed(2)}, shift {hit.shift.value().to_fixed(1)}")
  }

  mixture = lamps.explain(query, matching)
  for found in mixture.components { Console.print("{found.amount} x {found.label}") }
  for peak in mixture.unexplained { Console.print("unexplained: {peak.position}") }
}
```
```text
hydrogen: 0.97, shift 1.0
sodium: 0.25, shift 1.0
5 x hydrogen
4 x sodium
unexplained: 520
```

demo/main.stet diagnoses a pump, with a relative tolerance and shift. Build it with `stet build demo/main.stet -o tmp/demo`.

## Calls

| Call | What it does |
|-|-|
| `PeakList.of(tuples)`, `PeakList.new(peaks)` | Sorts the peaks by position, into `.peaks`. Fails with `BadPeak` for a negative strength, or a number that isn't finite. |
| `Matching.new(tolerance, max_shift)` | Each is `:absolute(distance)` or `:relative(fraction)`, and by default there's no shift. Fails with `BadMatching` if one is negative or isn't finite, or a relative `max_shift` is 1 or more. |
| `compare(query, entry, matching)` | Returns a `score`, a `shift` and `pairs`. A pair's `query` and `entry` are indexes into the two lists' `.peaks`. |
| `Library.new()`, `library.add(label, list)` | Builds a library, whose `.entries` you can read. Labels may repeat. |
| `library.search(query, matching, top)` | Returns a hit for each entry that has a pair, best first, or just the `top` few. A hit has a `label`, an `index`, and what `compare` returns. |
| `library.explain(query, matching, thresholds)` | Returns `components` and the `unexplained` peaks. Fails with `CantExplain` if a threshold isn't from 0 to 1, or an amount doesn't fit in a float. |

**The score** is the cosine of the two lists, from 0 to 1 and good to about eight places. Unpaired peaks on either side lower it, and strong peaks count most. To give weak peaks more say in a search, pass the square roots of the strengths.

**A relative tolerance** is a fraction of the query peak's position, so 5 ppm is `:relative(5e-6)`.

**The shift** takes the entry's positions to the query's, as `shift.move(position)` does. An absolute one is added, and a relative one multiplies them by 1 plus its value. It's chosen for the best score, so a tolerance much wider than your peaks' wobble makes it less precise. A wide `max_shift` also lets more wrong entries match by chance.

**A mixture** is found by subtracting the best good match, and searching what's left, until there isn't one. Each entry is used at most once, and no choice is revised, so entries that share most of their peaks may be mistaken for each other. A component has a hit's fields, its `coverage` and `share`, and the `amount` that the entry's strengths were multiplied by. To change what counts as good, pass for example `Thresholds { min_share: 0.001 }`.

| Threshold | Default | What it limits |
|-|-|-|
| `min_score` | 0.2 | The score against what's left of the query |
| `min_coverage` | 0.5 | The fraction of the entry's total strength that's paired |
| `min_share` | 0.01 | The fraction of the query's total strength that's removed |
| `max_components` | none | The number of components |

## Speed

A search of 10,000 entries of 40 peaks took about 15 ms, or 100 ms with a `max_shift` of 25 tolerances. `explain` takes one search for each component, and one more. A comparison's time and memory grow with the number of pairs that are within `max_shift` and the tolerance of each other, so long, crowded lists are slow: two of 1,000 peaks, with any shift allowed, took 0.3 s and 140 MB.

## What's proved

For every call that returns, in floating-point arithmetic (src/rules.stet has the terms):
- In a comparison or a search's hit, no peak is paired twice, and the pairs follow the order of both lists.
- Each of those pairs is within tolerance at the reported shift, and that shift is within `max_shift`.
- Subtraction never leaves a negative strength. Each unexplained peak is at the position of one of the query's, with a strength that's above 0 and no more than that peak's.
- `PeakList.new` accepts peaks exactly when all their numbers are finite and no strength is negative.

## What's only tested

- That the pairing and the shift are the best ones, and that scores and rankings are right. These are compared with a model that tries every pairing of small lists.
- That scaling a query leaves its scores unchanged, in `compare`, `search` and `explain`, for factors from 1e-300 to 1e300.
- That `explain` finds the right components and amounts, and reports all that they leave.
- That a list keeps all its peaks and sorts them, and that a bad tolerance, `max_shift` or threshold is refused.

Indexes and integer overflow are checked at run time, wherever the compiler hasn't ruled them out.
