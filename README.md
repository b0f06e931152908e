# peaksearch

This Stet package tells you what's in a measurement, such as a vibration signature or an optical spectrum. The measurement is a list of peaks, each with a position and a strength. You give it a library of known lists, called *entries*, and your measurement, called the *query*. It ranks the entries that match, or finds the mixture of them that makes up the query. Positions may wobble a little, and may all be shifted together.

## A first search

In your project, run `stet add PATH/TO/THIS/FOLDER lab/peaksearch`. Then save this as src/main.stet, and run it with `stet run src/main.stet`.

```stet
import lab/peaksearch { Library, Matching, PeakList }

fn main() {
  // Each peak is (position, strength), in any units and any order.
  var lamps = Library.new()
  lamps.add("hydrogen", PeakList.of([(434.0, 1.0), (486.1, 3.0), (656.3, 6.0)]))
  lamps.add("mercury", PeakList.of([(404.7, 2.0), (435.8, 4.0), (546.1, 5.0)]))
  lamps.add("sodium", PeakList.of([(589.0, 2.0), (589.6, 1.0)]))

  query = PeakList.of([
    (435.1, 5.0), (487.1, 15.0), (520.0, 1.0), (590.0, 8.0), (590.6, 4.0), (657.3, 30.0),
  ])

  // Peaks pair within 0.2, once an entry has been shifted by up to 2.
  matching = Matching.new(:absolute(0.2), max_shift: :absolute(2.0))
  for hit in lamps.search(query, matching, top: 2) {
    Console.print("{hit.label}: {hit.score.to_fixed(2)}, shift {hit.shift.value().to_fixed(1)}")
  }

  mixture = lamps.explain(query, matching)
  for found in mixture.components { Console.print("{found.amount} x {found.label}") }
  for peak in mixture.unexplained { Console.print("unexplained: {peak.position}") }
}
```
```text
hydrogen: 0.97, shift 1.0
sodium: 0.25, shift 1.0
5 x hydrogen
4 x sodium
unexplained: 520
```

The first two lines are the best matches, and the rest are the mixture. For another example, demo/main.stet diagnoses a pump.

## How peaks are matched

**The tolerance** is how far apart two peaks may be and still pair. An `:absolute` one is in the positions' own units. A `:relative` one is a fraction of the query peak's position, so 5 ppm is `:relative(5e-6)`. Each peak is paired at most once, and pairs never cross.

**The shift** moves all of an entry's positions toward the query's, as `shift.move(position)` does. An absolute shift is added to them, and a relative one multiplies them by 1 plus its value. The package finds the shift that scores best, up to your `max_shift`. By default there's none.

**The score** is the cosine of the two lists' strengths, from 0 to 1. Unpaired peaks on either side lower it, and strong peaks count most. How close a pair is only breaks ties. To give weak peaks more say in a search, pass the square roots of the strengths.

**If scores are equal,** the hit whose shift is nearer 0 ranks first. Next comes the closer one, which has the smaller *total gap* between its paired peaks, after its shift. The library's order comes last.

## Finding a mixture

There are two ways to find a mixture's *components*, each of which is an entry times an `amount`.

**`explain`** subtracts the best good match, and searches what's left, until there isn't one. It uses each entry at most once. Choose it when components may each have their own shift, or when something that isn't in the library overlaps a component's peak.

**`fit`** finds all the amounts together, at one shift, so that they predict the query with the least squared error. Choose it when entries share peaks, as faults share harmonics, and your instrument has one shift. It uses the shift that you give, or else that of the first hit that meets `min_score` and `min_coverage`. The entries that meet those two at that shift are its *candidates*. It drops the one with the least share and refits, until the rest meet `min_share` and `max_components`.

```stet
import lab/peaksearch { Library, Matching, PeakList }

fn main() {
  var faults = Library.new()
  faults.add("unbalance", PeakList.of([(25.0, 1.0)]))
  faults.add("misalignment", PeakList.of([(25.0, 0.6), (50.0, 1.0), (75.0, 0.4)]))
  matching = Matching.new(:relative(0.003), max_shift: :relative(0.05))

  // Both faults add to the peak at 25.
  both = PeakList.of([(25.0, 5.6), (50.0, 1.0), (75.0, 0.4)])
  for found in faults.fit(both, matching).components {
    Console.print("{found.amount.to_fixed(2)} x {found.label}")
  }

  // A tachometer says that this machine runs 2% fast. Without that shift, a neighboring machine's
  // line at 24.25 would be taken for unbalance.
  fast = PeakList.of([(24.25, 5.0), (25.5, 1.2), (51.0, 2.0), (76.5, 0.8)])
  for found in faults.fit(fast, matching, shift: :relative(0.02)).components {
    Console.print("2% fast: {found.amount.to_fixed(2)} x {found.label}")
  }
}
```
```text
5.00 x unbalance
1.00 x misalignment
2% fast: 2.00 x misalignment
```

A shift that you give has to be within `max_shift`, and of the same kind, unless it's 0. A shift of 0 says that you know there's none, which is different from leaving it out.

Both calls take thresholds that say what a good match is. To change one, pass for example `Thresholds { min_share: 0.001 }`.

| Threshold | Default | What it limits |
|-|-|-|
| `min_score` | 0 | The score against what's left of the query, or in a fit, all of it |
| `min_coverage` | 0.6 | The fraction of the entry's total strength that's paired |
| `min_share` | 0.01 | The fraction of the query's total strength that's explained |
| `max_components` | none | The number of components |

## Calls

| Call | What it does |
|-|-|
| `PeakList.of(tuples)`, `PeakList.new(peaks)` | Sorts the peaks by position, into `.peaks`. It fails with `BadPeak` for a negative strength, or a number that isn't finite. |
| `Matching.new(tolerance, max_shift)` | Sets the rules for pairing. It fails with `BadMatching` if either is negative or isn't finite, or a relative `max_shift` is 1 or more. |
| `compare(query, entry, matching)` | Returns a `score`, a `shift` and `pairs`. A pair's `query` and `entry` are indexes into the two lists' `.peaks`. |
| `Library.new()`, `library.add(label, list)` | Builds a library, whose `.entries` you can read. Labels may repeat. |
| `library.search(query, matching, top)` | Returns a hit for each entry that has a pair, best first, or just the `top` few. A hit has a `label`, an `index`, and what `compare` returns. |
| `library.explain(query, matching, thresholds)` | Returns the `components`, and the `unexplained` peaks with the strength that's left. A component has a hit's fields, and an `amount`, a `coverage` and a `share`. It fails with `CantExplain` if a minimum isn't from 0 to 1, or an amount doesn't fit in a float. |
| `library.fit(query, matching, thresholds, shift)` | Works like `explain`, with the greatest share first. It also returns the `shift`, the `missing` strength that was predicted but not measured, and a `misfit` from 0, for an exact fit, to 1. It also fails with `CantExplain.bad_shift`, for a shift that isn't finite or that `max_shift` doesn't allow. |

NOTES.md has the finer rules, such as those for ties and rounding.

## Limits

None of these makes a call fail, so look at `unexplained`, `missing` and `misfit`. The examples have a tolerance of 0.2.

### Pairing
- **Rounding decides a pair at the very edge of the tolerance.** As floats, 589.2 and 589.0 are a little more than 0.2 apart. If your positions are in steps of 0.1, make the tolerance half a step wider, such as 0.25.
- **Peaks at one position stay separate,** weakest first, and pairs can't cross that order, which can cost score. If you want such peaks as one, add them up first.
- **Wide settings cost precision.** A wide tolerance makes the shift less exact, and a wide `max_shift` lets wrong entries match by chance. Keep both as narrow as you can.

### Both kinds of mixture
- **An entry's doublet may not be found in a query that merges it.** Only one of (589, 1) and (589.1, 1) can pair with (589.05, 2), so its coverage is too low. Merge the entry's peaks as your instrument would.
- **An entry's peaks outside the range that you measured count as missing.** That lowers its coverage, and in a fit, its amount too. Leave those peaks out of the entry.
- **Weak peaks that weren't detected also lower coverage,** which calls for a lower `min_coverage`. Chance matches in a crowded query call for a higher one.
- **A huge unknown peak, such as mains hum, can hide components,** since it lowers every share and score. Lower `min_share`, and leave `min_score` at 0.
- **A strong stray line within `max_shift` can hide a complete match.** The entry (10, 1), (20, 1) agrees better with a stray (11, 2.1) than with its own two peaks, and then only half of it is paired. Its hit has few pairs, at a shift that you didn't expect. Narrow `max_shift` until it and the tolerance can't reach the stray line, or give `fit` the shift.

### `explain`
- **A shared peak goes to whichever entry comes first,** and no choice is revised. So entries that share peaks may be missed, be mistaken for each other, or get wrong amounts. Use `fit` for those.

### `fit`
- **A wrong first hit gives a wrong shift,** at which the true components may not pair at all. Give the shift if you know it, or else narrow `max_shift`.
- **A right first hit's wobble can lose another component.** If its only line is 0.15 high, that becomes the shift, and lines that are 0.1 low no longer pair. Give the shift, even if it's 0, or use `explain`.
- **A component can be lost if its line is within tolerance of a stronger one,** since it pairs with the stronger. Its own line is then `unexplained`. Narrow the tolerance to less than the gap between the lines, or use `explain`. Giving the shift doesn't help.
- **Under `max_components`, dropping needn't end at the best set of that size.** Two measurements of one thing can use it up, and push out a real component. Keep one entry for each thing, leave `max_components` out, or use `explain`.
- **Faint noise counts in full toward coverage.** So noise at an entry's other positions can make an unknown line a large component, with much of it `missing`. A higher `min_coverage` doesn't help. Remove the noise from the query first, or use `explain`.
- **Noise also lets in small false components,** which calls for a higher `min_share`.
- **Two mixtures may predict exactly the same.** No measurement can tell them apart, so you get one of them, the same on every run.

### Speed
A search of 10,000 entries of 40 peaks took about 15 ms, or 100 ms with a `max_shift` of 25 tolerances. With that `max_shift`, a query of 1,100 peaks took 1.5 s, and one of 3,100 took 13 s. `explain` takes one search for each component, and one more, or three times that on a very crowded query.

Long, crowded lists are slow to compare, so drop their noise or narrow `max_shift`. Time and memory grow with the number of pairs that any allowed shift could make, at about 130 bytes each. These lists were unrelated:

| Peaks in each | `max_shift` | Pairs | Time |
|-|-|-|-|
| 1,000 | any shift | 1 million | 0.7 s |
| 2,000 | any shift | 4 million | 2.7 s |
| 5,000 | 100 tolerances | 0.5 million | 0.7 s |
| 20,000 | 100 tolerances | 2 million | 4 s |
| 100,000 | 10 tolerances | 1 million | 15 s |

Where a fit's candidates share peaks, its time can grow with the cube of their number, and its memory with the square. It took up to 0.5 s for 200, 4 s for 1,000, and 40 s for 2,000. If a fit is slow, raise `min_coverage` or `min_score`, or use `explain`.

## What's proved

The compiler proves these for every call that returns, in floating-point arithmetic. src/rules.stet has their exact terms.
- **Pairs.** No peak is paired twice in one match, none of strength 0 is paired, and pairs never cross. Each pair is within tolerance at the reported shift, and that shift is within `max_shift`.
- **The best pairing.** No pairing without a shift agrees better than a comparison's or a hit's. In a fit, no pairing at its shift agrees better than a component's. Agreement is the sum of the products of the paired peaks' *weights*, which are their strengths scaled to whole numbers.
- **Scores.** A score is from 0 to 1, and is 0 exactly when there are no pairs. A comparison's score comes from just the pairs that it reports.
- **Searches.** A hit holds what `compare` returns for its entry, and no entry comes twice. Hits are in the order given above, unless two total gaps both overflow a float. An entry that has pairs is left out only when `top` hits rank above it.
- **Components.** Each is a different entry, with a finite amount above 0. The score, coverage and share that it reports meet the thresholds, to within a millionth part. There are no more than `max_components`.
- **Subtraction.** The unexplained peaks are the query's own, each with a strength above 0. None is added, moved, reordered or strengthened. A peak that no component pairs keeps all its strength. A paired peak loses at least what any one component predicts for it, or else all that it had.
- **Fits.** Every component has the fit's one shift, which is exactly yours if you give one. Components are in order of their reported shares, with ties in the library's order. Each missing strength is above 0. If a fit has components, asking again with its shift gives exactly the same answer.
- **Input.** Bad peaks, tolerances, shifts and thresholds are refused exactly as described above. A new list keeps all its peaks, in order of position, and `add` puts its entry last.

## What's only tested

**A mixture isn't proved to be the right one, or to have any components at all.** That and the rest of this list are only tested, mostly on generated inputs, against slow models or known answers.
- Weights are in proportion to strengths, and the score is their cosine.
- The shift is the best one, the least among equals, and the best fit of its pairs. The closest pairs win a tie between pairings, and the closer hit wins even where total gaps overflow.
- `explain` takes the best good match at each step, and stops only when there's none or it has `max_components`.
- A fit has the right shift and candidates, counts only the closest of those that predict the same, and drops the right ones. No other amounts of its components give a smaller misfit, however faint some peaks are.
- A mixture's amounts, scores, coverages, shares, `missing` and `misfit` are right. A paired peak loses no more than it should, and a shared one loses the sum of its components' parts.
- A call fails with `amount_out_of_range` only when a component's amount doesn't fit in a float.
- Scaling a query leaves its scores unchanged, and scales its amounts, up to rounding.
- With the default thresholds, a peak that no entry can pair changes no component or amount, up to rounding, so long as each still has its `min_share`. For a fit, this and scaling are mostly tested where no pairings tie.
- A comparison pairs its lists at few of the possible shifts, which keeps it fast.

Indexes, integer overflow and each weight's range are checked at run time, wherever the compiler hasn't ruled out a fault.

To run all the checks, use `stet prove --thorough`, and then `stet test --thorough --scripts`.
