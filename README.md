# peaksearch

A Stet package that searches libraries of peak lists, such as vibration signatures and optical spectra. It pairs peaks within a tolerance, finds a common shift, ranks the entries, and can explain a query as a mixture of them.

Add it to your program with `stet add PATH/TO/THIS/FOLDER lab/peaksearch`.

```stet
import lab/peaksearch { Library, Matching, PeakList }

fn main() {
  // Each peak is (position, strength), in any units and any order.
  var lamps = Library.new()
  lamps.add("hydrogen", PeakList.of([(434.0, 1.0), (486.1, 3.0), (656.3, 6.0)]))
  lamps.add("mercury", PeakList.of([(404.7, 2.0), (435.8, 4.0), (546.1, 5.0)]))
  lamps.add("sodium", PeakList.of([(589.0, 2.0), (589.6, 1.0)]))

  query = PeakList.of([
    (435.1, 5.0), (487.1, 15.0), (520.0, 1.0), (590.0, 8.0), (590.6, 4.0), (657.3, 30.0),
  ])

  // Peaks pair within 0.2, once an entry has been shifted by up to 2.
  matching = Matching.new(:absolute(0.2), max_shift: :absolute(2.0))
  for hit in lamps.search(query, matching, top: 2) {
    Console.print("{hit.label}: {hit.score.to_fixed(2)}, shift {hit.shift.value().to_fixed(1)}")
  }

  mixture = lamps.explain(query, matching)
  for found in mixture.components { Console.print("{found.amount} x {found.label}") }
  for peak in mixture.unexplained { Console.print("unexplained: {peak.position}") }
}
```
```text
hydrogen: 0.97, shift 1.0
sodium: 0.25, shift 1.0
5 x hydrogen
4 x sodium
unexplained: 520
```

demo/main.stet diagnoses a pump, with a relative tolerance and shift. Build it with `stet build demo/main.stet -o tmp/demo`.

## Calls

| Call | What it does |
|-|-|
| `PeakList.of(tuples)`, `PeakList.new(peaks)` | Sorts the peaks by position, into `.peaks`. Fails with `BadPeak` for a negative strength, or a number that isn't finite. |
| `Matching.new(tolerance, max_shift)` | Each is `:absolute(distance)` or `:relative(fraction)`, and by default there's no shift. Fails with `BadMatching` if one is negative or isn't finite, or a relative `max_shift` is 1 or more. |
| `compare(query, entry, matching)` | Returns a `score`, a `shift` and `pairs`. A pair's `query` and `entry` are indexes into the two lists' `.peaks`. |
| `Library.new()`, `library.add(label, list)` | Builds a library, whose `.entries` you can read. Labels may repeat. |
| `library.search(query, matching, top)` | Returns a hit for each entry that has a pair, best first, or just the `top` few. A hit has a `label`, an `index`, and what `compare` returns. |
| `library.explain(query, matching, thresholds)` | Returns `components` and the `unexplained` peaks. Fails with `CantExplain` if a threshold isn't from 0 to 1, or an amount doesn't fit in a float. |
| `library.fit(query, matching, thresholds, shift)` | Fits all the amounts together, at your `shift` if you give one. Returns one `shift`, the `components`, the `unexplained` and `missing` peaks, and a `misfit`. It has the same defaults and failures as `explain`. It also fails with `CantExplain.bad_shift` if your shift isn't finite, is beyond `max_shift`, or is of the other kind and isn't 0. A bad threshold is reported first. |

**The score** is the cosine of the two lists, from 0 to 1. It's good to about eight places for lists of 100 peaks, and seven for 10,000. Unpaired peaks on either side lower it, and strong peaks count most. To give weak peaks more say in a search, pass the square roots of the strengths.

**Of hits with equal scores,** the one whose shift is nearer 0 ranks first. Next comes the closer one, which has the smaller total distance between paired peaks, after its shift. Last comes the library's order. Rounding may settle a near tie. `top`, each step of `explain`, and a fit's choice of shift all follow this order.

**A relative tolerance** is a fraction of the query peak's position, so 5 ppm is `:relative(5e-6)`.

**A pair that's exactly at the edge of the tolerance** is decided by rounding. That's common where positions are rounded to a decimal place: as floats, 589.2 and 589.0 are a little more than 0.2 apart. So make the tolerance half a step wider, such as 0.25 for positions in steps of 0.1.

**Peaks at one position** stay separate, weakest first, and pairs can't cross that order. This can cost score: (10, 1) and (10, 2) score 0.8, and not 1, against (10, 2) and (10.1, 1). If you want such peaks as one, add them up first.

**The shift** takes the entry's positions to the query's, as `shift.move(position)` does. An absolute one is added, and a relative one multiplies them by 1 plus its value. It's chosen for the best score, so a tolerance much wider than your peaks' wobble makes it less precise. A wide `max_shift` also lets more wrong entries match by chance.

**A mixture** is found, in `explain`, by subtracting the best good match, and searching what's left, until there isn't one. Each entry is used at most once, and no choice is revised, so entries that share most of their peaks may be mistaken for each other. A component has a hit's fields, its `coverage` and `share`, and the `amount` that the entry's strengths were multiplied by. To change what counts as good, pass for example `Thresholds { min_share: 0.001 }`.

| Threshold | Default | What it limits |
|-|-|-|
| `min_score` | 0 | The score against what's left of the query, or in a fit, all of it |
| `min_coverage` | 0.6 | The fraction of the entry's total strength that's paired |
| `min_share` | 0.01 | The fraction of the query's total strength that's explained |
| `max_components` | none | The number of components |

With these defaults, a peak that no entry can pair, such as mains hum or a solvent line, changes neither the components nor their amounts, up to rounding, so long as each still has its `min_share`. It does lower their scores, so it can hide them if you raise `min_score`. The defaults have limits:
- An unknown peak still counts in the total that `min_share` is a fraction of, so a huge one calls for a lower `min_share`.
- Chance matches call for a higher `min_coverage`. They're likelier the more crowded the query is.
- Components whose weak peaks weren't detected call for a lower `min_coverage`.
- A strong stray line that an entry can reach within `max_shift` [can hide that entry](#when-a-stronger-line-hides-a-component).

## `fit` or `explain`?

Choose `fit` when entries share peaks, as faults share harmonics and related compounds share fragments, and your instrument has one shift. `explain` gives a shared peak to whichever entry comes first, so it can miss a component or get its amount wrong. Choose `explain` when components may each have their own shift, or when something that isn't in the library overlaps a component's peak, since a median resists that and a fit doesn't. It's also much faster where thousands of entries meet the thresholds.

```stet
var faults = Library.new()
faults.add("unbalance", PeakList.of([(25.0, 1.0)]))
faults.add("misalignment", PeakList.of([(25.0, 0.6), (50.0, 1.0), (75.0, 0.4)]))

query = PeakList.of([(25.0, 5.6), (50.0, 1.0), (75.0, 0.4)])
fit = faults.fit(query, Matching.new(:absolute(0.2)))
for found in fit.components { Console.print("{found.amount.to_fixed(2)} x {found.label}") }
```
```text
5.00 x unbalance
1.00 x misalignment
```

A fit has four steps:
1. **The shift** is the one that you give, or else that of a search's first hit that meets `min_score` and `min_coverage`. If there's none, it's 0, and there are no components.
2. **The candidates** are the entries that have a pair, and meet those two thresholds, at exactly that shift. Several may pair the same peak. Of those that predict the same strengths at the same peaks, paired or not, apart from one factor, only the closest at that shift counts. If they're equally close, it's the first added.
3. **The amounts,** each 0 or more, have the least sum of squared differences between predicted and measured strengths. A candidate's unpaired peak is measured as 0, and those at exactly the same position add up.
4. **The least share is dropped,** and the rest are refitted, until those above 0 meet `min_share` and `max_components`. In a tie, the last added goes. Where more is predicted than measured, the shares divide the measured strength in proportion.

| Field | What it holds |
|-|-|
| `components` | The same fields as from `explain`. The greatest share is first, and ties are in the library's order. |
| `unexplained` | Each query peak that's stronger than predicted, with the difference. |
| `missing` | Where more was predicted than measured, with the difference, in order of position. That's the query peak's position, or an unpaired peak's shifted one. |
| `misfit` | The square root of: the sum of squared differences, over the sum of the query's squared strengths. It's from 0 to 1, and unknown peaks count in it. |

Both lists leave out a paired peak's difference if it's at most a billionth of that peak, or 1e-13 of the query's strongest. A `missing` strength or position that doesn't fit in a float is infinite, and the call doesn't fail.

What's said above of thresholds and unknown peaks holds for a fit too. It has limits of its own:
- Noise lets in small false components, which calls for a higher `min_share`.
- A wrong first hit gives a wrong shift, at which the true components may not pair at all. A high `misfit` is a sign of that. [Give the shift](#giving-a-shift) if you know it, or else keep `max_shift` as narrow as you can.
- A component whose line is within tolerance of a stronger one [can be lost](#when-a-stronger-line-hides-a-component).
- If one mixture of entries predicts just what another does, no measurement can tell them apart. You get one of them, the same on every run.

## Giving a shift

If you know your shift, from a tachometer or a calibration line, pass it to `fit`. It takes the entries' positions to the query's, and may be negative. With the `faults` above:

```stet
// The line at 24.25 is a neighboring machine's. With no shift given, it's taken for unbalance.
beside = PeakList.of([(24.25, 5.0), (25.5, 1.2), (51.0, 2.0), (76.5, 0.8)])
matching = Matching.new(:relative(0.003), max_shift: :relative(0.05))
known = faults.fit(beside, matching, shift: :relative(0.02))
for found in known.components { Console.print("{found.amount.to_fixed(2)} x {found.label}") }
```
```text
2.00 x misalignment
```

The fit doesn't search for a shift or refine yours, and reports yours even if there are no components. A shift of 0 says that you know there's none, which is different from leaving it out.

**Set a `max_shift` that covers your shift,** and is of the same kind, absolute or relative. Otherwise the call fails with `bad_shift`. Only a shift of 0, of either kind, needs no `max_shift`. A wider one changes neither the answer nor the time of a fit at a given shift.

## When a stronger line hides a component

The peaks alone can't say which of two lines is an entry's, so the entry takes the one that agrees best, which is usually the stronger. That can lose a component in two ways, and neither makes the call fail. Both examples have a tolerance of 0.2.

**`fit` can lose a component whose line is within tolerance of a stronger one.** Each candidate is paired with the whole query, so it takes the stronger line, which another entry already explains. Say that A is (10, 1), (20, 1), and B is (10.15, 1). The query (10, 10), (10.15, 3), (20, 10) is exactly 10 x A and 3 x B, but its fit has only A.
- **How it shows:** an `unexplained` peak, here (10.15, 3), is right beside a stronger peak that a component pairs.
- **What to do:** narrow the tolerance to less than the gap between the lines, if your peaks' wobble allows. Here 0.1 finds both. Or use `explain`, which subtracts A before it pairs B. Giving the shift doesn't help.

**A strong stray line within `max_shift` can hide a complete match,** from both `explain` and `fit`. A search gives each entry the one shift that agrees best, and only then is `min_coverage` applied. Say that C is (10, 1), (20, 1), the query is (10, 1), (11, 2.1), (20, 1), and `max_shift` is 2. C agrees better with the one line at 11 than with its own two. At that shift only half of it is paired, so there are no components.
- **How it shows:** the entry's peaks are `unexplained`, along with a stronger one nearby, and a fit's `misfit` is high. In a `search`, the entry's hit has few pairs, at a shift that you didn't expect. Here it has one pair, at a shift of 1.
- **What to do:** narrow `max_shift` until it and the tolerance together can't reach the stray line. Here 0.5 finds C. Or [give `fit` the shift](#giving-a-shift), here 0.

## Speed

A search of 10,000 entries of 40 peaks took about 15 ms, or 100 ms with a `max_shift` of 25 tolerances. `explain` takes one search for each component, and one more. It took three times that on a query so crowded that nearly every entry met `min_coverage`. A long query is slower, even against short entries: with that `max_shift`, one of 1,100 peaks took 1.5 s, and one of 3,100 took 13 s.

A comparison's time and memory grow with the number of pairs that are within `max_shift` and the tolerance of each other, so long, crowded lists are slow. Each such pair takes about 130 bytes. These lists were unrelated, and a peak had about one partner at any shift:

| Peaks in each | `max_shift` | Pairs | Time |
|-|-|-|-|
| 1,000 | any shift | 1 million | 0.7 s |
| 2,000 | any shift | 4 million | 2.7 s |
| 5,000 | 100 tolerances | 0.5 million | 0.7 s |
| 20,000 | 100 tolerances | 2 million | 4 s |
| 100,000 | 10 tolerances | 1 million | 15 s |

Two lists of 8,000 peaks, with four partners each and a `max_shift` of 2.5 tolerances, took under 1 s, whether or not they matched.

A fit against 10,000 entries of 40 peaks, 200 of them candidates, took up to 0.5 s. Where candidates share peaks, its time can grow with the cube of their number, and its memory with the square: 1,000 took up to 4 s, and 2,000 up to 40 s. A crowded query or a low `min_coverage` can make most of a library candidates, so raise `min_coverage` or `min_score` if a fit is slow.

## What's proved

These hold for every call that returns, in floating-point arithmetic. src/rules.stet has their exact terms.
- **Pairs.** In a comparison, a hit or a mixture's component, no peak is paired twice, none of strength 0 is paired, and the pairs follow the order of both lists. Each pair is within tolerance at the reported shift, and that shift is within `max_shift`.
- **The best pairing.** With no `max_shift`, no other pairing agrees better than a comparison's or a hit's. With one, theirs is at least as good as any pairing with no shift, but that no other shift does better is only tested. Agreement here is the sum of the products of the paired peaks' weights, which are their strengths scaled to whole numbers. That scaling is only tested.
- **Scores.** A score is from 0 to 1, and is 0 exactly when there are no pairs. A comparison's is worked out from the agreement of just the pairs that it reports. That it's the cosine is only tested.
- **Searches.** A hit holds what `compare` returns for its entry. Hits are in order of score, then size of shift, then distance, and only then in the library's order. No entry comes twice. An entry that has pairs is left out only when there are `top` hits that rank above it. The order of two distances that are both too great for a float is only tested.
- **Components.** Each is a different entry, with a finite amount above 0. The score, coverage and share that it reports meet the thresholds, to within a millionth part, and there are no more than `max_components`.
- **Subtraction.** It never leaves a negative strength. The unexplained peaks are the query's own, with none added, moved, reordered or strengthened, and none of strength 0. A peak that no component pairs keeps all its strength. A paired peak loses at least what any one component predicts for it, or else all that it had.
- **Fits.** What's said above of pairs, components and subtraction holds for `fit` as for `explain`. Every component has the one reported shift, its pairs are within tolerance there, and no other pairing there agrees better. Components are in order of their reported shares, and ties are in the library's order. Each missing strength is above 0.
- **A given shift.** The fit and every component report exactly the shift that you give. If a fit has components, asking again with the shift that it reported succeeds, with exactly the same answer. With valid thresholds, `fit` fails with `bad_shift` for exactly the shifts that the table of calls says, and `explain` never does.
- **Input.** `PeakList.new`, `PeakList.of` and `Matching.new` refuse exactly the numbers that the table of calls says, and `explain` and `fit` fail with `bad_threshold` exactly when a minimum isn't from 0 to 1. A new list keeps all its peaks, and `add` puts its entry after the library's others. Every list is in order of position, and every relative `max_shift` is under 1.

**A mixture isn't proved to be the right one,** from either `explain` or `fit`. It's only tested that:
- the right components are found, or any at all, and that their numbers, `missing` and `misfit` are right
- a paired peak loses no more than it should, and a shared one loses the sum of its components' parts
- a call fails with `amount_out_of_range` only when an amount doesn't fit in a float

## What's only tested

- That the weights are in proportion to the strengths, and that the score is their cosine. Scores are compared with a model that tries every pairing of up to 6 peaks.
- That the shift is the best one, the least among equals, and the best fit of its pairs. Lists of up to 20 peaks are compared with a model that works out its own shifts to try. For up to 60 peaks, ruling out whole groups of shifts is compared with trying each. Positions in whole steps, of 5e-324 up to 8e306, test the shifts that hold only at the very edge of the tolerance.
- That a close match isn't paired again at every shift that ties with it, and that unrelated lists are paired at few of their shifts.
- That the closest pairs win a tie between pairings.
- That a fit counts only the closest of the candidates that predict the same. In drawn libraries of neighbors, neither `search`, `explain` nor `fit` takes a copy of one for another.
- That `explain` takes the best good match at each step, stops only when there's none or it has `max_components`, and works out the right scores, amounts, coverages, shares and remainders. A model follows each step, with drawn thresholds. Drawn units test that it fails just when a component's amount doesn't fit.
- That with the default thresholds, an unknown peak changes no component or amount. Drawn mixtures get one that's up to as strong as leaves each component its `min_share`. NOTES.md says what rounding can still change.
- That scaling a query leaves its scores unchanged, in `compare`, `search` and `explain`. Whole strengths are scaled by 1e-300 to 1e300. Faint peaks and near ties, down to one part in 1e15, are scaled by 1e-250 to 1e250. NOTES.md says what rounding can still change in a mixture.
- That no other amounts of a fit's components give a smaller misfit. The squared differences are checked to have no slope there, also among near ties, and where entries have peaks as faint as 5e-324. Computed bands get the same amounts with their tails as without. The solver is tested on entries that differ by as little as one part in 1e16.
- That a fit finds the right shift, has the right candidates there or at a given shift, drops the right ones, and works out the right scores, coverages, shares, lists and misfit. A model tries every subset of up to 6 candidates. Drawn mixtures of related spectra are recovered, with no component that's only rounding error.
- That scaling a query, or adding an unknown peak, changes none of a fit's components, and that its amounts scale or stay the same. In those tests, each peak has one partner, so that no pairings tie.

Indexes and integer overflow are checked at run time, wherever the compiler hasn't ruled them out. So is each weight's range.
