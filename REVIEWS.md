# Reviews

## 2027-01-08, at 974063f

One bug, of speed. I found no answer that SPEC.md, README.md or NOTES.md rules out, beyond the exceptions that they name.

### What I tried
All of it was through callers that aren't committed.
- README.md's three examples, from a separate project. Given shifts at and just past `max_shift`, of the other kind, and of -0. Empty lists, and strengths of 0 and 1.7e308.
- 10,000 drawn libraries, with repeated and negative positions, both kinds of tolerance and shift, and drawn thresholds. Scores matched a model of my own. Fits, with and without a given shift, had the best amounts, and their shares, lists and misfit added up.
- 60,000 small queries with many ties, scaled, and 20,000 with an unknown peak added (see 5 below).
- 3,000 exact mixtures of nearly identical entries. Each was recovered, unless the library had more entries than positions and another mixture was exact too.
- Times for combs, harmonics, 2,000 peaks at one position, lists of 100,000 peaks, and 10,000 identical or related entries.

### Bug: comparing two unrelated lists of a few thousand peaks takes minutes
```stet
var rng = random.new(1)
query = PeakList.of(List.filled_by(2000, _ => (rng.float() * 2000.0, rng.normal().exp())))
entry = PeakList.of(List.filled_by(2000, _ => (rng.float() * 2000.0, rng.normal().exp())))
found = compare(query, entry, Matching.new(:absolute(0.5), max_shift: :absolute(2000.0)))
```
**The right answer** is a score of 0.3276, in seconds. NOTES.md says that long, crowded lists "may take seconds". README.md gives 0.3 s for two lists of 1,000 with any shift allowed, and warns of faster growth only where each peak has several partners. Here a peak has one, on average. A separate exact search over every shift, in C, got the same score to nine places in 2.8 s.

**The program** gave that score after 125 s. It takes 3 s with a tolerance of 0.2, and 1.6 s if the query is a wobbled copy of the entry. So the entries that don't match are the slow ones, and in a search that's most of them. Other lists, drawn as densely and with the same tolerance:

| Peaks in each | Strengths | `max_shift` | Time |
|-|-|-|-|
| 1,000 | `rng.float()` | 1,000 | 19 s |
| 3,000 | as above | 3,000 | stopped after 7 minutes |
| 5,000 | `rng.float()` | 50 | 126 s |

### For the owner to decide
Each of these follows the written rules, or is a gap that they name, but could hurt a user. The tolerance is an absolute 0.2, and `max_shift` and the thresholds are the defaults, unless an item says otherwise.

1. **`fit` loses a component whose line is beside a stronger one.** A is (10, 1), (20, 1), and B is (10.15, 1). The query (10, 10), (10.15, 3), (20, 10) is exactly 10 x A and 3 x B, as `explain` says. `fit` gives only A, even at a given shift of 0, and leaves (10.15, 3) unexplained. README.md doesn't list this limit.
2. **A right first hit can lose a component too, by its wobble.** A is (10, 1), B is (20, 1), (30, 1), and the query is (10.15, 5), (19.9, 1), (29.9, 1). Every peak is within tolerance with no shift, and at a given 0 `fit` finds both. With a `max_shift` of 1 and none given, it takes a shift of 0.15 and loses B. README.md warns only of a wrong first hit.
3. **The library's order can choose a fit's shift.** The entries are (25, 1), then (26, 1), and then the bearing, (89.6, 1), (179.2, 0.7), (268.8, 0.4). The query is exactly 5 x the second and 1 x the bearing. With a relative tolerance of 0.003 and `max_shift` of 0.05, `fit` gives only 5 x the first, at a shift of 0.04, and a misfit of just 0.25. Should a tie between hits go to the lesser shift?
4. **One stray line can hide a complete match from `explain`, which can't be given a shift.** The entry is (10, 1), (20, 1), the query is (10, 1), (11, 2.1), (20, 1), and `max_shift` is 2. There are no components.
5. **A small unknown peak can change the components, where whole strengths tie.** A is (12, 1), (15, 2), B is (13, 1), (14, 1), and `max_shift` is 2. The fit of (10, 4), (11, 4), (14, 1), (15, 3) is 1.2 x A. With (100, 1) added, it's 2 x B. Of 20,000 cases drawn like this one, the components or amounts changed in 890 for `explain`, 364 for `fit`, and none at a given shift. Is that still "up to rounding", in rule 7?
6. **A finite shift can be refused.** With the default `max_shift`, `fit(…, shift: :relative(0.02))` fails with `bad_shift`, though the ticket refuses only one that isn't finite. This is the open question in NOTES.md. A tachometer's `1575.0 / 1500.0 - 1.0` also fails against a `max_shift` of 0.05, by rounding.
7. **`fit` can take minutes on a library whose entries share their strongest peaks.** Each entry has peaks at 25 and 50, of 20 to 60, and 38 of its own under 1. The query is a mixture of two. 4,000 entries took 32 s, and I stopped 10,000 after 200 s. README.md warns of this.
8. **Smaller gaps, which README.md or NOTES.md names.**
   - 589.2 doesn't pair with 589.0.
   - (10, 1), (10, 2) scores 0.8 against (10, 2), (10.1, 1), and `explain` gives an amount of 0.5 for 1.
   - With a `min_share` of 0, a trace of a billionth was found at one of seven scales of the same query. And an unknown peak of 1e10 made both `explain` and `fit` prefer a wrong entry to an exact one.

## 2027-01-08, at e1a8d87

One bug, a wrong answer from `fit`. It needs entries with extremely faint peaks, which a computed library can have and a measured one won't. The code hasn't changed since the review above, so its bug and its points still stand.

### What I tried
I looked where that review didn't, through callers that aren't committed.
- Noisy fits of up to 800 linked entries: chains of overlapping isotope patterns, sparse libraries, up to 200 repeated measurements of one thing, and computed bands, binomial patterns and temperature series. I checked that the squared differences had no slope at the reported amounts. Where they had one, I solved again with 120 digits. Only the bug below showed.
- 60,000 small libraries through `search`, `explain` and `fit`, with positions, strengths, tolerances and limits from both ends of a float's range. None gave a panic, a NaN, a slow call or shares that add up to over 1. I didn't check those answers against a model.
- Times for queries of up to 20,000 peaks against 10,000 short entries, and for 10,000 candidates that share no peak (11 s).
- By hand: entries within tolerance of each other, merged doublets, undetected lines and stray ones.

### Bug: an entry's vanishingly faint peaks make `fit` give wrong amounts
The tolerance is an absolute 0.2, and the rest are the defaults.
- A is (10, 5e-324), (20, 5e-324), (30, 1).
- B is (10, 1), (20, 1), (30, 1), (40, 1).
- The query is (10, 1), (20, 1), (30, 10), (40, 7).

**The right answer** is 7 x A and 3 x B, with a misfit of 0.3987. B's amount is the mean of 1, 1 and 7, and A has the rest of the peak at 30. That's what `fit` gives if A's faint peaks are 1e-300, or 0.

**The program** gives 7.8 x A and 2.2 x B, with a misfit of 0.4143, and no warning. That breaks rule 9 in NOTES.md, and README.md's "least sum of squared differences".

Nobody types such a strength, but a formula gives it. Here are 40 bell-shaped bands on one grid, with their tails left in, and a query that holds one of each and a little noise:
```stet
var rng = random.new(211), library = Library.new()
var totals = List.filled_by(400, _ => rng.float() * 0.05)
for band in 0..40 {
  (center, width) = (rng.float() * 400.0, 3.5 + rng.float() * 3.5)
  peaks = List.filled_by(400, at => (F64(at), (-0.5 * ((F64(at) - center) / width).powi(2)).exp()))
  for at, peak in peaks { totals[at] += peak.1 }
  library.add("{band}", PeakList.of(peaks))
}

query = PeakList.of(List.filled_by(400, at => (F64(at), totals[at])))
fit = library.fit(query, Matching.new(:absolute(0.2)))
```
Band 32's amount is 0.9798. With the entries' peaks under 1e-30 left out, it's 0.9413, and the misfit is lower. Of the seeds under 300, an amount is off by more than a billionth in 169, and by more than 1% in 4. Among similar draws, the worst was 18%. One that had no strength under 1e-250 was 4.7% off, so it isn't only the very smallest floats. I saw none in 300 draws with no strength under 1e-150.

### For the owner to decide
Each of these follows the written rules, but could hurt a user. The settings are as above, unless an item says otherwise.

1. **Closeness doesn't break a tie between entries, so the library's order can name the wrong one.** The entries are (10.15, 1), (20.15, 2), and then (10, 1), (20, 2). The query is an exact copy of the second. `search` ranks the first above it, and `explain` and `fit` report only the first, with nothing unexplained. Should the closer entry win?
2. **`explain` can swap two amounts.** The entries are (10.15, 1), and then (10, 1). The query (10, 5), (10.15, 3) is exactly 3 of the first and 5 of the second. It reports 5 of the first and 3 of the second, with nothing unexplained.
3. **Two measurements of one thing can use up `max_components` in a fit.** X is there twice, as (10, 1), (20, 1.1) and as (10, 1.1), (20, 1), and Y is (30, 1). For (10, 10), (20, 10), (30, 8) with `max_components` 2, `fit` keeps both of X and drops Y, with a misfit of 0.49. X and Y would give 0.04, and `explain` finds them. README.md says that labels may repeat, and doesn't list this limit.
4. **Faint noise can turn an unknown line into a component of a fit.** The entry is (10, 1), (20, 1), (30, 1), and the query (10, 5) has no components. With (20, 0.001) and (30, 0.001) added, the entry is fully covered, and has an amount of 1.67 and a share of a third. README.md warns only of "small" false components from noise, and a higher `min_coverage` doesn't help.
5. **An unresolved doublet isn't found.** The entry is (589, 1), (589.1, 1), and the query is their merged peak, (589.05, 2). Only one of the two can pair, so neither `explain` nor `fit` finds a component. README.md advises adding up only peaks at the very same position.
6. **A long query is far slower than README.md's figures suggest, even against short entries.** The library has 10,000 entries of 40 peaks from 0 to 1,000, and `max_shift` is 5. README.md gives 100 ms for a search. With a query of about 1,100 peaks it took 1.4 s. With 3,100 it took 8 s, and `explain` took 56 s for four components.
