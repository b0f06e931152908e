# Notes

## Rules that must always hold
1. In one comparison, no peak is paired twice, and pairs never cross.
2. Two peaks are paired only if they're within my tolerance, after a shift that's within my limit. In a fit, that's the one reported shift, for every component.
3. No other pairing or allowed shift agrees better than the one I get. In a fit, no other pairing at its one shift does.
4. Better entries rank first. The library's order decides between two hits only when their scores, the sizes of their shifts and their total gaps are all equal.
5. Scaling all of my query's strengths leaves its scores unchanged, up to rounding.
6. Subtraction never leaves a negative strength, and never adds, moves or strengthens a peak. That goes for a fit's unexplained peaks too.
7. A number that makes no sense is refused where it comes in, and never turns into a score.
8. With the default thresholds, adding a peak that no entry can pair to my query changes neither the components nor their amounts, up to rounding, so long as each of them still has its `min_share`.
9. Every component meets the thresholds that I give.
10. No other amounts of a fit's components, with their pairs, give a smaller misfit, up to rounding, however faint some of their peaks are.
11. When I give a shift, neither the fit nor any component reports a different one. If a fit has components, giving the shift that it reported gets exactly the same answer.

## Other rules

### Pairs and shifts
- Positions may be negative. A peak of strength 0 is accepted, but is never paired or reported as unexplained. An empty list scores 0.
- Of the pairings that agree equally well, the one that needs the least shift wins, and at one shift, the one with the least total gap. That's judged before the shift is fitted, so an equally strong peak may be closer at the reported shift.
- The reported shift is the least-squares fit of the pairs, weighted by their agreement, or as near to that as the tolerance and the limit allow. With no pairs it's 0.
- `top`, each step of `explain`, and a fit's choice of shift all follow a search's order.
- A gap is in the positions' own units, even if the tolerance is relative.

### Mixtures
- In `explain`, a component's amount is the median of its pairs' ratios, weighted by the square roots of the entry's strengths. In a tie, it's the lower ratio.
- In `explain`, a peak that one component has used up counts as missing for the later ones. Peaks at one position keep their order as they're subtracted from.
- An amount doesn't fit in a float if it's infinite, or so small (under about 2e-308) that it loses digits. That's a failure only for an entry that would have been a component.

### Fits
- A bad threshold is reported before a bad shift.
- A shift that I give isn't refined, and a wider `max_shift` changes neither that fit's answer nor its time. If I give none and no hit is good enough, the shift is 0, of the same kind as `max_shift`, and there are no components. A hit's shift is reported even if that hit isn't a component.
- A candidate has at least one pair, and several may pair the same peak.
- Of the candidates that predict the same strengths at the same peaks, apart from one factor, only the closest counts, or in a tie, the first added. "The same peaks" means the same partners in the query, and unpaired peaks at exactly the same shifted positions. So two that differ only in where their unpaired peaks are both count. Labels don't matter.
- Amounts are 0 or more, and only those above 0 are components. Of equal shares, the last added is dropped first. Where more is predicted than measured, the shares divide the measured strength in proportion.
- A candidate's unpaired peak is measured as 0, even where the query has a peak at exactly its position. Unpaired peaks at exactly the same position add up.
- `missing` is in order of position, which is the query peak's, or an unpaired peak's shifted one. A position can be in both `unexplained` and `missing`, or twice in `missing`, with the query's peak first. A missing strength or position that doesn't fit in a float is infinite, and the call doesn't fail.
- The misfit is the square root of: the sum of squared differences, over the sum of the query's squared strengths. Unknown peaks count in it.

### Rounding
- A score is good to about eight places for lists of 100 peaks, and seven for 10,000.
- A tolerance includes its edges, and gaps and shifts are worked out in floats, as `shift.move` does. So with a tolerance of 0, no relative shift takes 100 to exactly 110.
- Agreements, scores, shifts and total gaps are compared after rounding, with no margin. So rounding can break an exact tie, or settle a near one either way.
- A value within a millionth part of its threshold meets it.
- A paired peak's difference from what's predicted counts as 0 if it's at most a billionth of that peak, or at most 1e-13 of the query's strongest peak. In a fit, the billionth is of the measured strength, a peak that only a dropped candidate pairs is unexplained in full, and the misfit counts every difference, so an exact mixture's may be about 1e-16.
- Two candidates' strengths are the same, apart from one factor, if each is to one part in 1e13. A peak under 1e-280 of its entry's strongest isn't compared.
- A fit's shares tie if they're within one part in 1e11 of each other, and are then reported as equal.
- A fit's amount counts as 0 only if the other candidates can make up for it to within about 1e-14 of the peaks that it's linked to, or 1e-13 where there are thousands. Candidates are linked by sharing a peak, directly or through others. So neither an unknown peak nor an unrelated component hides a trace.
- "Up to rounding", in rules 5 and 8, allows scaling or an unknown peak to do these things, any of which can change the components:
  - It can settle a tie or a near tie between hits or pairings the other way, or round a fit's shift so that a pair crosses the edge of the tolerance.
  - It can decide a remainder that's at the edge of counting as 0. With a `min_share` that low, a trace of a billionth that shares one of its two peaks scores 1 at some scales and 0.71 at others. If the unknown peak is the strongest, the 1e-13 is of its strength.
  - It can move a score in `explain` by more than usual, where what's left is a tiny part of the query.
  - An unknown peak about a billion times the rest, which needs a low `min_share`, leaves rounding to pick a fit's first hit, and with it the shift, since scores are good to about 1e-9.
