# Notes

## Open questions
- Should only the closest of two candidates count, if they differ just in where their unpaired peaks are? For now both do, since they predict at different positions. With a tolerance of 0.2, the entries (10.15, 2), (30.15, 1) and (10, 2), (30, 1) each get half of the query (10, 5).

## Rules that must always hold
1. In one comparison, no peak is paired twice, and pairs never cross.
2. Two peaks are paired only if they're within my tolerance, after a shift that's within my limit. In a fit, that's the one reported shift, for every component.
3. No other pairing or allowed shift agrees better than the one I get, and better entries rank first. In a fit, no other pairing at its one shift does.
4. Scaling all of my query's strengths leaves its scores unchanged, up to rounding.
5. Subtraction never leaves a negative strength, and never adds, moves or strengthens a peak. That goes for a fit's unexplained peaks too.
6. A number that makes no sense is refused where it comes in, and never turns into a score.
7. With the default thresholds, adding a peak that no entry can pair to my query changes neither the components nor their amounts, up to rounding, so long as each of them still has its `min_share`.
8. Every component meets the thresholds that I give.
9. No other amounts of a fit's components, with their pairs, give a smaller misfit, up to rounding, however faint some of their peaks are.
10. When I give a shift, neither the fit nor any component reports a different one.
11. If a fit has components, asking again with the shift that it reported gives exactly the same answer.
12. The library's order decides between two hits only when their scores, the sizes of their shifts and their distances are all equal.

## Other rules
- Weighted agreement is the cosine: the sum of the products of paired strengths, once each list is scaled to length 1. How close a pair is, within the tolerance, only breaks ties.
- A relative tolerance is a fraction of the query peak's position, so it's as wide for every entry and every shift.
- The caller chooses whether a common shift is added or multiplied, and its limit, and the package finds it. It's common to the peaks of one entry, so the components from `explain` may each have their own.
- A tolerance includes its edges, and gaps and shifts are worked out in floats, as `shift.move` does. So rounding decides a pair that's exactly at the edge. With a tolerance of 0, no relative shift takes 100 to exactly 110.
- Of the pairings that agree equally well, the one that needs the least shift wins, and at one shift, the one whose pairs are closest. That's judged before the shift is fitted, so an equally strong peak may be closer at the reported shift. Agreements and scores are compared after rounding, which can break an exact tie.
- The reported shift is the least-squares fit of the pairs, weighted by their agreement, or as near to that as the tolerance and the limit allow. With no pairs it's 0.
- Hits' scores, shifts and distances are compared as floats, with no margin, so rounding may settle a near tie. A distance is in the positions' own units, even if the tolerance is relative.
- Positions may be negative. Peaks at the same position stay separate, weakest first, and keep that order as a mixture is subtracted. Pairs can't cross that order.
- A peak of strength 0 is accepted, but is never paired or reported as unexplained. An empty list scores 0.
- A good match is one that meets three thresholds that the caller can change: on its score, on how much of the entry was found, and on how much of the query it explains.
- In `explain`, a component's amount is the median of its pairs' ratios, weighted by the square roots of the entry's strengths, so that a shared peak doesn't inflate it. In a tie, it's the lower ratio.
- In `explain`, a peak that one component has used up counts as missing for the later ones.
- A subtraction removes a peak if it would leave at most a billionth of it, or at most 1e-13 of the query's strongest peak. Rounding decides a trace that's exactly at that edge: with a `min_share` that low, one of a billionth that shares one of its two peaks scores 1 at some scales and 0.71 at others.
- "Up to rounding" allows two things in `explain`. A component is scored against what's left, so where that's a tiny part of the query, the rounding of the query's strengths counts for more. And rounding can settle a near tie either way, and then the later components differ.
- An unknown peak changes how the other strengths are rounded, so it can settle a tie the other way. If it's the strongest peak, the 1e-13 is of its strength, so it can remove a remainder that faint. Either can change the components.
- A value within a millionth part of its threshold meets it, so that rounding doesn't turn away one that's exactly there.
- An amount doesn't fit in a float if it's infinite, or so small (under about 2e-308) that it loses digits. That's a failure only for an entry that would have been a component.
- Long, crowded lists may take seconds to compare, as README.md says under Speed.

## Other rules of a fit
- A shift that I give is bound by `max_shift` and its kind, unless it's 0. So with the default `max_shift`, only 0 can be given.
- Two candidates predict at the same peaks if they pair the same peaks of the query, and their unpaired peaks are at exactly the same shifted positions. Labels don't matter.
- Their strengths are the same, apart from one factor, if each is to one part in 1e13, since most factors round them. A peak under 1e-280 of its entry's strongest isn't compared, since a factor can round it away.
- Shares within one part in 1e11 of each other tie, and are reported as equal, so that rounding doesn't decide which comes first or is dropped.
- An amount is only rounding error if the other candidates can make up for it to within about 1e-14 of the peaks that it's linked to, or 1e-13 where there are thousands. Candidates are linked by sharing a peak, directly or through others. So neither an unknown peak nor an unrelated component hides a trace.
- The cutoffs apply to the query peaks that a component pairs, and the billionth is of the measured strength. A peak that only a dropped candidate pairs is unexplained in full. The misfit counts every difference, so an exact mixture's may be about 1e-16.
- An unpaired peak is measured as 0 even where the query has a peak at exactly its position. That position can then be in both lists, or twice in `missing`, with the query's peak first.
- The shift is reported even if the hit that gave it isn't a component. Unless I gave it, a shift of 0 is of the same kind as `max_shift`.
- Scaling the query, or adding an unknown peak, can settle a tie between hits or pairings the other way, or round the shift so that a pair crosses the edge of the tolerance. Any of those can change the components.
- Scores are good to about 1e-9. So with a `min_share` low enough to allow an unknown peak about a billion times the rest, rounding picks the first hit, and with it the shift.
