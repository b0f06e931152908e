# Notes

## Open questions about the spec
- **What is "weighted agreement"?** Taken as the cosine: the sum of the products of paired strengths, once each list is scaled to length 1. How close a pair is, within the tolerance, only breaks ties.
- **What is a relative tolerance relative to?** Taken as the query peak's position, so that it's as wide for every entry and every shift.
- **Is a "common shift" added or multiplied, and who finds it?** The caller chooses the kind and a limit, since calibration adds to positions and a machine's speed multiplies them. The package finds the shift. It's common to the peaks of one entry, so a mixture's components may each have their own.
- **What is a "good match" to subtract?** One that passes three limits that the caller can change: on its score, on how much of the entry was found, and on how much of the query it explains.

## Rules that must always hold
1. In one comparison, no peak is paired twice, and pairs never cross.
2. Two peaks are paired only if they're within my tolerance, after a shift that's within my limit.
3. No other pairing or allowed shift agrees better than the one I get, and better entries rank first.
4. Scaling all of my query's strengths leaves its scores unchanged, up to rounding.
5. Subtraction never leaves a negative strength, and never adds, moves or strengthens a peak.
6. A number that makes no sense is refused where it comes in, and never turns into a score.
