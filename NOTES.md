# Notes

## Open questions about the spec
None.

## Rules that must always hold
1. Every peak is found, and nothing else is. A flat top counts once.
2. A peak's prominence is what I'd get by walking outward from it the slow way. Of two equally high peaks, the earlier counts as the higher: a walk to the left from a top stops at a score that's at least as high, and a walk to the right only at one that's higher. A flat top is never its own higher ground.
3. Raising the prominence threshold only removes peaks, with or without spacing. The survivors keep their positions and measurements.
4. No two peaks that I get are closer than the distance I asked for, and a peak only loses its place to a kept one that outranks it.
5. Valleys are exactly the peaks of the negated scores, and bad input is refused in the same way by every search.
6. Finding all the prominences takes linear time, whatever the shape and range of the data, and with either `ends`. So does spacing, apart from its sort.
7. A bad score is reported, and never turns into a wrong peak or a measurement that isn't a number.
8. My scoring function is called once for each item, in order, until it fails.
9. Of two equally high peaks, the later is never more prominent than the drop to the lowest score between them.

## Other rules that a user would notice
- A `min_distance` of 1 or less, even a negative one, asks for no spacing. A negative `min_prominence` keeps every peak.
- Spacing is measured between positions, so two wide flat tops can be closer than `min_distance` at their rims.
- A peak that's left out still shapes the prominence and width of the others.
- Only exactly equal scores tie. 0.0 and -0.0 are the same score, and so are two integers above 2^53 that round to the same F64.
- If several things are wrong, the scoring function's failure comes first, then a NaN threshold, then a bad score, and then the range.
