# Notes

## Open questions about the spec
- **Is an equally high peak "higher ground"?** We say no. In `0 5 3 5 0` both peaks have a prominence of 5, as they do in SciPy. The other reading would give one of them 2. It matters for coarse data, where one summit can show up as twins, and `min_distance` is the cure.
- **Is "minimum distance" counted in items?** We say yes, since a sequence has no other axis. Unevenly sampled data has to be resampled before distances and widths can mean metres or seconds.
- **Does a program that says `must not panic` have to be able to import this?** Today Stet refuses it, though a search is proved never to panic. The other way is to rewrite the stages so that their 18 index and range checks are proved without the claims.

## Rules that must always hold
1. Every peak is found, and nothing else is. A flat top counts once.
2. A peak's prominence is what I'd get by walking outward from it the slow way.
3. Raising the prominence threshold only removes peaks, with or without spacing. The survivors keep their positions and measurements.
4. No two peaks that I get are closer than the distance I asked for, and a peak only loses its place to a kept one that outranks it.
5. Valleys are exactly the peaks of the negated scores, and bad input is refused in the same way by every search.
6. Finding all the prominences takes linear time, whatever the shape of the data. So does spacing, apart from its sort.
7. A bad score is reported, and never turns into a wrong peak or a measurement that isn't a number.
8. My scoring function is called once for each item, in order, until it fails.

## Other rules that a user would notice
- A `min_distance` of 1 or less, even a negative one, asks for no spacing. A negative `min_prominence` keeps every peak.
- Spacing is measured between positions, so two wide flat tops can be closer than `min_distance` at their rims.
- A peak that's left out still shapes the prominence and width of the others.
- 0.0 and -0.0 are the same score. So are two integers above 2^53 that round to the same F64.
- If several things are wrong, the scoring function's failure comes first, then a NaN threshold, then a bad score, and then the range.
