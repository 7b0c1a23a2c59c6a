# Notes

## Open questions about the spec
- Does rule 12 cover a program that takes `Options` apart with a pattern that names every field and has no `..`? I took it not to, since a new option is a new field, and only Peak and Problem were pinned for importers. Such a pattern, on `Options` or `AxisOptions`, now has to add `min_width` or `..` before it compiles. If that's too much, `min_width` could be a last parameter of each search instead.

## Rules that must always hold
These hold for every search, with or without coordinates.

1. Every peak is found, and nothing else is. A flat top counts once.
2. A peak's prominence is what I'd get by walking outward from it the slow way. Of two equally high peaks, the earlier counts as the higher: a walk to the left from a top stops at a score that's at least as high, and a walk to the right only at one that's higher. A flat top is never its own higher ground.
3. Raising the prominence threshold only removes peaks, with or without spacing. The survivors keep their positions and measurements.
4. No two peaks that I get are closer than the distance I asked for, and a peak only loses its place to a kept one that outranks it. With coordinates, the distance between two peaks is the larger location minus the smaller, with no allowance for rounding.
5. Valleys are exactly the peaks of the negated scores, and bad input is refused in the same way by every search.
6. Finding all the prominences takes linear time, whatever the shape and range of the data, and with either `ends`. So does spacing, apart from its sort. Coordinates add only linear work.
7. A bad score or coordinate is reported, and never turns into a wrong peak or a measurement that isn't a number.
8. My scoring function is called once for each item, in order, and any coordinate function once straight after it, until either fails.
9. Of two equally high peaks, the later is never more prominent than the drop to the lowest score between them.
10. With no spacing and no minimum width, coordinates never change which peaks are found, or their prominences.
11. No measurement is NaN or infinite, and no width is negative. A peak's location and centre lie between its edges, and the edges lie within the coordinates' range, ends included.
12. A program that uses the searches without coordinates goes on working unedited, with the same answers and speed.
13. No peak that I get is narrower than the minimum that I asked for. That goes by the width that the search reports, with no allowance for rounding, and an equal width is enough.
14. A peak that I get has the same position and measurements, whatever the minimum width.

## Other rules that a user would notice
- Without coordinates, a `min_distance` of 1 or less, even a negative one, asks for no spacing. With them, 0 or less does. A negative `min_prominence` keeps every peak.
- Spacing is measured between positions, or with coordinates between locations, so two wide flat tops can be closer than `min_distance` at their rims.
- Narrow peaks are left out before spacing, as rule 4 needs, so they crowd out no others. With spacing, raising `min_width` can therefore bring back a peak that a narrow one had crowded out.
- A peak that's left out still shapes the prominence and width of the others.
- Only exactly equal scores tie. 0.0 and -0.0 are the same score, and so are two integers above 2^53 that round to the same F64.
- If several things are wrong, the failure of a function of mine comes first. Then come a NaN threshold or minimum width, which share one failure, a NaN distance, lists of different lengths, a bad score, the scores' range, the earliest bad coordinate, and the coordinates' range.
- 0.0 and -0.0 are the same coordinate, so they neither set a direction nor turn back.
- An edge is found in items, as an F64, and then turned into a coordinate. So its rounding is a share of the step that it lies in: about 1e-16 of it for each item in the sequence.
