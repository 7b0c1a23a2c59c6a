# Notes

## Rules that must always hold
These hold for every search, with or without coordinates.

1. Every peak is found, and nothing else is. A flat top counts once.
2. A peak's prominence is what I'd get by walking outward from it the slow way. A walk to the left from a top stops at a score that's at least as high, and a walk to the right only at one that's higher. A flat top is never its own higher ground. So of two equally high peaks, the earlier counts as the higher, and the later is never more prominent than the drop to the lowest score between them.
3. A peak that I get has the same position and measurements, whatever the prominence threshold and the minimum width. Raising the threshold only removes peaks, with or without spacing.
4. No peak that I get is narrower than the minimum that I asked for, and no two are closer than the distance that I asked for. A peak only loses its place to a kept one that outranks it. The width is the one that the search reports, and with coordinates a distance is the larger location minus the smaller. An equal width or distance is enough, with no allowance for rounding.
5. Valleys are exactly the peaks of the negated scores.
6. With no spacing and no minimum width, coordinates never change which peaks are found, or their prominences.
7. No measurement is NaN or infinite, and no width is negative. A peak's location and centre lie between its edges, and the edges lie within the coordinates' range, ends included.
8. Every search refuses bad input in the same way. A bad score or coordinate is reported, and never turns into a wrong peak.
9. My scoring function is called once for each item, in order, and any coordinate function once straight after it, until either fails.
10. Finding all the prominences takes linear time, whatever the shape and range of the data, and with either `ends`. So does spacing, apart from its sort. Coordinates add only linear work.
11. `Peak` gains no field, and `Problem` no case, since my program may build the one and match the other.

## Other rules that a user would notice
- Without coordinates, a `min_distance` of 1 or less, even a negative one, asks for no spacing.
- A negative `min_prominence` keeps every peak.
- Two wide flat tops can be closer than `min_distance` at their rims.
- Two integers above 2^53 that round to the same F64 are the same score.
- 0.0 and -0.0 are the same coordinate, so they neither set a direction nor turn back.
- An edge is found in items, as an F64, and then turned into a coordinate. So its rounding is a share of the step that it lies in: about 1e-16 of it for each item in the sequence.
