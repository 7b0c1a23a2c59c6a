# Reviews

## 2027-01-06, after the minimum width was added (27e5534)
**No bug found.** I tried these from separate programs that import the package:
- All six searches and both rankings on 60,000 sequences, against a slow version in exact fractions. They had ties, flat tops, spikes, both kinds of `ends`, huge and tiny floats, and rising, falling and repeated coordinates. Every position and prominence agreed. Edges differed by more than rounding only where scores near 1e308 met tiny ones, which is question 5 below.
- 120,000 mixes of threshold, distance and width, with limits exactly on a peak's own value, negative and infinite. All agreed.
- 200 noisy spectra with known lines and three spikes each. All 688 lines that were clear of a spike came back with the right centre and width.
- The ticket's cases, README.md's two programs, each failure's message, and scoring and coordinate functions that fail.
- Ten million scores in ten shapes, changing the options. Time grew about linearly, to 6.7 s at worst with both spacing and a minimum width, and memory stayed under 1 GB.

### For the owner to decide
Each of these follows from the ticket, README.md or NOTES.md, but could hurt a user. Positions count from 0.

1. **Should README.md warn that a spike can survive `min_width`?** It only warns that a line can be lost. A spike is measured halfway down its prominence, which may be below its own foot. With a minimum of 2:
   - `0 2 4 6 5 9 2 0` returns the spike at 5, with width 3.39, in place of the line at 3.
   - `0 -20 0 0 9 0 0 -20 0` returns the spike at 4, with width 4.55, because of the two low glitches. In a complete sequence, one is enough.
   - On an axis, a long step does it too. `0 9 0 2 4 2 0` at `0 1 10 11 12 13 14` gives the spike a width of 5.
2. **Is it acceptable that `min_width` loses real lines silently?** A minimum of 2 finds nothing in `0 2 4 6 5 30 2 0`, as README.md warns. In my spectra, 20 of the 112 lines with a spike nearby were lost. README.md doesn't warn of two other ways:
   - One low reading splits a line. A minimum of 3 keeps `0 2 4 6 8 6 4 2 0`, but finds nothing in `0 2 4 6 0 6 4 2 0`.
   - A broad line that's cut off counts as narrow. `0 2 4 6 8 10 9` has width 0.75.
3. **May a new option stop an old program from compiling?** `Options { min_prominence, min_distance, ends } = Options {}` is now refused, though rule 12 says that old programs work unedited. This is the open question in NOTES.md.
4. **Should a limit allow for rounding?** The ticket says no. But of 100 identical lines, each 0.2 wide, on an axis from 500 in steps of 0.1, a `min_width` of 0.2 keeps 48. Even whole numbers are affected: a minimum of 2 keeps `0 1 4 3 0` in items, but not at `0 1 2 3 4`, where its width is 1.9999999999999996. Likewise, a `min_distance` of 0.2 drops one of two peaks at 0.1 and 0.3.
5. **Is it acceptable that a change of units can move an edge by whole items?** Where a shelf or a dip is halfway down a peak, rounding decides whether the edge stops there. `1 3 2 2 2 1` has width 1.5, but `0.1 0.3 0.2 0.2 0.2 0.1` has width 3.5, so a minimum of 2 keeps only the second.
6. **May raising `min_width` add a peak?** With a `min_distance` of 4, `0 9 0 2 4 2 0` gives position 1. With a minimum width of 1.5 as well, it gives position 4.

As README.md says, a program that says `must not panic` is still refused if it calls a search.

## 2027-01-06, a second look at the same code (387629e)
**No bug found.** I looked where the review above didn't, again from separate programs:
- Other kinds of caller: items that are borrowed, unique, bytes, characters or a Map's entries; a generic wrapper; closures that keep a running total, print, or fail with two different types; a search inside a scoring function or a constant; and results written as JSON.
- 8,000 sequences of up to about 2,500 scores, each changed in ways that should keep its peaks: adding 1e15, scaling to subnormal floats, negating the axis, recording each item twice, and asking for the valleys of the negated scores. Spacing also matched doing it by hand in the order of `ranked`.
- Those sequences in eight tasks, in development, optimized and release builds, and 2,000 of them from JavaScript, WebAssembly and Python. A hash of the measurements' bits was the same in all.
- Rule 12, with one program built against today's package and those from before coordinates (086dbe7) and before the minimum width (4173b75). Its answers on five million scores were the same. Over 15 runs of each, so was its memory, and its times differed only by noise.
- Sorting and ranking up to five million peaks, in six new shapes, also through the searches for valleys. Ten times the input took 9 to 15 times as long, and at worst 7.7 s and 1.1 GB. A huge or very negative `min_distance` was handled rightly on a short sequence.

### For the owner to decide
The six questions above still stand. These also follow from the stated rules, but could hurt a user.

7. **Should README.md warn that `centre` and `width` can cover two lines?** It says that `centre` places a noisy line better than its top does. But `0 10 6 9 0` at `0 1 2 3 4` returns both lines, and puts the stronger one's centre at 1.97, in the dip. Bell curves at 589.0 and 589.6, with heights 1000 and 800 and each 0.47 wide, give the first a location of 589.005, but a centre of 589.28 and a width of 1.03.
8. **Is it acceptable that the default `ends` can silently lose the strongest line?** One that's cut off just past its top is measured from the last reading. In `0 2 4 6 8 100 99` its prominence is 1, so a threshold of 2 finds nothing. In `0 5 0 100 99`, with a `min_distance` of 3, the 5 crowds out the 100. With `:complete`, both return the 100.
9. **Should README.md warn against filling a gap with a low number?** It says to "fill or cut out" gaps, but not how. With `:complete` and a threshold of 50, `100 110 100 100 100 105 100` has no summits. Put 0 for its middle reading, and it has two, with prominences 110 and 105.
10. **Should README.md say that rounding affects the threshold and ties too?** It warns of it for widths, edges and distances. A threshold of 0.2 finds nothing in `0.1 0.3 0.1`, and keeps 59 of 100 such peaks on baselines from 0 to 9.9. With a `min_distance` of 3, `1 3 0 2 0` gives position 1, but `0.1 0.3 0 0.2 0` gives position 3.
