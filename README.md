# peaks
This Stet package finds the peaks and valleys of any sequence that you can score, such as the lines in a spectrum or the summits of a route. Each comes with its position, its width and its *prominence*, which is how far it rises above the highest saddle that leads to higher ground.

Add it to your project with `stet add PATH/TO/THIS/FOLDER lab/peaks`, where `lab` is any scope that you like. Then save this program as src/main.stet, and run it with `stet run src/main.stet`. It lists the strong lines of a spectrum, with the most prominent first.

```stet
import lab/peaks { Options }

data Reading { nm: Int, intensity: F64 }

fn main() {
  intensities = [0.0, 4.0, 4.0, 4.0, 0.0, 1.0, 0.0, 8.0, 6.0, 2.0, 0.0]
  spectrum = List.filled_by(intensities.size, k => Reading { nm: 580 + k, intensity: intensities[k] })

  options = Options { min_prominence: 2.0, min_distance: 3 }
  lines = peaks.find(spectrum, reading => reading.intensity, options)
  for line in peaks.ranked(lines) {
    Console.print("{spectrum[line.position].nm} nm: prominence {line.prominence}, width {line.width}")
  }
}
```
```text
587 nm: prominence 8, width 2
582 nm: prominence 4, width 3
```
That search measures widths and distances in items. If yours are unevenly spaced, see [Uneven data](#uneven-data). Read [Limits](#limits) before you rely on the answers. The last two sections say [what's proved](#whats-proved) and [what's only tested](#whats-only-tested).

## Calls, options and results
| Call | What it returns |
|-|-|
| `find(items, score, options)` | The peaks, from left to right. `score` gives an F64, and is called once for each item. |
| `find_valleys(items, score, options)` | The peaks of the negated scores. A valley's prominence is its depth. |
| `find_in_scores(scores, options)` | The same as `find`, for a list of F64 that's already scored. |
| `ranked(found)` | The peaks from the most prominent down. A tie goes to the earlier one. |

| Option | Default | Meaning |
|-|-|-|
| `min_prominence` | 0 | Less prominent peaks are left out. |
| `min_distance` | 0 | Any two positions differ by at least this many items. Peaks claim their places in the order of `ranked`, and one that loses its place crowds out no other. |
| `min_width` | 0 | Narrower peaks are left out. See [Spikes](#spikes). |
| `ends` | `:cut_off` | This says what lies beyond [the ends](#the-ends-and-the-highest-peak). |

`Options` and `AxisOptions` may gain more fields, so a pattern on either needs `..` to go on compiling, as in `Options { ends, .. } = options`.

| A Peak's field | Meaning |
|-|-|
| `position` | The index of its item. A flat top is one peak, at its middle, rounded down. |
| `first`, `last` | The first and last indexes of its top. |
| `prominence` | Always above 0. Of two equally high peaks, the earlier counts as the higher. |
| `left_edge`, `right_edge` | The nearest places where it has fallen by half its prominence, with the scores joined by straight lines. If the sequence ends first, that end is the edge. |
| `width` | The distance between the edges, in items. |

## Uneven data
A search *on an axis* gives each item a coordinate, such as metres or a wavelength, and measures and spaces peaks in those units.

```stet
import lab/peaks { AxisOptions }

data Waypoint { km: F64, altitude: F64 }

fn main() {
  route = [
    Waypoint { km: 0.0, altitude: 100.0 },
    Waypoint { km: 1.0, altitude: 500.0 },
    Waypoint { km: 1.5, altitude: 100.0 },
    Waypoint { km: 2.0, altitude: 300.0 },  // This is too near the better summit at km 1.
    Waypoint { km: 4.0, altitude: 100.0 },
    Waypoint { km: 9.0, altitude: 700.0 },
    Waypoint { km: 10.0, altitude: 100.0 },
  ]

  options = AxisOptions { min_distance: 2.0 }
  summits = peaks.find_on_axis(route, point => point.altitude, point => point.km, options)
  for summit in peaks.ranked_on_axis(summits) {
    Console.print("km {summit.location}: {summit.width} km wide, centred on km {summit.centre}")
  }
}
```
```text
km 9: 3 km wide, centred on km 8
km 1: 0.75 km wide, centred on km 0.875
```
demo/main.stet does the same for a longer bicycle route.

Coordinates are finite, and either never fall or never rise. The first two that differ set the direction. They may repeat, and may even all be equal. "Earlier", "left" and the order of results still go by the items' order.

| Call | What it returns |
|-|-|
| `find_on_axis(items, score, coordinate, options)` | The peaks, from left to right. For each item in turn, `score` is called once, and then `coordinate` once. |
| `find_valleys_on_axis(items, score, coordinate, options)` | The peaks of the negated scores. |
| `find_in_scores_on_axis(scores, coordinates, options)` | The same as `find_on_axis`, for two lists of F64. |
| `ranked_on_axis(found)` | The peaks in the order of `ranked`. |

`AxisOptions` is like `Options`, but its `min_width` and `min_distance` are both F64s in the coordinates' units. Two peaks crowd each other if the larger location minus the smaller is less than `min_distance`. The default is 0. Zero or less asks for no spacing, even of peaks at one location, and infinity keeps only the best.

| An AxisPeak's field | Meaning |
|-|-|
| `position`, `first`, `last`, `prominence` | The same as a Peak's. |
| `location` | Midway between the coordinates of its top's first and last items. |
| `left_edge`, `right_edge` | A Peak's edges, as coordinates. An edge a third of the way from one item to the next lies a third of the way between their coordinates. On a falling axis, the left edge is the larger. |
| `width` | The distance between the edges. It may be 0, and is never negative. |
| `centre` | Midway between the edges. |

## Spikes
A cosmic ray or a sensor glitch makes a spike that's one reading wide, and often too prominent for any threshold to remove. `min_width` leaves out each peak or valley whose `width` is less than it. In `0 9 0 2 4 2 0` the widths are 1 and 2, so `Options { min_width: 1.5 }` keeps only the second peak.
- It's an F64, in items. On an axis it's in the coordinates' units, so they affect which peaks are wide enough.
- An equal width is enough. Zero or less leaves nothing out, even a peak of width 0. Infinity leaves everything out.
- Narrow peaks are left out before spacing, so they crowd out no others. With a `min_distance`, raising `min_width` can therefore bring back a peak that a spike had crowded out.
- The scores are never smoothed, and a peak that's left out still shapes the prominence and width of the others.

## Equally high peaks
Rounded data often reaches the same highest value several times on one summit. The earliest of those tops counts as the highest and gets the summit's prominence. Each later one is measured from a dip, so `min_prominence` removes the repeats. In `0 5 3 5 0`, the prominences are 5 and 2. **This differs from SciPy,** which gives both 5.
- A walk to the left from a top meets higher ground at the first score that's at least as high. A walk to the right meets it only at one that's higher. A flat top is never its own higher ground.
- The rule is the same for either `ends`. In a complete sequence, only the earliest of the highest peaks has no saddle.
- Of two equally low valleys, the earlier counts as the lower.
- Only exactly equal scores tie, and 0.0 equals -0.0.
- Reversing a sequence may give the full prominence to the other twin.

## The ends and the highest peak
| `ends` | Use it for | Can an end be a peak? | A side with no higher ground | The highest peak is measured from |
|-|-|-|-|-|
| `:cut_off` | A window on something longer, such as a spectrum | No | Its lowest score counts as a saddle, since the ground may rise out of sight | The higher of its two sides' lowest scores |
| `:complete` | A whole, such as a route | Yes | It has no saddle | The lowest score of all |

In `0 10 2 5 4`, the prominences are 8 and 1 if it was cut off, and 10 and 3 if it's complete. An empty or level sequence has no peaks.

## Limits
- **A spike can survive `min_width`.** It's measured halfway down its prominence, which may be below its own foot, so the 9 in `0 2 4 6 5 9 2 0` is about 3.4 wide. A long step on an axis widens it too.
- **`min_width` can lose a real line** that has a spike on it, is split by one low reading, or is cut off. A minimum of 3 keeps the line in `0 2 4 6 8 6 4 2 0`, but finds nothing in `0 2 4 6 0 6 4 2 0`.
- **Where two lines overlap, the stronger one's `width` can cover both,** and its `centre` can lie in the dip. `location` serves better there. In `0 10 6 9 0` at `0 1 2 3 4`, the 10 has location 1, but a centre of about 1.97.
- **With `:cut_off`, a strong line that ends just past its top has little prominence,** so a threshold or spacing can remove it. The 100 in `0 5 0 100 99` has a prominence of 1. `:complete` keeps it.
- **Filling a gap with a low number makes false summits** on either side. Interpolate across the gap, or leave those items out and search on an axis.
- **Rounding can decide any limit that a peak is exactly on,** whether it's the threshold, the width or the distance. A threshold of 0.2 finds nothing in `0.1 0.3 0.1`. Rounding can also break a tie in prominence. Where a score is halfway down a peak, it can move an edge by whole items: `1 3 2 2 2 1` has width 1.5, but `0.1 0.3 0.2 0.2 0.2 0.1` has width 3.5.

## Bad input
Nothing is skipped silently. A search fails with a `Problem`, or with your scoring function's own failure.
- `:not_finite(position)` names the first score that's NaN or infinite.
- `:range_too_wide` means that the highest score minus the lowest overflows an F64.
- `:threshold_is_nan` means that `min_prominence` or `min_width` is NaN.

A search on an axis can also fail with an `AxisProblem`. A failure of either of your functions ends it at once. Otherwise it reports the first of these that applies, even if there are no peaks.

| Failure | Type | Meaning |
|-|-|-|
| `:threshold_is_nan` | `Problem` | As above. |
| `:distance_is_nan` | `AxisProblem` | `min_distance` is NaN. |
| `:lengths_differ` | `AxisProblem` | The two lists differ in length. |
| `:not_finite(position)`, then `:range_too_wide` | `Problem` | The scores are bad, as above. |
| `:coordinate_not_finite(position)` or `:coordinate_turns_back(position)` | `AxisProblem` | The earliest bad coordinate. An infinite one counts as not finite. |
| `:coordinates_too_far_apart` | `AxisProblem` | The difference between the first and last coordinates overflows an F64. |

## Speed
Peaks and prominences take linear time. Spacing adds a sort of the peaks that meet the threshold, and each peak that's returned adds two binary searches for its width. A search makes a reversed copy of the scores while it works. In bench/main.stet, ten million scores took 0.2 s for smooth waves, about 1 s for noise and 2.3 s for the worst shape, with under 700 MB of memory.

Coordinates add only linear work. On the same scores, `find_in_scores_on_axis` took up to 0.3 s longer, with under 1 GB.

A `min_width` above 0 first measures the width of every peak, even those under the threshold. On the same scores, the slowest search then took 5.4 s, within the same bounds on memory.

## What's proved
These hold for all scores, coordinates and options, if memory doesn't run out. The proofs take Stet's own library, such as its sort, as correct.

Measurements are proved to match *the slow way*, which walks outward from a peak an item at a time, as rules.stet defines. It uses floating point, so they aren't proved to be close to what exact arithmetic gives.

For both `find_in_scores` and `find_in_scores_on_axis`:
- Everything that's returned is a real peak, returned once and in order.
- Each peak's prominence, edges and width are what the slow way gives. On an axis, so are its location and centre.
- No measurement is NaN or infinite, even for the largest and smallest floats. A prominence is above 0, and a width is never negative.
- Returned peaks meet `min_prominence` and `min_width`, and are at least `min_distance` apart.
- A peak is missing only if it's under `min_prominence`, narrower than `min_width`, or too near a returned peak that outranks it.
- Raising `min_prominence` only removes the peaks that fall under it, with or without spacing. The rest stay exactly the same.
- Changing `min_width` never changes a peak's position or measurements.
- The search fails exactly on the bad input above, and reports the first fault in the order of that table. It never panics, and always ends.

For `find_in_scores`, also:
- Of two equally high peaks, the later is never more prominent than the drop to the lowest score between them.
- Each edge lies between the top and that end of the sequence. A width is at least `last - first`, and at most the distance from end to end.

For `find_in_scores_on_axis`, also:
- With no spacing and no minimum width, it finds the same peaks as `find_in_scores`, with the same prominences.
- A peak's location and centre lie between its edges, and the edges lie within the coordinates' range. A place between two coordinates is clamped to them, so that rounding can't break this.

`ranked` and `ranked_on_axis` return the peaks that you gave them, in the order described. They never panic, and always end. If you make up a peak whose prominence is NaN, it goes last.

The other four searches take any type of item. These rules are proved for the sample types and functions in proved.stet, and not for yours:
- `find` gives what `find_in_scores` does for the items' scores, and `find_valleys` what it does for the negated scores: the same peaks, or the same `Problem`.
- Both call `score` once for each item, in order. If it fails, they stop there and pass that failure on, whatever else is wrong.
- `find_on_axis` gives what `find_in_scores_on_axis` does for the items' scores and coordinates, and `find_valleys_on_axis` what it does for the negated scores: the same peaks, or the same failure.
- Those two call `score` and `coordinate` once each for each item, in order. They stop at the first failure, with an item's score before its coordinate, and pass it on, whatever else is wrong.
- None of the four panics, and all always end.

Linear time is only partly proved. The proofs count one kind of step in each of two loops that could make a search quadratic, and no other work:
- Finding prominences takes one sweep in each direction, and each sweep's inner loop runs no more times in all than there are items.
- Apart from its sort, spacing compares positions or locations at most four times as often as there are peaks.

## What's only tested
- Searches and ranking, with or without coordinates, don't take quadratic time. They're run on 300,000 scores or more, in shapes that make simpler methods for flat tops, prominence, sorting, spacing and edges run out of steps or time. Those include both kinds of `ends`, and scores near -2,000,000,000. But tests can't try every range of scores, so slow work outside the two counted loops could still go unnoticed. The times and memory under Speed were measured by hand, and no test checks them.
- A Peak's `width` is `right_edge - left_edge`, apart from rounding.
- Turning a peak's top and edges into coordinates, and finding its centre, adds no error but rounding.
- The default options are as listed, and each `Problem` and `AxisProblem` has the right wording.
- The two programs on this page print what's shown.
- A program that says `must terminate` and `must only panic explicitly` can import the package. Stet refuses one that says `must not panic`, since the proof that a search never panics doesn't carry over to an importer.

The tests also compare the package with a separate slow version, on every short sequence of four levels or of eight extreme floats, and on generated ones. With coordinates, they compare it on short sequences with uneven steps and on long random ones, in both directions, and try extreme and generated coordinates. With a minimum width, the slow version goes by the widths that the package reports, once it has checked those against its own.
