// The private stages of a search, in the order that it runs them.
part of peaks

fn check_scores(scores: [F64]) fails Problem {
  claim never fails :threshold_is_nan
  claim if succeeds { are_finite(scores) and differences_fit(scores) }
  claim if fails :not_finite(at) {
    at < scores.size and are_finite(scores[..at]) and not scores[at].is_finite()
  }

  claim if fails :range_too_wide { are_finite(scores) and not differences_fit(scores) }

  var lowest = scores.first() else return
  var highest = lowest
  for at, score in scores {
    invariant every k in 0..at { scores[k].is_finite() and lowest <= scores[k] <= highest }
    invariant any k in 0..max(at, 1) { identical(scores[k], lowest) }
    invariant any k in 0..max(at, 1) { identical(scores[k], highest) }

    // Skipping a bad score would make up a slope across the gap, and could hide a peak or a saddle.
    if not score.is_finite() { fail :not_finite(at) }
    if score < lowest { lowest = score }
    if score > highest { highest = score }
  }

  // An infinite prominence couldn't be ranked, or halved to find a width.
  if not (highest - lowest).is_finite() { fail :range_too_wide }
  prove every a in scores {
    every b in scores {
      if b <= a { (a - b).is_finite() }
    }
  } by {
    difference_fits(a, b, lowest, highest)
  }
}

fn candidates_in_items(scores: [F64], ends: Ends) -> List<Candidate> {
  proved require are_finite(scores) and differences_fit(scores)
  claim are_the_tops(result, scores, ends) and selection.are_lined_up(result)
  claim every each in result { identical(each.location, F64(each.top.middle())) }

  all = candidates(scores, ends, top => F64(top.middle()))
  prove every j in 0..all.size {
    every i in 0..j { all[i].location <= all[j].location }
  } by {
    wholes_keep_order(all[i].top.middle(), all[j].top.middle())
  }

  all
}

fn candidates_on_axis(scores: [F64], coordinates: [F64], ends: Ends) -> List<Candidate> {
  proved require are_finite(scores) and differences_fit(scores)
  proved require coordinates.size == scores.size and are_in_order(coordinates)
  claim are_the_tops(result, scores, ends) and selection.are_lined_up(result)
  claim every each in result {
    identical(each.location, blend(coordinates[each.top.first], coordinates[each.top.last], 0.5))
  }

  all = candidates(scores, ends, top => location_of(top, coordinates))

  // The tops don't overlap, so their locations run the same way as the coordinates.
  prove if rules.never_fall(coordinates) {
    selection.run_upward(all)
  } else {
    selection.run_downward(all)
  }

  all
}

fn location_of(top: Top, coordinates: [F64]) -> F64 {
  axis.midway(coordinates[top.first], coordinates[top.last])
}

fn candidates(scores: [F64], ends: Ends, locate: pure fn(Top) -> F64) -> List<Candidate> {
  proved require are_finite(scores) and differences_fit(scores)
  claim are_the_tops(result, scores, ends)
  claim every each in result { identical(each.location, locate(each.top)) }

  found = tops.find(scores, ends)
  prominences = prominence.measure(scores, found.map(top => top.first), ends)
  prove every k, top in found { is_positive(prominences[k]) } by {
    rules.tops_are_prominent(scores, top.first, top.last, ends)
  }

  List.filled_by(found.size, k => Candidate {
    top: found[k],
    location: locate(found[k]),
    prominence: prominences[k],
  })
}

// What a width is measured in.
type Units = items | axis([F64])

// Leaves out the narrow candidates. This comes before spacing, so that a spike can't crowd out a
// peak and then vanish itself.
fn wide_enough(
  scores: [F64],
  take all: List<Candidate>,
  min_width: F64,
  units: Units,
) -> List<Candidate> {
  proved require are_finite(scores) and are_measurable(all, scores)
  proved require if units is :axis(coordinates) { coordinates.size == scores.size }
  proved require every each in all { slow_width(scores, each, units) >= 0.0 }
  proved require selection.is_left_to_right(all) and selection.are_lined_up(all)
  claim if min_width <= 0.0 { identical(result, old all) }
  claim selection.is_left_to_right(result) and selection.are_lined_up(result)
  claim every each in result {
    selection.has(old all, each) and slow_width(scores, each, units) >= min_width
  }

  claim every each in old all {
    if slow_width(scores, each, units) >= min_width { selection.has(result, each) }
  }

  // No width is negative, so there's no need to measure them.
  if min_width <= 0.0 { return all }

  is_wide = match units {
    :items => measure_in_items(scores, all).map(peak => peak.width >= min_width)
    :axis(coordinates) =>
      measure_on_axis(scores, coordinates, all).map(peak => peak.width >= min_width)
  }

  selection.marked(all, is_wide)
}

// Positions always differ by at least 1, so that distance needs no spacing, and no sort.
fn Options.spacing(self) -> F64 {
  if @min_distance <= 1 { 0.0 } else { F64(@min_distance) }
}

fn measure_in_items(scores: [F64], chosen: [Candidate]) -> List<Peak> {
  proved require are_finite(scores) and selection.is_left_to_right(chosen)
  proved require every each in chosen {
    each.top.middle() < scores.size and is_positive(each.prominence)
  }

  claim result.size == chosen.size
  claim every k, each in chosen { identical(result[k], slow_peak_in_items(scores, each)) }

  positions = chosen.map(candidate => candidate.top.middle())
  reaches = width.measure(scores, positions, chosen.map(candidate => candidate.prominence))
  List.filled_by(chosen.size, k => Peak {
    position: positions[k],
    first: chosen[k].top.first,
    last: chosen[k].top.last,
    prominence: chosen[k].prominence,
    width: reaches[k].left + reaches[k].right,
    left_edge: F64(positions[k]) - reaches[k].left,
    right_edge: F64(positions[k]) + reaches[k].right,
  })
}

fn measure_on_axis(scores: [F64], coordinates: [F64], chosen: [Candidate]) -> List<AxisPeak> {
  proved require are_finite(scores) and coordinates.size == scores.size
  proved require selection.is_left_to_right(chosen) and are_measurable(chosen, scores)
  claim result.size == chosen.size
  claim every k, each in chosen {
    identical(result[k], slow_peak_on_axis(slow_peak_in_items(scores, each), coordinates))
  }

  measure_in_items(scores, chosen).map(peak => convert_to_axis(peak, coordinates))
}

// Restates a peak's measurements in the coordinates' units.
fn convert_to_axis(peak: Peak, coordinates: [F64]) -> AxisPeak {
  proved require peak.first <= peak.last < coordinates.size and is_in_range(peak, coordinates.size)
  claim identical(result, slow_peak_on_axis(peak, coordinates))

  Peak { position, first, last, .. } = peak
  left_edge = axis.coordinate_at(coordinates, peak.left_edge)
  right_edge = axis.coordinate_at(coordinates, peak.right_edge)
  AxisPeak {
    position,
    first,
    last,
    prominence: peak.prominence,
    location: location_of(Top { first, last }, coordinates),
    width: axis.distance(left_edge, right_edge),
    left_edge,
    right_edge,
    centre: axis.midway(left_edge, right_edge),
  }
}
