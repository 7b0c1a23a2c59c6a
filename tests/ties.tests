// Of two equally high peaks, the earlier one counts as the higher.
import math { tau }
import peaks { Ends, Options, Peak }
import random
import ./helpers { Level }

fn find_in_levels(levels: [Int], options: Options = Options {}) -> List<Peak> {
  peaks.find(levels, level => F64(level), options)
}

// Returns the position and prominence of each peak.
fn summary(found: [Peak]) -> List<(Int, F64)> {
  found.map(peak => (Int(peak.position), peak.prominence))
}

fn has_edges(peak: Peak, left: F64, right: F64) -> Bool {
  (peak.left_edge - left).abs() < 1e-12 and (peak.right_edge - right).abs() < 1e-12
}

test "the later twin is measured from the dip, so a threshold removes it" {
  ends = each(Ends.all)
  found = find_in_levels([0, 5, 3, 5, 0], Options { ends })
  expect summary(found) == [(1, 5.0), (3, 2.0)]
  expect has_edges(found[0], 0.5, 3.5) and has_edges(found[1], 2.5, 3.2)
  expect find_in_levels([0, 5, 3, 5, 0], Options { min_prominence: 3.0, ends }) == found[..1]
}

test "a flat top isn't its own higher ground" {
  found = find_in_levels([0, 5, 5, 1, 5, 4, 5, 5, 5, 0])
  expect summary(found) == [(1, 5.0), (4, 4.0), (7, 1.0)]
  expect has_edges(found[0], 0.5, 2.625)
  expect has_edges(found[1], 3.5, 8.4)
  expect has_edges(found[2], 5.5, 8.1)
}

test "twins between higher peaks tie in the same way" {
  expect summary(find_in_levels([0, 9, 1, 5, 3, 5, 2, 8, 0]))
    == [(1, 9.0), (3, 3.0), (5, 2.0), (7, 7.0)]
}

test "twins with a deep dip stay prominent" {
  expect summary(find_in_levels([0, 5, 0, 5, 0])) == [(1, 5.0), (3, 5.0)]
  expect summary(find_in_levels([4, 5, 0, 5, 0])) == [(1, 1.0), (3, 5.0)]
}

test "an equal score at the start is higher ground, even if it isn't a peak" {
  expect summary(find_in_levels([5, 3, 5, 0], Options { ends: :complete })) == [(0, 5.0), (2, 2.0)]
  expect summary(find_in_levels([5, 3, 5, 0], Options { ends: :cut_off })) == [(2, 2.0)]
}

test "the earlier of two equally low valleys counts as the lower" {
  expect summary(peaks.find_valleys([9, 2, 4, 2, 9], level => F64(level))) == [(1, 7.0), (3, 2.0)]
}

test "a later twin doesn't crowd out a separate peak" {
  found = find_in_levels([0, 6, 5, 5, 6, 0, 4, 0], Options { min_distance: 3 })
  expect summary(found) == [(1, 6.0), (6, 4.0)]
}

test "the two zeros tie, but scores that differ in their last bit don't" {
  zeros = peaks.find_in_scores([-5.0, each(0.0, -0.0), -2.0, each(0.0, -0.0), -5.0])
  expect summary(zeros) == [(1, 5.0), (3, 2.0)]

  above = F64.from_bits((5.0).bits() + 1)
  expect summary(peaks.find_in_scores([0.0, 5.0, 3.0, above, 0.0])) == [(1, 2.0), (3, above)]
}

// With even fewer levels, twins are commoner still.
type LowLevel = Level where it <= 4

test "a later twin is never more prominent than the drop between the two" (
  levels: List<LowLevel>,
  ends: Ends,
) {
  found = find_in_levels(levels.map(level => Int(level)), Options { ends })
  for k, later in found {
    height = levels[later.position]
    for earlier in found[..k] {
      if levels[earlier.position] != height { continue }
      dip = levels[earlier.last..later.first].min() else panic("two peaks have a gap")
      expect later.prominence <= F64(height - dip)
    }
  }
}

test "a threshold leaves one summit for each climb of a rough ride, recorded to the metre" {
  var rng = random.new(each(1..=10))
  altitudes = List.filled_by(10_001, at => {
    (500.0 - 300.0 * (F64(at) * tau / 2000.0).cos() + rng.float()).round()
  })

  found = peaks.find_in_scores(altitudes, Options { min_prominence: 100.0, ends: each(Ends.all) })
  expect found.map(peak => peak.position / 2000) == [0, 1, 2, 3, 4]
}
