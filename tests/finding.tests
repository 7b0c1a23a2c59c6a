// Which items are peaks.
import peaks { Ends, Options }
import ./helpers { positions, search }

test "a peak stands above both of its neighbors" {
  expect positions(search([0.0, 2.0, 1.0, 3.0, 0.0])) == [1, 3]
  expect positions(search([-9.0, -2.0, -5.0])) == [1]
}

test "a flat top is one peak, at its middle" {
  odd = peaks.find_in_scores([0.0, 4.0, 4.0, 4.0, 1.0])
  expect odd.map(peak => (peak.first, peak.position, peak.last)) == [(1, 2, 3)]
  even = peaks.find_in_scores([0.0, 4.0, 4.0, 4.0, 4.0, 1.0])
  expect even.map(peak => (peak.first, peak.position, peak.last)) == [(1, 2, 4)]
}

test "a ledge on a slope isn't a peak" {
  expect positions(search([0.0, 2.0, 2.0, 3.0, 1.0, 1.0, 0.0], Options { ends: each(Ends.all) }))
    == [3]
}

test "the two zeros are level with each other" {
  expect positions(search([-1.0, 0.0, -0.0, 0.0, -1.0])) == [2]
}

test "an empty or level sequence has no peaks" {
  expect search(List.filled(each(0..4), 7.0), Options { ends: each(Ends.all) }).is_empty()
}

test "an end is a peak only in a complete sequence" {
  scores = [5.0, 1.0, 2.0, 1.0, 3.0, 3.0]
  expect positions(search(scores, Options { ends: :cut_off })) == [2]
  expect positions(search(scores, Options { ends: :complete })) == [0, 2, 4]
}

test "by default, every search keeps faint and close peaks, and leaves out the ends" {
  scores = [9.0, 0.0, 1e-300, 0.0, 5.0, 0.0, 9.0]
  found = each(
    peaks.find_in_scores(scores),
    peaks.find(scores, score => score),
    peaks.find_valleys(scores, score => -score),
  )

  expect positions(found) == [2, 4]
}
