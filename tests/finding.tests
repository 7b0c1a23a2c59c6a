import peaks { Ends, Options }
import ./helpers { positions, search }

test "a peak stands above both of its neighbors" {
  expect positions(search([0.0, 2.0, 1.0, 3.0, 0.0])) == [1, 3]
  expect positions(search([-9.0, -2.0, -5.0])) == [1]
}

test "a flat top is one peak, at its middle" {
  odd = peaks.find_in_scores([0.0, 4.0, 4.0, 4.0, 1.0])
  expect odd.map(peak => (peak.first, peak.position, peak.last)) == [(1, 2, 3)]
  even = peaks.find_in_scores([0.0, 4.0, 4.0, 4.0, 4.0, 1.0])
  expect even.map(peak => (peak.first, peak.position, peak.last)) == [(1, 2, 4)]
}

test "a ledge on a slope isn't a peak" {
  expect positions(search([0.0, 2.0, 2.0, 3.0, 1.0, 1.0, 0.0], Options { ends: each(Ends.all) }))
    == [3]
}

test "the two zeros are level with each other" {
  expect positions(search([-1.0, 0.0, -0.0, 0.0, -1.0])) == [2]
}

test "an empty or level sequence has no peaks" {
  expect search(List.filled(each(0..4), 7.0), Options { ends: each(Ends.all) }).is_empty()
}

test "an end is a peak only in a complete sequence" {
  scores = [5.0, 1.0, 2.0, 1.0, 3.0, 3.0]
  expect positions(search(scores, Options { ends: :cut_off })) == [2]
  expect positions(search(scores, Options { ends: :complete })) == [0, 2, 4]
}

test "a score that isn't finite is refused, and the first one is named" {
  bad = each(F64.nan(), F64.infinity(), -F64.infinity())
  expect peaks.find_in_scores([0.0, 1.0, bad, 0.0, bad]) fails :not_finite(2)
  expect "{peaks.Problem.not_finite(2)}" == "the score at position 2 isn't a finite number"
}

test "items of any type are scored once each, in order" {
  words = ["a", "mountain", "of", "words", "here"]
  var scored = List<Text>()
  found = peaks.find(words, word => {
    scored.push(word)
    F64(word.size)
  })

  expect found.map(peak => words[peak.position]) == ["mountain", "words"]
  expect scored == ["a", "mountain", "of", "words", "here"]
}

data Unreadable {}

test "a failure of the scoring function reaches the caller" {
  expect peaks.find(["1", "x"], text => text.to_float() else fail Unreadable {}) fails Unreadable {}
}
