import peaks { Ends, Options }
import ./helpers { prominences, search }

test "a peak is measured from the higher of its two saddles" {
  expect prominences(search([0.0, 9.0, 1.0, 5.0, 3.0, 8.0, 0.0], Options { ends: each(Ends.all) }))
    == [9.0, 2.0, 7.0]
}

test "the walk passes over lower peaks" {
  scores = [0.0, 9.0, 2.0, 4.0, 3.0, 7.0, 1.0, 8.0, 0.0]
  expect prominences(search(scores, Options { ends: each(Ends.all) })) == [9.0, 1.0, 5.0, 7.0]
}

test "an equally high peak is higher ground only if it's earlier" {
  expect prominences(search([0.0, 5.0, 3.0, 5.0, 0.0], Options { ends: each(Ends.all) }))
    == [5.0, 2.0]
}

test "an end may lead to higher ground only if the sequence was cut off" {
  scores = [0.0, 10.0, 2.0, 5.0, 4.0]
  expect prominences(search(scores, Options { ends: :cut_off })) == [8.0, 1.0]
  expect prominences(search(scores, Options { ends: :complete })) == [10.0, 3.0]
}

test "a summit finish is measured from the lowest point of the route" {
  expect prominences(search([3.0, 4.0, 1.0, 9.0], Options { ends: :complete })) == [3.0, 8.0]
}

test "a peak that just meets the threshold is kept" {
  scores = [0.0, 9.0, 1.0, 5.0, 3.0, 8.0, 0.0]
  count = each((-1.0, 3), (2.0, 3), (2.5, 2), (9.0, 1), (F64.infinity(), 0))
  expect peaks.find_in_scores(scores, Options { min_prominence: count.0 }).size == count.1
}

test "a prominence may be as large as an F64 can hold" {
  most = F64.max_value()
  expect prominences(search([0.0, most, 0.0])) == [most]
}
