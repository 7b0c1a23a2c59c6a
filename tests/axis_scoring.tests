// How find_on_axis and find_valleys_on_axis call the two functions that they're given.
import peaks { AxisOptions, AxisPeak }
import ./helpers { Search }

// Two closures can't edit one list, so they record their calls through a port.
port Diary {
  note(call: Str)
}

type Notebook { entries: List<Text> = [] }

Notebook is Diary {
  fn note(edit self, call: Str) { @entries.push(call) }
}

with Diary = Notebook {}

data Reading { id: Int, value: F64?, metres: F64? }
data NoScore { id: Int }
data NoCoordinate { id: Int }

fn Search.run_on_axis(self, readings: [Reading], options: AxisOptions) -> List<AxisPeak> {
  match self {
    :for_peaks => peaks.find_on_axis(readings, score, locate, options)
    :for_valleys => peaks.find_valleys_on_axis(readings, score, locate, options)
  }
}

fn score(reading: Reading) -> F64 {
  Diary.note("score {reading.id}")
  reading.value else fail NoScore { id: reading.id }
}

fn locate(reading: Reading) -> F64 {
  Diary.note("locate {reading.id}")
  reading.metres else fail NoCoordinate { id: reading.id }
}

const every_call: List<Text> = ["score 0", "locate 0", "score 1", "locate 1", "score 2", "locate 2"]

test "each item is scored once and then located once, in order" {
  size = each(0..=3)
  readings = List.filled_by(size, id => Reading { id, value: F64(id % 2), metres: F64(id) })
  _ = each(Search.all)
    .run_on_axis(readings, AxisOptions { min_distance: each(0.0, 2.0), min_width: each(0.0, 1.0) })
  expect Diary.entries == every_call[..2 * size]
}

test "a failure to score ends the search, and comes before any other problem" {
  number = each(1.0, F64.nan())
  var readings = List.filled_by(3, id => Reading { id, value: number, metres: number })
  readings[1] = Reading { id: 1, value: none, metres: none }
  options = AxisOptions {
    min_prominence: number,
    min_distance: number,
    min_width: each(0.0, F64.nan()),
  }

  expect each(Search.all).run_on_axis(readings, options) fails NoScore { id: 1 }
  expect Diary.entries == every_call[..3]
}

test "so does a failure to give a coordinate, even if a later item has no score" {
  number = each(1.0, F64.nan())
  var readings = List.filled_by(3, id => Reading { id, value: number, metres: number })
  readings[1].metres = none
  readings[2].value = none
  options = AxisOptions {
    min_prominence: number,
    min_distance: number,
    min_width: each(0.0, F64.nan()),
  }

  expect each(Search.all).run_on_axis(readings, options) fails NoCoordinate { id: 1 }
  expect Diary.entries == every_call[..4]
}
