// How find and find_valleys use what the caller hands them.
import peaks { Options, Peak }
import ./helpers { Search }

data Unreadable { text: Text }

// Scores each text as a number, and adds it to `scored`.
fn Search.run(self, texts: [Text], options: Options, edit scored: List<Text>) -> List<Peak> {
  match self {
    :for_peaks => peaks.find(texts, text => read_number(text, edit scored), options)
    :for_valleys => peaks.find_valleys(texts, text => read_number(text, edit scored), options)
  }
}

fn read_number(text: Str, edit scored: List<Text>) -> F64 {
  scored.push(text)
  if text == "NaN" { return F64.nan() }
  text.to_float() else fail Unreadable { text }
}

test "each item is scored once, in order, whatever the options" {
  texts: List<Text> = ["1", "5", "2", "4", "4", "0", "3"]
  size = each(0..=7)
  options = Options {
    min_prominence: each(0.0, 9.0),
    min_distance: each(0, 3),
    min_width: each(0.0, 1.5),
  }

  var scored = List<Text>()
  _ = each(Search.all).run(texts[..size], options, edit scored)
  expect scored == texts[..size]
}

test "items of any type are scored once each, in order" {
  words = ["a", "mountain", "of", "words", "here"]
  var scored = List<Text>()
  found = peaks.find(words, word => {
    scored.push(word)
    F64(word.size)
  })

  expect found.map(peak => words[peak.position]) == ["mountain", "words"]
  expect scored == ["a", "mountain", "of", "words", "here"]
}

test "scoring stops at its first failure, which comes before any other problem" {
  texts: List<Text> = [each("1", "NaN"), "x", "y", "2"]
  options = Options { min_prominence: each(0.0, F64.nan()), min_width: each(0.0, F64.nan()) }
  var scored = List<Text>()
  expect each(Search.all).run(texts, options, edit scored) fails Unreadable { text: "x" }
  expect scored == texts[..2]
}
