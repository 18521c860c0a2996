table Ending | text: Str {
  lf         | "\n"
  cr_lf      | "\r\n"
  cr         | "\r"
}

type Word = route | pick | ledger
type LineSketch { words: List<Word>, has_comment: Bool, ending: Ending }

test "each line that a person sees is read, with its number" (sketches: List<LineSketch>) {
  var text = "", expected = List<(Int, Text)>()
  for at, sketch in sketches {
    words = sketch.words.map(word => word.name).join(" ")
    if not words.is_empty() { expected.push((at + 1, words)) }

    // The indent keeps one line's CR apart from the next one's LF.
    text.add(" {words}{if sketch.has_comment { " # a note" } else { "" }}{sketch.ending.text}")
  }

  expect list(text).map(line => (line.number, line.words.join(" "))) == expected
}

test "empty lines are counted, however they end" { expect list("\n\r\n\r\r\na")[0].number == 5 }
