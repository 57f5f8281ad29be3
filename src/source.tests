table Ending | text: Str {
  lf         | "\n"
  cr_lf      | "\r\n"
  cr         | "\r"
  next_line  | "\u{85}"
  line       | "\u{2028}"
  paragraph  | "\u{2029}"
}

data Written { words: List<u8>, has_comment: Bool, ending: Ending }

test "each line keeps its own words and number, however the lines end" (file: List<Written>) {
  var text = "", expected = List<Text>()
  for index, line in file {
    words = line.words.map(word => "w{word}").join(" ")
    comment = if line.has_comment { "# why" } else { "" }
    text += "{words} {comment}{line.ending.text}"
    if not words.is_empty() { expected.push("{index + 1}:{words}") }
  }

  expect lines(text).map(line => "{line.number}:{line.words.join(" ")}") == expected
}
