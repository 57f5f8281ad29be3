// What the dialogue and the table of shapes have in common: both are text files that people edit,
// with one entry on each line.
import unicode

// A line that has something on it, without its comment. Lines are numbered from 1.
pub data Line { number: Int, words: List<Str> }

// Something that the user has to mend in a file. It has no line if it's about the whole file.
pub data Mistake { line: Int?, message: Text }

pub fn Line.mistake(self, take message: Text) -> Mistake { Mistake { line: @number, message } }

// A comment starts at a word that begins with #, so that a sound can be named h#, as in TIMIT.
pub fn lines(text: Str) -> List<Line> {
  claim every later in 0..result.size {
    every earlier in 0..later { result[earlier].number < result[later].number }
  }

  var found = List<Line>()
  for index, line in split_lines(text) {
    var words = line.words().list()
    if words.find_where(word => word.starts_with("#")) is some(comment) { words.truncate(comment) }
    if not words.is_empty() { found.push(Line { number: index + 1, words }) }
  }

  found
}

// `Str.lines` only knows LF and CR LF, but some programs end a line in other ways.
fn split_lines(text: Str) -> List<Str> {
  text.lines().flat_map(line => {
    unicode.split_where(line, char => char is '\r' | '\u{85}' | '\u{2028}' | '\u{2029}')
  })
}

test "blank lines and comments are skipped, but still counted" {
  found = lines("\u{feff}# heading\r\n\r\n a\th#  # why\r\nb")
  expect found.map(line => "{line.number}:{line.words.join(",")}") == ["3:a,h#", "4:b"]
}
