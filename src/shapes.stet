// The animator's table of which mouth shape goes with each sound. Its lines look like these:
//
//     X (rest): sil sp
//     MBP (closed): M B P
//     AI: AA AE AY
import unicode
import ./source { Line, Mistake }

pub type Lips = open | closed | resting
pub data Mouth { shape: Text, lips: Lips }

// A line that has no mark, though its shape's name has the word "closed".
pub data Unmarked { line: Int, shape: Text }

pub type Table {
  mouths: Map<Text, Mouth>,
  pub readonly rest: Mouth,
  pub readonly unmarked: List<Unmarked>,
}
  claim @rest.lips == :resting

// What silence shows if the table marks no shape as the resting one.
const default_rest = "rest"

pub fn Table.mouth_for(self, sound: Str) -> read Mouth? { @mouths.get(sound) }

pub fn Table.has_closed_shape(self) -> Bool { @mouths.any((_, mouth) => mouth.lips == :closed) }

pub fn parse(text: Str) -> Table {
  // Each sound gets the shape and the mark of its line, whatever the later lines say.
  claim if succeeds {
    every line in source.lines(text) {
      parse_entry(line) returns entry
        and every sound in entry.sounds { result.mouth_for(sound) == entry.mouth }
    }
  }

  // Silence gets the shape that's marked (rest).
  claim if succeeds {
    every line in source.lines(text) {
      if parse_entry(line) returns entry and entry.mouth.lips == :resting {
        result.rest == entry.mouth
      }
    }
  }

  var mouths = Map<Text, Mouth>(), speaking_lips = Map<Text, Lips>(), rest: Text? = none
  var unmarked = List<Unmarked>()
  lines = source.lines(text)
  for done, line in lines {
    invariant every at in 0..done {
      parse_entry(lines[at]) returns entry
        and (entry.mouth.lips != :resting or rest == entry.mouth.shape)
        and every sound in entry.sounds { mouths.get(sound) == entry.mouth }
    }

    Entry { mouth, sounds } = parse_entry(line)
    if mouth.lips == :open and says_closed(mouth.shape) {
      unmarked.push(Unmarked { line: line.number, shape: mouth.shape })
    }

    // One drawing may serve both for rest and for speech, so those marks are checked separately.
    if mouth.lips == :resting {
      if rest is some(earlier) and earlier != mouth.shape {
        fail line.mistake("the resting shape is already {earlier}")
      }

      rest = mouth.shape
    } else if speaking_lips.get_or_insert(mouth.shape, mouth.lips) != mouth.lips {
      fail line.mistake("{mouth.shape} is marked (closed) on only some of its lines")
    }

    spec before = mouths
    for added, sound in sounds {
      invariant every known, earlier in before { mouths.get(known) == earlier }
      invariant every at in 0..added { mouths.get(sounds[at]) == mouth }

      if mouths.get(sound) is some(earlier) and earlier != mouth {
        fail line.mistake("the sound {sound} already has the shape {earlier.shape}")
      }

      mouths[sound] = mouth
    }
  }

  Table { mouths, rest: Mouth { shape: rest else default_rest, lips: :resting }, unmarked }
}

data Entry { mouth: Mouth, sounds: List<Text> }

fn parse_entry(line: Line) -> Entry {
  text = line.words.join(" ")
  (heading, some(sounds)) = text.cut(':')
    else fail line.mistake("expected a shape, a colon and its sounds, as in \"AI: AA AE\"")

  // A sound may have a colon, as in X-SAMPA, so only the space shows that the name is over.
  if sounds.has(':') and not sounds.starts_with(" ") {
    fail line.mistake(
      "a shape's name can't have a colon; if this colon ends the name, put a space after it"
    )
  }

  (name, mark) = heading.trim().cut('(')
  if name.is_blank() { fail line.mistake("the shape has no name") }

  lips: Lips = match mark {
    none => :open
    some("closed)") => :closed
    some("rest)") => :resting
    some(_) => fail line.mistake("a shape can only be marked (closed) or (rest)")
  }

  // A mark that was read as part of the name, or as a sound, would be ignored without a word.
  if lips != :closed and seems_marked(text, "closed") {
    fail line.mistake("(closed) goes before the colon, written as in \"MBP (closed): M B P\"")
  }

  if lips != :resting and seems_marked(text, "rest") {
    fail line.mistake("(rest) goes before the colon, written as in \"X (rest): sil\"")
  }

  Entry {
    mouth: Mouth { shape: name.trim(), lips },
    sounds: sounds.words().map(word => Text(word)),
  }
}

// Whether the word has a bracket beside it, in any case or spacing. Without one it may be a name.
fn seems_marked(text: Str, word: Str) -> Bool {
  squeezed = unicode.words(unicode.lower(unicode.nfkc(text))).join("")
  ["({word}", "{word})", "[{word}", "{word}]"].any(mark => squeezed.contains(mark))
}

fn says_closed(name: Str) -> Bool {
  unicode.words(name).any(word => word.equals_no_case_ascii("closed"))
}
