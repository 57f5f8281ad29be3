// The timed sounds of a line of dialogue. Each line of the file has a start, an end and a sound:
//
//     0.20  0.23  B
import ./shapes { Mouth, Table }
import ./source { Line, Mistake }

// Times are exact, so that sounds which meet in the file meet here too.
pub type Microseconds = Decimal(6)
pub type Seconds = Microseconds where it >= 0

// A stretch of time with one mouth shape, which lasts until the next cue starts. Sounds in a row
// that share a shape are one cue, so the M and P of "lamp" close the lips once. `line` is where the
// cue starts in the file.
pub data Cue { start: Seconds, mouth: Mouth, sounds: List<Text>, line: Int }

pub fn Cue.is_closure(self) -> Bool { @mouth.lips == :closed }

// The cues cover all the time from 0 to `length`, in order, with the resting mouth in the gaps.
pub type Dialogue { pub readonly cues: List<Cue>, pub readonly length: Seconds }
  claim is_in_order(@cues) and @cues.size >= 1 and @cues[0].start == 0

spec fn is_in_order(cues: [Cue]) -> Bool {
  every later in 0..cues.size {
    every earlier in 0..later { cues[earlier].start <= cues[later].start }
  }
}

data Sound { start: Seconds, end: Seconds, name: Text, line: Int } where start <= end

pub fn parse(text: Str, table: Table) -> Dialogue {
  sounds = source.lines(text).map(line => parse_sound(line))
  var cues = List<Cue>(), length: Seconds = 0
  for Sound { start, end, name, line } in sounds {
    invariant is_in_order(cues) and every cue in cues { cue.start <= length }

    mouth = table.mouth_for(name) else fail Mistake { line, message: list_unknown(sounds, table) }
    if start < length {
      fail Mistake {
        line,
        message: "{name} starts at {show(start)}, but the sound before it lasts until {show(length)}",
      }
    }

    if start > length {
      append(edit cues, Cue { start: length, mouth: table.rest, sounds: [], line })
    }

    // A sound that takes no time can't be seen, but a closure has to be, however brief.
    cue = Cue { start, mouth, sounds: [name], line }
    if start < end or cue.is_closure() { append(edit cues, cue) }
    length = end
  }

  if length == 0 {
    fail Mistake { line: none, message: "there's no sound that takes any time" }
  }

  Dialogue { cues, length }
}

// Writes a time for a message, as in "0.25s".
pub fn show(time: Seconds) -> Text { "{time.text().without_trailing_zeros()}s" }

fn append(edit cues: List<Cue>, take cue: Cue) {
  if edit cues.last() is some(last) and last.mouth == cue.mouth {
    last.sounds.append(take cue.sounds)
  } else {
    cues.push(cue)
  }
}

fn parse_sound(line: Line) -> Sound {
  [start_text, end_text, name] =
    line.words else fail line.mistake("expected a start, an end and a sound, as in \"0.20 0.23 B\"")
  start = parse_time(start_text) else fail line.mistake("{start_text} isn't a time in seconds")
  end = parse_time(end_text) else fail line.mistake("{end_text} isn't a time in seconds")
  if end < start { fail line.mistake("{name} ends before it starts") }
  Sound { start, end, name, line: line.number }
}

// Other programs write times such as 0.30000000000000004, so this rounds to the microsecond.
fn parse_time(text: Str) -> Seconds? {
  Seconds.of(try Microseconds.from_float(try text.to_float(), :half_even))
}

// Names all of them at once, so that the table can be mended in one go.
fn list_unknown(sounds: [Sound], table: Table) -> Text {
  names = Set.of(sounds.map(sound => sound.name).filter(name => table.mouth_for(name) is none))
  "the table has no shape for {names.keys().join(", ")}"
}
