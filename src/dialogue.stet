// The timed sounds of a line of dialogue. Each line of the file has a start, an end and a sound:
//
//     0.20  0.23  B
import ./shapes { Mouth, Table }
import ./source { Line, Mistake }

// Times are exact, so that sounds which meet in the file meet here too.
pub type Microseconds = Decimal(6)
pub type Seconds = Microseconds where it >= 0

// A stretch of time with one mouth shape, which lasts until the next cue starts. Sounds in a row
// that share a shape are one cue, so the M and P of "lamp" close the lips once. `line` is where the
// cue starts in the file.
pub data Cue { start: Seconds, mouth: Mouth, sounds: List<Text>, line: Int }

pub fn Cue.is_open(self) -> Bool { @mouth.lips == :open }

// The cues cover all the time from 0 to `length`, in order, with the resting mouth in the gaps.
pub type Dialogue { pub readonly cues: List<Cue>, pub readonly length: Seconds }
  claim is_in_order(@cues) and @cues.size >= 1 and @cues[0].start == 0
  claim every cue in @cues { cue.start <= @length }

spec fn is_in_order(cues: [Cue]) -> Bool {
  every later in 0..cues.size {
    every earlier in 0..later { cues[earlier].start <= cues[later].start }
  }
}

spec fn follows_lines(cues: [Cue]) -> Bool {
  every later in 0..cues.size {
    every earlier in 0..later {
      cues[earlier].line < cues[later].line
        or (cues[earlier].line == cues[later].line and cues[earlier].mouth.lips == :resting)
    }
  }
}

// One line of the file.
pub data Sound { start: Seconds, end: Seconds, name: Text, line: Int } where start <= end

pub fn parse(text: Str) -> List<Sound> {
  // Each entry in the file becomes one sound, in the same order.
  claim if succeeds {
    entries = source.lines(text)
    result.size == entries.size
      and every at, sound in result { is_read_from(sound, entries[at], result.get(at + 1)) }
  }

  claim if succeeds { has_rising_lines(result) }

  // Rounding never leaves a sliver of a gap or an overlap after a sound that takes time.
  claim if succeeds {
    every at in 1..result.size {
      (sound, next) = (result[at - 1], result[at])
      if sound.start < sound.end { (sound.end.units - next.start.units).abs() != 1 }
    }
  }

  var sounds = source.lines(text).map(line => parse_sound(line))
  make_ends_meet(edit sounds)
  sounds
}

spec fn is_read_from(sound: Sound, entry: Line, next: Sound?) -> Bool {
  entry.words.size == 3
    and parse_time(entry.words[0]) == sound.start
    and parse_time(entry.words[1]) is some(end)
    and ends_at(sound, end, next)
    and entry.words[2] == sound.name
    and entry.number == sound.line
}

// A sound ends when the file says, unless it takes time and that's a microsecond from the next.
spec fn ends_at(sound: Sound, written: Seconds, next: Sound?) -> Bool {
  if next is some(after)
      and sound.start < written
      and written.units - 1 <= after.start.units <= written.units + 1 {
    sound.end == after.start
  } else {
    sound.end == written
  }
}

// An end and a start that differ only by noise may have been rounded different ways.
fn make_ends_meet(edit sounds: [Sound]) {
  spec written = old sounds
  claim every at, sound in sounds {
    (sound.start, sound.name, sound.line) == (written[at].start, written[at].name, written[at].line)
      and ends_at(sound, written[at].end, written.get(at + 1))
  }

  for at in 1..sounds.size {
    next_start = sounds[at].start
    edit sound = sounds[at - 1]
    if sound.start < sound.end and (sound.end.units - next_start.units).abs() == 1 {
      sound.end = next_start
    }
  }
}

pub spec fn has_rising_lines(sounds: [Sound]) -> Bool {
  every later in 0..sounds.size {
    every earlier in 0..later { sounds[earlier].line < sounds[later].line }
  }
}

// When the first `count` sounds are over.
pub spec fn end_of(sounds: [Sound], count: Int) -> Int {
  if 0 < count <= sounds.size { sounds[count - 1].end.units } else { 0 }
}

pub spec fn closes_lips(sound: Sound, table: Table) -> Bool {
  table.mouth_for(sound.name) is some(mouth) and mouth.lips == :closed
}

pub spec fn opens_lips(sound: Sound, table: Table) -> Bool {
  table.mouth_for(sound.name) is some(mouth) and mouth.lips == :open
}

// Whether the file has only known sounds, with no overlaps, and takes some time.
pub spec fn is_playable(sounds: [Sound], table: Table) -> Bool {
  end_of(sounds, sounds.size) > 0 and every at, sound in sounds {
    table.mouth_for(sound.name) is not none and end_of(sounds, at) <= sound.start.units
  }
}

// Whether a cue lasts for the whole of this time, in microseconds.
pub spec fn spans(cues: [Cue], index: Int, start: Int, end: Int) -> Bool {
  0 <= index < cues.size
    and cues[index].start.units <= start
    and (index + 1 == cues.size or end <= cues[index + 1].start.units)
}

// Whether a cue stands for a sound. The lines tell apart closures that fall on the same instant.
pub spec fn voices(cues: [Cue], index: Int, sound: Sound, table: Table) -> Bool {
  spans(cues, index, sound.start.units, sound.end.units)
    and table.mouth_for(sound.name) == cues[index].mouth
    and cues[index].line <= sound.line
    and (index + 1 == cues.size or sound.line < cues[index + 1].line)
}

pub spec fn rests(cues: [Cue], index: Int, start: Int, end: Int, table: Table) -> Bool {
  spans(cues, index, start, end) and cues[index].mouth == table.rest
}

pub spec fn begins_with(cue: Cue, sound: Sound, table: Table) -> Bool {
  cue.start == sound.start and cue.line == sound.line and table.mouth_for(sound.name) == cue.mouth
}

pub fn Dialogue.new(sounds: [Sound], table: Table) -> Dialogue {
  proved require has_rising_lines(sounds)
  claim succeeds == is_playable(sounds, table)
  claim if succeeds { result.length.units == end_of(sounds, sounds.size) }
  claim if succeeds {
    every sound in sounds { sound.end <= result.length }
  }

  // No closure is lost, however brief, and nor is any other sound that takes time.
  claim if succeeds {
    every sound in sounds {
      if sound.start < sound.end or closes_lips(sound, table) {
        any index in 0..result.cues.size { voices(result.cues, index, sound, table) }
      }
    }
  }

  // The mouth rests in every gap, however short.
  claim if succeeds {
    every at, sound in sounds {
      if end_of(sounds, at) < sound.start.units {
        any index in 0..result.cues.size {
          rests(result.cues, index, end_of(sounds, at), sound.start.units, table)
        }
      }
    }
  }

  // No closure is made up, and each has the time and the line of its first sound.
  claim if succeeds {
    every cue in result.cues {
      if cue.mouth.lips == :closed {
        any sound in sounds { begins_with(cue, sound, table) }
      }
    }
  }

  // Nor is any opening of the lips.
  claim if succeeds {
    every cue in result.cues {
      if cue.mouth.lips == :open {
        any sound in sounds { begins_with(cue, sound, table) and sound.start < sound.end }
      }
    }
  }

  // The cues are in the order of the lines. Only a gap shares its line, with the sound after it.
  claim if succeeds { follows_lines(result.cues) }

  // No cue is past the end of the file.
  claim if succeeds {
    every cue in result.cues { cue.line <= sounds[sounds.size - 1].line }
  }

  // Sounds in a row with one shape are never split, so they close the lips once.
  claim if succeeds {
    every index in 1..result.cues.size { result.cues[index - 1].mouth != result.cues[index].mouth }
  }

  var cues = List<Cue>(), length: Seconds = 0
  for done, Sound { start, end, name, line } in sounds {
    invariant is_in_order(cues) and every cue in cues { cue.start <= length }
    invariant length.units == end_of(sounds, done)
    invariant every at in 0..done {
      table.mouth_for(sounds[at].name) is not none
        and end_of(sounds, at) <= sounds[at].start.units
        and sounds[at].end <= length
    }

    invariant every cue in cues { done > 0 and cue.line <= sounds[done - 1].line }

    invariant every at in 0..done {
      if end_of(sounds, at) < sounds[at].start.units {
        any index in 0..cues.size {
          rests(cues, index, end_of(sounds, at), sounds[at].start.units, table)
        }
      }
    }

    mouth = table.mouth_for(name) else fail Mistake { line, message: list_unknown(sounds, table) }
    if start < length {
      fail Mistake {
        line,
        message: "{name} starts at {show(start)}, but the sound before it lasts until {show(length)}",
      }
    }

    if start > length {
      append(edit cues, Cue { start: length, mouth: table.rest, sounds: [], line })
    }

    // A sound that takes no time can't be seen, but a closure has to be, however brief.
    cue = Cue { start, mouth, sounds: [name], line }
    if start < end or mouth.lips == :closed { append(edit cues, cue) }
    length = end
  }

  if length == 0 {
    fail Mistake { line: none, message: "there's no sound that takes any time" }
  }

  Dialogue { cues, length }
}

pub fn Dialogue.into_cues(take self) -> List<Cue> { take @cues }

// Writes a time for a message, as in "0.25s".
pub fn show(time: Seconds) -> Text { "{time.text().without_trailing_zeros()}s" }

fn append(edit cues: List<Cue>, take cue: Cue) {
  if edit cues.last() is some(last) and last.mouth == cue.mouth {
    last.sounds.append(take cue.sounds)
  } else {
    cues.push(cue)
  }
}

fn parse_sound(line: Line) -> Sound {
  claim if succeeds { is_read_from(result, line, none) }

  [start_text, end_text, name] =
    line.words else fail line.mistake("expected a start, an end and a sound, as in \"0.20 0.23 B\"")
  start = parse_time(start_text) else fail line.mistake("{start_text} isn't a time in seconds")
  end = parse_time(end_text) else fail line.mistake("{end_text} isn't a time in seconds")
  if end < start { fail line.mistake("{name} ends before it starts") }
  Sound { start, end, name, line: line.number }
}

// Other programs write times such as 0.30000000000000004, so this rounds to the microsecond.
fn parse_time(text: Str) -> Seconds? {
  Seconds.of(try Microseconds.from_float(try text.to_float(), :half_even))
}

// Names all of them at once, so that the table can be mended in one go.
fn list_unknown(sounds: [Sound], table: Table) -> Text {
  names = Set.of(sounds.map(sound => sound.name).filter(name => table.mouth_for(name) is none))
  "the table has no shape for {names.keys().join(", ")}"
}
