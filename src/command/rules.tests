// Checks printed sheets against the rules of NOTES.md, without the program's logic or the
// model's. Times are in milliseconds. Each sound has a shape of its own, named by its position, so
// that the sheet shows which sound a frame went to. The tests come first, and then their helpers.
import random
import server/scenarios { CommandResult }
import ../main { lipsync, shapes_shown }
import ../model { Ahead, On }

table Length | ms: Int {
  instant    | 0
  brief      | 5
  short      | 20
  medium     | 50
  long       | 115
}

// With a whole rate, a time in milliseconds is a whole number of thousandths of a frame.
table WholeRate | fps: Int {
  animatic      | 10
  film          | 24
  pal           | 25
  game          | 60
  high          | 120
}

data Spoken { length: Length, is_closed: Bool, follows_pause: Bool }
data Timed { name: Text, start: Int, end: Int, is_closed: Bool }

test "any sheet on ones or twos keeps the rules" (
  spoken: List<Spoken>,
  ending: u8,
  rate: WholeRate,
  on_twos: Bool,
) with scenarios {
  sounds = time_sounds(spoken, Int(ending) + 1)
  (fps, hold) = (rate.fps, if on_twos { 2 } else { 1 })
  frames = (sounds[sounds.size - 1].end * fps).ceil_div(1000)
  heard = List.filled_by(frames, frame => heard_at(sounds, frame, frames, hold, fps))

  outcome = run_on(sounds, "--fps {fps} --on {if on_twos { "twos" } else { "ones" }}")
  expect outcome.exit_code == 0
  rows = outcome.stdout.lines()[3..].map(row => row.words().list())
  expect rows.map(row => row[0].to_int() else 0) == List.filled_by(frames, frame => frame + 1)
  shown = rows.map(row => Text(row[2]))

  for frame, shape in shown {
    expect shape == shown[frame - frame % hold]
    if shape == heard[frame] { continue }

    // A borrowed drawing is within half a drawing of a closure that had none.
    closure = sounds.first_where(sound => sound.name == shape) else panic("rest borrowed")
    expect closure.is_closed and not heard.has(shape) and shown.count(s => s == shape) <= hold
    first = frame - frame % hold
    expect (2 * first - hold) * 500 <= closure.start * fps <= (2 * first + 3 * hold) * 500
    if not shown.has(heard[frame]) {
      expect outcome.stderr.contains("it replaces {heard[frame]} at frame {first + 1}\n")
    }
  }

  for closure in sounds.filter(sound => sound.is_closed) {
    expect shown.has(closure.name) != is_left_out(closure, outcome)
    if heard.has(closure.name) { expect not is_left_out(closure, outcome) }
  }

  expect shown.filter_map(shape => sounds.find_where(sound => sound.name == shape)).is_sorted()

  for sound in sounds {
    is_warned_of = outcome.stderr.lines().any(warning => warning.contains(": {sound.name} at "))
    expect is_warned_of == (not sound.is_closed and sound.start == sound.end)
  }

  expect_run_together_warnings(sounds, shown, outcome)
  expect_at_rest_warnings(sounds, shown, outcome, fps, hold)
}

test "any mixed sheet keeps the rules" (spoken: List<Spoken>, ending: u8, rate: WholeRate)
    with scenarios {
  sounds = time_sounds(spoken, Int(ending) + 1)
  expect_mixed_to_keep_the_rules(sounds, rate.fps)
}

test "a mixed sheet keeps the rules in long, crowded speech" with scenarios {
  var rng = random.new(each(0..4))
  spoken = List.filled_by(400, _ => Spoken {
    length: Length.all[rng.below(Length.all.size)],
    is_closed: rng.below(5) < 2,
    follows_pause: rng.below(6) == 0,
  })

  sounds = time_sounds(spoken, 50)
  for rate in WholeRate.all { expect_mixed_to_keep_the_rules(sounds, rate.fps) }
}

test "a lead does just what editing every time in the dialogue does" (
  spoken: List<Spoken>,
  ending: u8,
  lead: Ahead,
  on: On,
) with scenarios {
  // By hand, the last sound is held to the end of its frame, and a rest with no time ends the gap.
  sounds = time_sounds(spoken, Int(ending) + 1)
  var edited = copy sounds
  end = sounds[sounds.size - 1].end.round_up(40)
  edited[sounds.size - 1].end = end
  sheet_end = end + 40 * lead.frames
  dialogue = "{dialogue_file(edited)}{sheet_end}e-3 {sheet_end}e-3 sil\n"
  by_hand = lipsync(dialogue, "--fps 25 --on {on.name}", "{table_file(sounds)}rest (rest): sil\n")

  with_lead = run_on(delayed(sounds, lead.frames), "--fps 25 --on {on.name} --lead {lead.frames}")
  expect with_lead.exit_code == 0 and by_hand.exit_code == 0
  expect without_times(with_lead) == without_times(by_hand)
}

test "a lead never changes the length, or loses a closure without a warning" (
  spoken: List<Spoken>,
  rate: WholeRate,
  lead: Ahead,
  on: On,
) with scenarios {
  sounds = time_sounds(spoken, 50)
  outcome = run_on(sounds, "--fps {rate.fps} --on {on.name} --lead {lead.frames}")
  shown = shapes_shown(outcome).words().map(shape => Text(shape))
  expect shown.size == (sounds[sounds.size - 1].end * rate.fps).ceil_div(1000)
  for closure in sounds.filter(sound => sound.is_closed) {
    expect shown.has(closure.name) != is_left_out(closure, outcome)
  }

  expect_run_together_warnings(sounds, shown, outcome)
  hold = if on == :ones { 1 } else { 2 }
  expect_at_rest_warnings(sounds, shown, outcome, rate.fps, hold, lead.frames)
}

// It always ends with a vowel, so that the dialogue takes some time.
fn time_sounds(spoken: [Spoken], ending_ms: Int) -> List<Timed> {
  var sounds = List<Timed>(), now = 0
  for index, sound in spoken {
    start = if sound.follows_pause { now + 70 } else { now }
    now = start + sound.length.ms
    sounds.push(Timed { name: "s{index}", start, end: now, is_closed: sound.is_closed })
  }

  sounds.push(Timed { name: "last", start: now, end: now + ending_ms, is_closed: false })
  sounds
}

// What's heard halfway through the drawing that has this frame, with no borrowing.
fn heard_at(sounds: [Timed], frame: Int, frames: Int, hold: Int, fps: Int) -> Text {
  first = frame - frame % hold
  middle = (first + min(first + hold, frames)) * 500
  if middle >= sounds[sounds.size - 1].end * fps { return "last" }
  sounds.first_where(sound => sound.start * fps <= middle < sound.end * fps)?.name else "rest"
}

fn dialogue_file(sounds: [Timed]) -> Text {
  sounds.map(sound => "{sound.start}e-3 {sound.end}e-3 {sound.name}\n").join("")
}

fn table_file(sounds: [Timed]) -> Text {
  sounds
    .map(sound => "{sound.name} {if sound.is_closed { "(closed)" } else { "" }}: {sound.name}\n")
    .join("")
}

fn run_on(sounds: [Timed], options: Str) -> CommandResult {
  lipsync(dialogue_file(sounds), options, table_file(sounds))
}

fn is_left_out(closure: Timed, outcome: CommandResult) -> Bool {
  outcome.stderr.lines().any(warning => {
    warning.contains("no room for {closure.name} ") and warning.ends_with("left out")
  })
}

// There's a warning wherever the lips stay shut from one frame to the next though they opened in
// the dialogue, and nowhere else.
fn expect_run_together_warnings(sounds: [Timed], shown: [Text], outcome: CommandResult) {
  closures = shown.map(shape => sounds.find_where(sound => sound.is_closed and sound.name == shape))
  var run_together = List<Text>()
  for frame in 1..shown.size {
    (some(earlier), some(later)) = (closures[frame - 1], closures[frame]) else continue
    if sounds[earlier..later].any(sound => not sound.is_closed and sound.start < sound.end) {
      run_together.push("line:{later + 1}: {frame + 1}")
    }
  }

  expect run_together == places_warned_of(outcome, "together")
}

// There's a warning wherever the mouth rests from one frame to the next though an open sound was
// spoken between the moments that they show, and nowhere else.
fn expect_at_rest_warnings(
  sounds: [Timed],
  shown: [Text],
  outcome: CommandResult,
  fps: Int,
  hold: Int,
  lead: Int = 0,
) {
  moments = List.filled_by(shown.size, frame => {
    first = frame - frame % hold
    (first + min(first + hold, shown.size) + 2 * lead) * 500
  })

  var lost = List<Text>()
  for frame in 1..shown.size {
    if shown[frame - 1] != "rest" or shown[frame] != "rest" { continue }
    word = sounds.find_where(sound => {
      not sound.is_closed
        and sound.start < sound.end
        and moments[frame - 1] < sound.start * fps <= moments[frame]
    })

    if word is some(at) { lost.push("line:{at + 1}: {frame + 1}") }
  }

  expect lost == places_warned_of(outcome, "don't open")
}

// The line and the frame of each warning that has this phrase.
fn places_warned_of(outcome: CommandResult, phrase: Str) -> List<Text> {
  outcome.stderr.lines().filter(warning => warning.contains(phrase)).map(warning => {
    words = warning.words().list()
    "{words[2]} {words[words.size - 1]}"
  })
}

fn is_about_lost_opening(warning: Str) -> Bool {
  warning.contains("together") or warning.contains("don't open")
}

fn expect_mixed_to_keep_the_rules(sounds: [Timed], fps: Int) {
  twos = run_on(sounds, "--fps {fps} --on twos")
  mixed = run_on(sounds, "--fps {fps} --on mixed")
  expect mixed.exit_code == 0
  before = shapes_shown(twos).words().map(shape => Text(shape))
  shown = shapes_shown(mixed).words().map(shape => Text(shape))
  expect shown.size == before.size and before.all(shape => shown.has(shape))
  expect shown.filter_map(shape => sounds.find_where(sound => sound.name == shape)).is_sorted()

  for frame, shape in shown {
    if shape == before[frame] { continue }
    first = frame - frame % 2
    if twos.stderr.contains("it replaces {shape} at frame {first + 1}\n") {
      expect shown[first..first + 2].has(before[frame])
      continue
    }

    // Any other sound that's back has one frame, and lies between the middles on either side.
    sound = sounds.first_where(sound => sound.name == shape) else panic("rest borrowed")
    expect not before.has(shape) and shown.count(other => other == shape) == 1
    expect (first - 1) * 1000 <= sound.start * fps and sound.end * fps <= (first + 3) * 1000
    if not sound.is_closed {
      for beside in [shown[frame - 1], shown[frame + 1]] {
        expect sounds.any(closure => closure.is_closed and closure.name == beside)
      }
    }
  }

  // The other warnings are those on twos, less the ones that were mended.
  remaining = twos.stderr.lines().filter(warning => {
    if is_about_lost_opening(warning) { return false }
    words = warning.words().list()
    if warning.contains("it replaces") {
      first = (words[words.size - 1].to_int() else panic("it ends with a frame")) - 1
      return not shown[first..min(first + 2, shown.size)].has(words[words.size - 4])
    }

    not warning.contains("no room for") or not shown.has(words[6])
  })

  expect mixed.stderr.lines().filter(warning => not is_about_lost_opening(warning)) == remaining
  expect_run_together_warnings(sounds, shown, mixed)
  expect_at_rest_warnings(sounds, shown, mixed, fps, 2)
}

// At 25 fps, a frame is 40 ms.
fn delayed(sounds: [Timed], frames: Int) -> List<Timed> {
  sounds.map(sound => Timed {
    ..sound,
    start: sound.start + 40 * frames,
    end: sound.end + 40 * frames,
  })
}

// The rows, and the warnings without the times that they quote from the file.
fn without_times(outcome: CommandResult) -> List<Text> {
  outcome.stdout.lines()[1..].map(row => Text(row)) + outcome.stderr.lines().map(warning => {
    warning.words().filter(word => not word.bytes[0].is_digit() or not word.contains("s")).join(" ")
  })
}
