fn parse_sample(text: Str) -> Dialogue {
  Dialogue(parse(text), shapes.parse("X (rest): sil\nMBP (closed): M B P\nAI: AA AE"))
}

fn cues_in(text: Str) -> List<Text> {
  parse_sample(text).cues.map(cue => "{show(cue.start)} {cue.mouth.shape}:{cue.sounds.join("+")}")
}

fn mistake_in(text: Str) -> Text {
  _ = parse_sample(text) catch e { return "{e.line else 0}: {e.message}" }
  "none"
}

test "gaps are filled with the resting mouth" {
  text = "0.5 0.6 B\n1 1.25 AA"
  expect cues_in(text) == ["0s X:", "0.5s MBP:B", "0.6s X:", "1s AI:AA"]
  expect parse_sample(text).length == 1.25
}

test "sounds in a row with one shape are one cue" {
  expect cues_in("0 1 AE\n1 2 M\n2 3 P\n4 5 sil") == ["0s AI:AE", "1s MBP:M+P", "3s X:sil"]
}

test "of the sounds that take no time, only closures are kept" {
  expect cues_in("0 1 AA\n1 1 sil\n1 2 AE\n2 2 P") == ["0s AI:AA+AE", "2s MBP:P"]
}

test "noise in a float's last digits makes no gap or overlap" {
  end = each("0.30000000000000004", "0.29999999999999993", "3e-1")
  expect cues_in("0 {end} AA\n0.3 1 M") == ["0s AI:AA", "0.3s MBP:M"]
}

test "one microsecond is no gap or overlap, but two are" {
  expect cues_in("0 {each("0.999999", "1.000001")} AA\n1 2 M") == ["0s AI:AA", "1s MBP:M"]
  expect cues_in("0 0.999998 AA\n1 2 M") == ["0s AI:AA", "0.999998s X:", "1s MBP:M"]
  expect mistake_in("0 1.000002 AA\n1 2 M")
    == "2: M starts at 1s, but the sound before it lasts until 1.000002s"
}

test "a sound that takes no time keeps its end" {
  expect cues_in("0 0 M\n0.000001 1 AA") == ["0s MBP:M", "0s X:", "0.000001s AI:AA"]
  expect mistake_in("1.000001 1.000001 M\n1 2 AA")
    == "2: AA starts at 1s, but the sound before it lasts until 1.000001s"
}

type Samples = Int where 1 <= it <= 4000

// Whole samples often fall just halfway between two microseconds, where noise decides the rounding.
test "sounds meet when a script writes each end as start + duration" (
  first: u16,
  durations: List<Samples>,
) {
  rate = each(8000.0, 16_000.0, 22_050.0, 44_100.0, 48_000.0, 96_000.0)
  has_six_places = each(false, true)
  var text = "", sample = Int(first)
  for duration in durations {
    start = F64(sample) / rate
    for time in [start, start + F64(duration) / rate] {
      text += if has_six_places { "{time.to_fixed(6)} " } else { "{time} " }
    }

    text += "AA\n"
    sample += duration
  }

  sounds = parse(text)
  expect sounds.size == durations.size
  for at in 1..sounds.size { expect sounds[at - 1].end == sounds[at].start }
}

test "a mistake is reported with its line" {
  expect mistake_in(each("0 1", "0 1 AA M"))
    == `1: expected a start, an end and a sound, as in "0.20 0.23 B"`
  expect mistake_in("1 0.5 AA") == "1: AA ends before it starts"
  expect mistake_in("0 1 AA\n0.9 2 M")
    == "2: M starts at 0.9s, but the sound before it lasts until 1s"
  expect mistake_in("2 3 AA\n0 1 M") == "2: M starts at 0s, but the sound before it lasts until 3s"
  expect mistake_in("0 1 AA\n1 2 K\n2 3 T\n3 4 K") == "2: the table has no shape for K, T"
  expect mistake_in(each("", "# empty", "0 0 M")) == "0: there's no sound that takes any time"
}

test "a time is a number of seconds from 0 up" {
  time = each("-1", "nan", "inf", "1e30", "0,5", "1s")
  expect mistake_in("{time} 1 AA") == "1: {time} isn't a time in seconds"
  expect mistake_in("0 {time} AA") == "1: {time} isn't a time in seconds"
}
