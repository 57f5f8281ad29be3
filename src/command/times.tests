// How the dialogue's times become frames, and when two sounds count as meeting.
import server/scenarios { CommandResult }
import ../main { lipsync, refusal, shapes_shown }
import ../model { Rate }

test "twos are still twos at 60 fps" with scenarios {
  stdout = """
    6 frames at 60 fps, on twos

    Frame   Time  Shape  Sounds
        1  0.000  AI     AA
        2  0.017  AI
        3  0.033  O      OW
        4  0.050  O
        5  0.067  O
        6  0.083  O

    """
  dialogue = "0 0.05 AA\n0.05 0.1 OW\n"
  expect lipsync(dialogue, "--fps 60 --on twos") == CommandResult { stdout }
}

test "on twos the shape changes only on odd frames, at any rate up to 120" with scenarios {
  rates = List.filled_by(120, below => "{below + 1}")
    + ["12.5", "23.976", "29.97", "47.952", "59.94", "119.88"]
  for rate in rates {
    // Each sound lasts about a frame and is the only one at that frame's start and middle.
    frame = 1.0 / (rate.to_float() else panic("it's a number"))
    var dialogue = "", start = 0.0
    for index, sound in ["AA", "OW", "sil", "AA", "OW", "M"] {
      end = (F64(index) + 0.9) * frame
      dialogue += "{start} {end} {sound}\n"
      start = end
    }

    expect shapes_shown(lipsync(dialogue, "--fps {rate} --on ones")) == "AI O X AI O MBP"
    expect shapes_shown(lipsync(dialogue, "--fps {rate} --on twos")) == "O O AI AI MBP MBP"
  }
}

test "a gap of one frame between two sounds shows the resting mouth" with scenarios {
  dialogue = "0 0.083 AA\n0.125 0.2 OW\n"
  expect shapes_shown(lipsync(dialogue, "--fps 24")) == "AI AI X O O"
}

test "a gap of 10 ms gets a whole drawing if it falls on its middle" with scenarios {
  stdout = """
    8 frames at 24 fps, on twos

    Frame   Time  Shape  Sounds
        1  0.000  AI     AA
        2  0.042  AI
        3  0.083  X
        4  0.125  X
        5  0.167  E      EY
        6  0.208  E
        7  0.250  E
        8  0.292  E

    """
  dialogue = "0 0.12 AA\n0.13 0.3 EY\n"
  expect lipsync(dialogue, "--fps 24 --on twos") == CommandResult { stdout }
}

test "rounding may drop a brief silence that's listed last" with scenarios {
  stdout = """
    8 frames at 24 fps, on twos

    Frame   Time  Shape  Sounds
        1  0.000  AI     AA
        2  0.042  AI
        3  0.083  AI
        4  0.125  AI
        5  0.167  AI
        6  0.208  AI
        7  0.250  AI
        8  0.292  AI

    """
  dialogue = "0 0.3 AA\n0.3 0.333 sil\n"
  expect lipsync(dialogue, "--fps 24 --on twos") == CommandResult { stdout }
}

test "a dialogue of exactly 16 frames gets 16" with scenarios {
  dialogue = "0 {each("0.6666666666666666", "0.666667")} AA\n"
  expect lipsync(dialogue, "--fps 24").stdout.lines()[0] == "16 frames at 24 fps, on ones"
}

test "a sound of exactly two frames gets a drawing on twos" with scenarios {
  start = each("0.041666666666666664", "0.041667")
  dialogue = "0 {start} AA\n{start} 0.125 OW\n0.125 0.25 AA\n"
  expect shapes_shown(lipsync(dialogue, "--fps 24 --on twos")) == "O O AI AI AI AI"
}

// How long a sound lasts, in halves of a frame.
type Halves = Int where 1 <= it <= 6

// The right sheet is worked out in whole numbers, with no seconds and so with no rounding.
test "times that fall on frames, or halfway between, give just those frames" (
  opening: Halves,
  others: List<Halves>,
  rate: Rate,
  on_twos: Bool,
  has_six_places: Bool,
) with scenarios {
  var edges: List<Int> = [0, opening]
  for halves in others { edges.push(edges[edges.size - 1] + halves) }
  times = edges.map(halves => {
    seconds = F64(halves * 500) / F64(rate.thousandths)
    if has_six_places { seconds.to_fixed(6) } else { "{seconds}" }
  })

  var dialogue = "", table = ""
  for sound in 0..=others.size {
    dialogue += "{times[sound]} {times[sound + 1]} s{sound}\n"
    table += "s{sound}: s{sound}\n"
  }

  (frames, hold) = (edges[edges.size - 1].ceil_div(2), if on_twos { 2 } else { 1 })
  expected = List.filled_by(frames, frame => {
    first = frame - frame % hold
    middle = first + min(first + hold, frames)
    "s{edges[..=others.size].count(start => start <= middle) - 1}"
  })

  outcome =
    lipsync(dialogue, "--fps {rate.text} --on {if on_twos { "twos" } else { "ones" }}", table)
  expect shapes_shown(outcome) == expected.join(" ")
}

test "a sound that ends a microsecond after the next one starts meets it" with scenarios {
  stdout = """
    8 frames at 24 fps, on twos

    Frame   Time  Shape  Sounds
        1  0.000  AI     AE
        2  0.042  AI
        3  0.083  MBP    M
        4  0.125  MBP
        5  0.167  E      IY
        6  0.208  E
        7  0.250  E
        8  0.292  E

    """
  dialogue = "0 0.1 AE\n0.1 0.18756250000000002 M\n0.1875625 0.3 IY\n"
  expect lipsync(dialogue, "--fps 24 --on twos") == CommandResult { stdout }
}

test "two closed sounds that are a microsecond apart are one closure" with scenarios {
  stdout = """
    8 frames at 24 fps, on twos

    Frame   Time  Shape  Sounds
        1  0.000  AI     AE
        2  0.042  AI
        3  0.083  MBP    M P
        4  0.125  MBP
        5  0.167  E      IY
        6  0.208  E
        7  0.250  E
        8  0.292  E

    """
  dialogue = "0 0.1 AE\n0.1 0.19393749999999998 M\n0.1939375 0.205 P\n0.205 0.3 IY\n"
  expect lipsync(dialogue, "--fps 24 --on twos") == CommandResult { stdout }
}

test "a sound that ends two microseconds after the next one starts is refused" with scenarios {
  dialogue = "0 0.100001 AE\n0.1 0.200002 M\n0.2 0.3 IY\n"
  expect lipsync(dialogue, "--fps 24 --on twos")
    == refusal(1, "line:3: IY starts at 0.2s, but the sound before it lasts until 0.200002s")
}

test "an open sound that's left with no time once it meets the next is warned of" with scenarios {
  dialogue = "0 0.1 AA\n0.1 0.100001 OW\n0.1 0.2 AA\n"
  outcome = lipsync(dialogue, "--fps 10")
  expect shapes_shown(outcome) == "AI AI"
  expect outcome.stderr == "lipsync: warning: line:2: OW at 0.1s takes no time, so it's left out\n"
}
