// Runs the real main on a simulated machine. The tests here are of its exit codes. Those of what it
// prints are in command/, and share the helpers at the top of this file.
import server/scenarios { CommandResult, run_command, start_command }

// AI is on two lines, whose sounds still have one shape.
const sample_table = """
  X (rest): sil
  MBP (closed): M B P
  FV (closed): F V
  AI: AA AE
  AI: AH
  E: EY IY
  O: OW
  etc: N T
  """

// Runs a scene on a new machine, which has the dialogue in "line" and the shapes in "table".
fn with_files(dialogue: [u8], table: [u8], scene: fn()) {
  scenarios.run(main, autostart: false, files: [("line", dialogue), ("table", table)], scene)
}

pub fn lipsync(dialogue: [u8], options: Str, table: [u8] = sample_table) -> CommandResult {
  var outcome = CommandResult {}
  with_files(dialogue, table, () => { outcome = run_command("line --shapes table {options}") })
  outcome
}

pub fn refusal(exit_code: u8, message: Str) -> CommandResult {
  CommandResult { exit_code, stderr: "lipsync: {message}\n" }
}

// The shape of each frame.
pub fn shapes_shown(outcome: CommandResult) -> Text {
  outcome.stdout.lines()[3..].map(row => row.words().list()[2]).join(" ")
}

// The warnings, without what they all begin with.
pub fn warnings_given(outcome: CommandResult) -> List<Text> {
  outcome.stderr.lines().map(row => Text(row.trim_prefix("lipsync: warning: ")))
}

test "the sheet has a row for each frame, on ones or on twos" with scenarios {
  on_ones = """
    5 frames at 24 fps, on ones

    Frame   Time  Shape  Sounds
        1  0.000  X
        2  0.042  MBP    M P
        3  0.083  MBP
        4  0.125  AI     AA
        5  0.167  AI

    """
  on_twos = """
    5 frames at 24 fps, on twos

    Frame   Time  Shape  Sounds
        1  0.000  MBP    M P
        2  0.042  MBP
        3  0.083  AI     AA
        4  0.125  AI
        5  0.167  AI

    """
  dialogue = "0.04 0.08 M\n0.08 0.12 P\n0.12 0.2 AA\n"
  expect lipsync(dialogue, "--fps 24") == CommandResult { stdout: on_ones }
  expect lipsync(dialogue, "--fps 24 --on twos") == CommandResult { stdout: on_twos }
}

test "the sheet shows what was borrowed, and a warning says what didn't fit" with scenarios {
  stdout = """
    4 frames at 24 fps, on twos

    Frame   Time  Shape  Sounds
        1  0.000  MBP    B (borrowed from AI)
        2  0.042  MBP
        3  0.083  AI     AA
        4  0.125  AI

    """
  stderr = "lipsync: warning: line:3: no room for P at 0.15s, so it's left out\n"
  dialogue = "0 0.01 B\n0.01 0.15 AA\n0.15 0.16 P\n"
  expect lipsync(dialogue, "--fps 24 --on twos") == CommandResult { stdout, stderr }
}

test "a replaced shape is marked on the sheet, and warnings come in order" with scenarios {
  stdout = """
    5 frames at 10 fps, on twos

    Frame   Time  Shape  Sounds
        1  0.000  O      OW
        2  0.100  O
        3  0.200  MBP    B (replaces X)
        4  0.300  MBP
        5  0.400  AI     AA

    """
  stderr = """
    lipsync: warning: line:2: no room for B at 0.2s, so it replaces X at frame 3
    lipsync: warning: line:4: no room for P at 0.49s, so it's left out

    """
  dialogue = "0 0.2 OW\n0.2 0.21 B\n0.4 0.49 AA\n0.49 0.5 P\n"
  expect lipsync(dialogue, "--fps 10 --on twos") == CommandResult { stdout, stderr }
}

test "closures that run together get a warning" with scenarios {
  stdout = """
    12 frames at 24 fps, on twos

    Frame   Time  Shape  Sounds
        1  0.000  MBP    B
        2  0.042  MBP
        3  0.083  MBP
        4  0.125  MBP
        5  0.167  MBP    B
        6  0.208  MBP
        7  0.250  MBP
        8  0.292  MBP
        9  0.333  E      IY
       10  0.375  E
       11  0.417  E
       12  0.458  E

    """
  stderr = """
    lipsync: warning: line:3: no room to open the lips before B at 0.205s, so two closures run together at frame 5

    """
  dialogue = "0 0.14 B\n0.14 0.205 EY\n0.205 0.33 B\n0.33 0.5 IY\n"
  expect lipsync(dialogue, "--fps 24 --on twos") == CommandResult { stdout, stderr }
}

test "a closure that borrows from another can run together with it" with scenarios {
  stdout = """
    4 frames at 10 fps, on ones

    Frame   Time  Shape  Sounds
        1  0.000  MBP    M
        2  0.100  MBP    M P (borrowed from MBP)
        3  0.200  O      OW
        4  0.300  O

    """
  stderr = """
    lipsync: warning: line:3: no room to open the lips before M P at 0.22s, so two closures run together at frame 2

    """
  dialogue = "0 0.2 M\n0.2 0.22 AH\n0.22 0.23 M\n0.23 0.24 P\n0.24 0.4 OW\n"
  expect lipsync(dialogue, "--fps 10 --on ones") == CommandResult { stdout, stderr }
}

test "closures of two shapes run together across one that's left out" with scenarios {
  stdout = """
    3 frames at 10 fps, on ones

    Frame   Time  Shape  Sounds
        1  0.000  MBP    M
        2  0.100  FV     F
        3  0.200  O      OW

    """
  stderr = """
    lipsync: warning: line:3: no room for P at 0.11s, so it's left out
    lipsync: warning: line:5: no room to open the lips before F at 0.13s, so two closures run together at frame 2

    """
  dialogue = "0 0.1 M\n0.1 0.11 AA\n0.11 0.12 P\n0.12 0.13 AA\n0.13 0.2 F\n0.2 0.3 OW\n"
  expect lipsync(dialogue, "--fps 10 --on ones") == CommandResult { stdout, stderr }
}

test "closures with only silence between them get no warning" with scenarios {
  stdout = """
    5 frames at 10 fps, on ones

    Frame   Time  Shape  Sounds
        1  0.000  MBP    M
        2  0.100  FV     F
        3  0.200  FV     V
        4  0.300  MBP    B
        5  0.400  O      OW

    """
  dialogue = "0 0.1 M\n0.1 0.2 F\n0.21 0.3 V\n0.3 0.31 sil\n0.31 0.4 B\n0.4 0.4 sil\n0.4 0.41 EY\n0.41 0.5 OW\n"
  expect lipsync(dialogue, "--fps 10 --on ones") == CommandResult { stdout }
}

test "each open sound in a track of point labels gets a warning" with scenarios {
  stdout = """
    9 frames at 24 fps, on twos

    Frame   Time  Shape  Sounds
        1  0.000  X
        2  0.042  X
        3  0.083  MBP    M (borrowed from X)
        4  0.125  MBP
        5  0.167  X
        6  0.208  X
        7  0.250  MBP    B (borrowed from X)
        8  0.292  MBP
        9  0.333  X

    """
  stderr = """
    lipsync: warning: line:2: EY at 0.18s takes no time, so it's left out
    lipsync: warning: line:4: IY at 0.34s takes no time, so it's left out

    """
  dialogue = "0.1 0.1 M\n0.18 0.18 EY\n0.32 0.32 B\n0.34 0.34 IY\n"
  expect lipsync(dialogue, "--fps 24 --on twos") == CommandResult { stdout, stderr }
}

test "an open sound that takes no time doesn't part two closures" with scenarios {
  stdout = """
    3 frames at 10 fps, on ones

    Frame   Time  Shape  Sounds
        1  0.000  MBP    M
        2  0.100  FV     F
        3  0.200  O      OW

    """
  stderr = """
    lipsync: warning: line:2: AA at 0.1s takes no time, so it's left out

    """
  dialogue = "0 0.1 M\n0.1 0.1 AA\n0.1 0.2 F\n0.2 0.3 OW\n"
  expect lipsync(dialogue, "--fps 10 --on ones") == CommandResult { stdout, stderr }
}

test "warnings about the table come first, and then the dialogue's in order" with scenarios {
  dialogue = "0 0 OW\n0 0.1 M\n0.1 0.1 AA\n0.1 0.11 OW\n0.11 0.2 P\n0.2 0.2 OW\n"
  expect lipsync(dialogue, "--fps 10").stderr == """
    lipsync: warning: line:1: OW at 0s takes no time, so it's left out
    lipsync: warning: line:3: AA at 0.1s takes no time, so it's left out
    lipsync: warning: line:5: no room to open the lips before P at 0.11s, so two closures run together at frame 2
    lipsync: warning: line:6: OW at 0.2s takes no time, so it's left out

    """
  expect lipsync("0 0 OW\n0 0.1 AA\n", "--fps 10", table: "AI: AA\nO: OW\n").stderr == """
    lipsync: warning: table: no shape is marked (closed), so brief closures won't be kept
    lipsync: warning: line:1: OW at 0s takes no time, so it's left out

    """
}

test "a dialogue that's refused gets only its error" with scenarios {
  expect lipsync("0 0 AA\n", "--fps 24") == refusal(1, "line: there's no sound that takes any time")
  expect lipsync("0 0 AA\n0 1 K\n", "--fps 24")
    == refusal(1, "line:2: the table has no shape for K")
  expect lipsync("0 0 AA\n0 9e12 AA\n", "--fps 9e12")
    == refusal(1, "the sheet would have too many frames to count")
}

test "an opening that's lost between two pauses gets a warning" with scenarios {
  rows = """
    Frame   Time  Shape  Sounds
        1  0.000  X
        2  0.042  X
        3  0.083  X
        4  0.125  X
        5  0.167  X      sil
        6  0.208  X
        7  0.250  X
        8  0.292  X

    """
  stderr = """
    lipsync: warning: line:1: no room for OW at 0.13s, so the lips don't open before frame 5

    """
  (on, heading) = each(("twos", "on twos"), ("mixed", "on twos, with 0 pairs on ones"))
  stdout = "8 frames at 24 fps, {heading}\n\n{rows}"
  dialogue = "0.13 0.205 OW\n0.205 0.33 sil\n"
  expect lipsync(dialogue, "--fps 24 --on {on}") == CommandResult { stdout, stderr }
}

const shared_rest_table = "MBP (rest): sil\nMBP (closed): M B P\nAI: AA\nE: EY\n"

test "an opening lost between a pause and a closure of its shape gets a warning" with scenarios {
  stdout = """
    10 frames at 24 fps, on twos

    Frame   Time  Shape  Sounds
        1  0.000  MBP    M
        2  0.042  MBP
        3  0.083  MBP
        4  0.125  MBP
        5  0.167  MBP
        6  0.208  MBP
        7  0.250  MBP    B
        8  0.292  MBP
        9  0.333  E      EY
       10  0.375  E

    """
  stderr = """
    lipsync: warning: line:2: no room for AA at 0.13s, so the lips don't open before frame 5

    """
  dialogue = "0 0.13 M\n0.13 0.2 AA\n0.22 0.3 B\n0.3 0.4 EY\n"
  expect lipsync(dialogue, "--fps 24 --on twos", shared_rest_table)
    == CommandResult { stdout, stderr }
}

test "the warning of an opening lost at rest names the first, with all its sounds" with scenarios {
  dialogue = "0.16 0.17 AA\n0.17 0.18 AH\n0.19 0.24 OW\n0.24 0.4 sil\n"
  expect warnings_given(lipsync(dialogue, "--fps 10"))
    == ["line:1: no room for AA AH at 0.16s, so the lips don't open before frame 3"]
}

test "an opening lost between a pause and a lead's closing silence gets a warning" with scenarios {
  expect warnings_given(lipsync("0.36 0.4 OW\n", "--fps 10 --lead 1"))
    == ["line:1: no room for OW at 0.36s, so the lips don't open before frame 4"]
}

test "an opening can be warned of both as replaced and as lost at rest" with scenarios {
  expect warnings_given(lipsync("0.1 0.19 AA\n0.19 0.2 B\n", "--fps 10", shared_rest_table)) == [
    "line:1: no room for AA at 0.1s, so the lips don't open before frame 2",
    "line:2: no room for B at 0.19s, so it replaces AI at frame 2",
  ]
}

test "an opening is only lost at rest if the resting shape is on both its sides" with scenarios {
  dialogue = each(
    "0 0.2 M\n0.2 0.22 AA\n0.22 0.4 sil\n",
    "0.2 0.22 AA\n0.22 0.4 OW\n",
    "0 0.02 AA\n0.02 0.4 sil\n",
    "0.38 0.4 AA\n",
  )
  expect warnings_given(lipsync(dialogue, "--fps 10")).is_empty()
}

test "a closure after a pause is kept when one shape serves for both" with scenarios {
  dialogue = "0 0.2 AA\n0.21 0.22 P\n0.22 0.4 AA\n"
  table = "A (rest):\nA (closed): P\nAI: AA\n"
  expect shapes_shown(lipsync(dialogue, "--fps 10", table)) == "AI A AI AI"
}

test "the heading and the times keep a rate's decimals" with scenarios {
  dialogue = "0 10 AA\n"
  rows = lipsync(dialogue, "--fps 23.976").stdout.lines().map(row => Text(row))
  expect rows[0] == "240 frames at 23.976 fps, on ones"
  expect rows.last() == "  240  9.968  AI"
}

test "a warning about a closure of several sounds names the line of the first" with scenarios {
  dialogue = "# lamp\n0 0.08 AA\n\n0.08 0.09 M\n0.09 0.1 P\n"
  expect lipsync(dialogue, "--fps 10").stderr
    == "lipsync: warning: line:4: no room for M P at 0.08s, so it replaces AI at frame 1\n"
}

test "files whose lines end with CR alone give the same sheet" with scenarios {
  with_cr = "0 0.2 AA # first\r0.2 0.21 P\r0.21 0.4 OW\r"
  expect shapes_shown(lipsync(with_cr, "--fps 10")) == "AI MBP O O"

  with_lf = "0 0.2 AA\n0.2 0.21 P\n0.21 0.4 OW\n"
  table = "MBP (closed): M B P\rAI: AA\rO: OW\r"
  expect shapes_shown(lipsync(with_lf, "--fps 10", table)) == "AI MBP O O"
}

const example_dialogue: [u8] = embed "../example/maybe.txt"
const example_table: [u8] = embed "../example/shapes.txt"

test "the example keeps the B of \"maybe\"" with scenarios {
  outcome = lipsync(example_dialogue, "--fps 24 --on twos", example_table)
  expect outcome.stderr == ""
  expect shapes_shown(outcome) == "rest rest MBP MBP E E MBP MBP E E etc etc AI AI AI AI"
}

test "names line up in any script, and can't control the terminal" with scenarios {
  dialogue = "0 1 ɑ\n1 2 m\u{1b}\n"
  table = "大きい口: ɑ\nM\u{1b} (closed): m\u{1b}\n"
  expect lipsync(dialogue, "--fps 1", table).stdout.lines()[2..].join("\n") == """
    Frame   Time  Shape     Sounds
        1  0.000  大きい口  ɑ
        2  1.000  M\u{fffd}        m\u{fffd}
    """
}

test "a name in a warning can't control the terminal" with scenarios {
  dialogue = "0 0.9 AA\n0.9 1 m\u{1b}\n"
  table = "AI: AA\nM (closed): m\u{1b}\n"
  expect lipsync(dialogue, "--fps 1", table).stderr
    == "lipsync: warning: line:2: no room for m\\x1b at 0.9s, so it replaces AI at frame 1\n"
}

test "a table with no closed shape gets a warning" with scenarios {
  dialogue = "0 1 M\n"
  table = "MBP: M\n"
  outcome = lipsync(dialogue, "--fps 1", table)
  expect outcome.exit_code == 0
  expect outcome.stderr
    == "lipsync: warning: table: no shape is marked (closed), so brief closures won't be kept\n"
}

test "a mark with no brackets gets a warning" with scenarios {
  stdout = """
    5 frames at 24 fps, on ones

    Frame   Time  Shape       Sounds
        1  0.000  AI          AA
        2  0.042  AI
        3  0.083  AI
        4  0.125  AI          AA
        5  0.167  AI

    """
  stderr = """
    lipsync: warning: table:1: MBP closed isn't marked (closed), so its brief sounds won't be kept

    """
  dialogue = "0 0.11 AA\n0.11 0.12 M\n0.12 0.2 AA\n"
  table = "MBP closed: M B P\nFV (closed): F V\nAI: AA\n"
  expect lipsync(dialogue, "--fps 24 --on ones", table) == CommandResult { stdout, stderr }
}

table NameWord | text: Str      | says_closed: Bool {
  plain        | "MBP"          | false
  lower        | "closed"       | true
  title        | "Closed"       | true
  upper        | "CLOSED"       | true
  hyphenated   | "teeth-closed" | false
  longer       | "enclosed"     | false
}

data TableLine { first: NameWord, others: List<NameWord>, is_marked: Bool, follows_comment: Bool }

test "a line that says closed in its name is marked so, or is warned of first" (
  lines: List<TableLine>,
) with scenarios {
  var table = "AI: AA\n", number = 1, expected = List<Text>()
  for index, line in lines {
    words = [line.first] + line.others
    name = "{words.map(word => word.text).join(" ")} {index}"
    if line.follows_comment { table += "# closed\n" }
    number += if line.follows_comment { 2 } else { 1 }
    table += "{name} {if line.is_marked { "(closed)" } else { "" }}: s{index} # closed\n"
    if not line.is_marked and words.any(word => word.says_closed) {
      expected.push(
        "table:{number}: {name} isn't marked (closed), so its brief sounds won't be kept"
      )
    }
  }

  if not lines.any(line => line.is_marked) {
    expected.push("table: no shape is marked (closed), so brief closures won't be kept")
  }

  expected.push("line:1: AA at 0s takes no time, so it's left out")
  expect warnings_given(lipsync("0 0 AA\n0 0.2 AA\n", "--fps 10", table)) == expected
}

test "a colon in a shape's name is refused" with scenarios {
  message = "a shape's name can't have a colon; if this colon ends the name, put a space after it"
  dialogue = "0 0.1 AA\n0.1 0.2 OW\n"
  table = "MBP (closed): M\nmouth:AI: AA\nmouth:O: OW\n"
  expect lipsync(dialogue, "--fps 24 --on ones", table) == refusal(1, "table:2: {message}")
}

test "a colon in a sound or a comment is accepted" with scenarios {
  stdout = """
    12 frames at 24 fps, on twos

    Frame   Time  Shape         Sounds
        1  0.000  MBP           M
        2  0.042  MBP
        3  0.083  MBP
        4  0.125  MBP
        5  0.167  X
        6  0.208  X
        7  0.250  AI            a:
        8  0.292  AI
        9  0.333  AI
       10  0.375  AI
       11  0.417  teeth-closed  S
       12  0.458  teeth-closed

    """
  table = "X (rest): sil\nMBP (closed): M\nAI: a: A:\nO:OW # round: as in go\nteeth-closed: S\n"
  dialogue = "0 0.13 M\n0.13 0.2 OW\n0.26 0.4 a:\n0.4 0.5 S\n"
  expect lipsync(dialogue, "--fps 24 --on twos", table) == CommandResult { stdout }
}

test "a table with a miswritten mark prints no sheet" with scenarios {
  line = each("MBP: M B P (Closed)", "MBP [closed]: M B P", "MBP (closed): P\nX: sil (rest)")
  dialogue = "0 0.2 AA\n0.2 0.21 P\n0.21 0.4 AA\n0.6 0.7 AA\n"
  table = "F (closed): F\nAI: AA\n{line}\n"
  expect lipsync(dialogue, "--fps 10", table) is CommandResult { exit_code: 1, stdout: "", .. }
}

test "a mistake in a file names the file, and prints no sheet" with scenarios {
  expect lipsync("0 1 AA\n1 2 K\n", "--fps 24")
    == refusal(1, "line:2: the table has no shape for K")
  expect lipsync("", "--fps 24") == refusal(1, "line: there's no sound that takes any time")
  expect lipsync("0 9e12 AA", "--fps 9e12")
    == refusal(1, "the sheet would have too many frames to count")
  expect lipsync("0 9e12 AA", "--fps 24", table: ": AA")
    == refusal(1, "table:1: the shape has no name")
}

test "a wrong option or a missing file exits with 2" with scenarios {
  dialogue = "0 1 AA\n"
  for options in ["", "--fps 0", "--fps -24", "--fps fast", "--fps 24 --on threes"] {
    expect lipsync(dialogue, options) is CommandResult { exit_code: 2, stdout: "", .. }
  }

  with_files(dialogue, sample_table, () => {
    expect run_command("x --shapes table --fps 24") == refusal(2, `"x": no such file or folder`)
  })
}

test "a reader that goes away ends the tool with 141" with scenarios {
  with_files("0 1 AA\n", sample_table, () => {
    process = start_command("line --shapes table --fps 24")
    process.close_output()
    expect process.wait_for_exit(1m) == 141
  })
}
