// What the command makes of a table of shapes, and of files with other line ends.
import server/scenarios { CommandResult }
import ../main { lipsync, refusal, shapes_shown, warnings_given }

test "a closure after a pause is kept when one shape serves for both" with scenarios {
  dialogue = "0 0.2 AA\n0.21 0.22 P\n0.22 0.4 AA\n"
  table = "A (rest):\nA (closed): P\nAI: AA\n"
  expect shapes_shown(lipsync(dialogue, "--fps 10", table)) == "AI A AI AI"
}

test "files whose lines end with CR alone give the same sheet" with scenarios {
  with_cr = "0 0.2 AA # first\r0.2 0.21 P\r0.21 0.4 OW\r"
  expect shapes_shown(lipsync(with_cr, "--fps 10")) == "AI MBP O O"

  with_lf = "0 0.2 AA\n0.2 0.21 P\n0.21 0.4 OW\n"
  table = "MBP (closed): M B P\rAI: AA\rO: OW\r"
  expect shapes_shown(lipsync(with_lf, "--fps 10", table)) == "AI MBP O O"
}

test "a dialogue may have tabs and comments, and its table other line ends" with scenarios {
  stdout = """
    6 frames at 23.976 fps, on ones

    Frame   Time  Shape  Sounds
        1  0.000  rest
        2  0.042  MBP    M
        3  0.083  MBP
        4  0.125  AI     AA
        5  0.167  AI
        6  0.209  AI

    """
  dialogue = "# ma\r0.05\t0.13\tM\r0.13\t0.25\tAA # held\r"
  table = "MBP (closed): M\r\nAI: AA\r\n"
  expect lipsync(dialogue, "--fps 23.976 --on ones", table) == CommandResult { stdout }
}

test "a table with no closed shape gets a warning" with scenarios {
  dialogue = "0 1 M\n"
  table = "MBP: M\n"
  outcome = lipsync(dialogue, "--fps 1", table)
  expect outcome.exit_code == 0
  expect outcome.stderr
    == "lipsync: warning: table: no shape is marked (closed), so brief closures won't be kept\n"
}

test "a table with no closed shape still gets its sheet" with scenarios {
  stdout = """
    3 frames at 10 fps, on ones

    Frame   Time  Shape  Sounds
        1  0.000  MBP    M
        2  0.100  AI     AA
        3  0.200  AI

    """
  stderr = """
    lipsync: warning: table: no shape is marked (closed), so brief closures won't be kept

    """
  dialogue = "0 0.1 M\n0.1 0.3 AA\n"
  table = "MBP: M\nAI: AA\n"
  expect lipsync(dialogue, "--fps 10 --on ones", table) == CommandResult { stdout, stderr }
}

test "a mark with no brackets gets a warning" with scenarios {
  stdout = """
    5 frames at 24 fps, on ones

    Frame   Time  Shape       Sounds
        1  0.000  AI          AA
        2  0.042  AI
        3  0.083  AI
        4  0.125  AI          AA
        5  0.167  AI

    """
  stderr = """
    lipsync: warning: table:1: MBP closed isn't marked (closed), so its brief sounds won't be kept

    """
  dialogue = "0 0.11 AA\n0.11 0.12 M\n0.12 0.2 AA\n"
  table = "MBP closed: M B P\nFV (closed): F V\nAI: AA\n"
  expect lipsync(dialogue, "--fps 24 --on ones", table) == CommandResult { stdout, stderr }
}

table NameWord | text: Str      | says_closed: Bool {
  plain        | "MBP"          | false
  lower        | "closed"       | true
  title        | "Closed"       | true
  upper        | "CLOSED"       | true
  hyphenated   | "teeth-closed" | false
  longer       | "enclosed"     | false
}

data TableLine { first: NameWord, others: List<NameWord>, is_marked: Bool, follows_comment: Bool }

test "a line that says closed in its name is marked so, or is warned of first" (
  lines: List<TableLine>,
) with scenarios {
  var table = "AI: AA\n", number = 1, expected = List<Text>()
  for index, line in lines {
    words = [line.first] + line.others
    name = "{words.map(word => word.text).join(" ")} {index}"
    if line.follows_comment { table += "# closed\n" }
    number += if line.follows_comment { 2 } else { 1 }
    table += "{name} {if line.is_marked { "(closed)" } else { "" }}: s{index} # closed\n"
    if not line.is_marked and words.any(word => word.says_closed) {
      expected.push(
        "table:{number}: {name} isn't marked (closed), so its brief sounds won't be kept"
      )
    }
  }

  if not lines.any(line => line.is_marked) {
    expected.push("table: no shape is marked (closed), so brief closures won't be kept")
  }

  expected.push("line:1: AA at 0s takes no time, so it's left out")
  expect warnings_given(lipsync("0 0 AA\n0 0.2 AA\n", "--fps 10", table)) == expected
}

test "a colon in a shape's name is refused" with scenarios {
  message = "a shape's name can't have a colon; if this colon ends the name, put a space after it"
  dialogue = "0 0.1 AA\n0.1 0.2 OW\n"
  table = "MBP (closed): M\nmouth:AI: AA\nmouth:O: OW\n"
  expect lipsync(dialogue, "--fps 24 --on ones", table) == refusal(1, "table:2: {message}")
}

test "a colon in a sound or a comment is accepted" with scenarios {
  stdout = """
    12 frames at 24 fps, on twos

    Frame   Time  Shape         Sounds
        1  0.000  MBP           M
        2  0.042  MBP
        3  0.083  MBP
        4  0.125  MBP
        5  0.167  X
        6  0.208  X
        7  0.250  AI            a:
        8  0.292  AI
        9  0.333  AI
       10  0.375  AI
       11  0.417  teeth-closed  S
       12  0.458  teeth-closed

    """
  table = "X (rest): sil\nMBP (closed): M\nAI: a: A:\nO:OW # round: as in go\nteeth-closed: S\n"
  dialogue = "0 0.13 M\n0.13 0.2 OW\n0.26 0.4 a:\n0.4 0.5 S\n"
  expect lipsync(dialogue, "--fps 24 --on twos", table) == CommandResult { stdout }
}

test "a table with a miswritten mark prints no sheet" with scenarios {
  line = each("MBP: M B P (Closed)", "MBP [closed]: M B P", "MBP (closed): P\nX: sil (rest)")
  dialogue = "0 0.2 AA\n0.2 0.21 P\n0.21 0.4 AA\n0.6 0.7 AA\n"
  table = "F (closed): F\nAI: AA\n{line}\n"
  expect lipsync(dialogue, "--fps 10", table) is CommandResult { exit_code: 1, stdout: "", .. }
}

test "a mark after the colon is refused, with its line" with scenarios {
  message = `(closed) goes before the colon, written as in "MBP (closed): M B P"`
  table = "AI: AA\nMBP: M B P (closed)\n"
  expect lipsync("0 0.1 M\n0.1 0.3 AA\n", "--fps 24", table) == refusal(1, "table:2: {message}")
}

test "all the sounds that the table lacks are named, at the line of the first" with scenarios {
  dialogue = "0 0.1 M\n0.1 0.2 AA1\n0.2 0.3 K\n"
  expect lipsync(dialogue, "--fps 24") == refusal(1, "line:2: the table has no shape for AA1, K")
}
