// Worked examples of how the sheet and its warnings look, on ones and twos.
import server/scenarios { CommandResult }
import ../main { lipsync, shapes_shown }

test "the sheet has a row for each frame, on ones or on twos" with scenarios {
  on_ones = """
    5 frames at 24 fps, on ones

    Frame   Time  Shape  Sounds
        1  0.000  X
        2  0.042  MBP    M P
        3  0.083  MBP
        4  0.125  AI     AA
        5  0.167  AI

    """
  on_twos = """
    5 frames at 24 fps, on twos

    Frame   Time  Shape  Sounds
        1  0.000  MBP    M P
        2  0.042  MBP
        3  0.083  AI     AA
        4  0.125  AI
        5  0.167  AI

    """
  dialogue = "0.04 0.08 M\n0.08 0.12 P\n0.12 0.2 AA\n"
  expect lipsync(dialogue, "--fps 24") == CommandResult { stdout: on_ones }
  expect lipsync(dialogue, "--fps 24 --on twos") == CommandResult { stdout: on_twos }
}

test "the sheet shows what was borrowed, and a warning says what didn't fit" with scenarios {
  stdout = """
    4 frames at 24 fps, on twos

    Frame   Time  Shape  Sounds
        1  0.000  MBP    B (borrowed from AI)
        2  0.042  MBP
        3  0.083  AI     AA
        4  0.125  AI

    """
  stderr = "lipsync: warning: line:3: no room for P at 0.15s, so it's left out\n"
  dialogue = "0 0.01 B\n0.01 0.15 AA\n0.15 0.16 P\n"
  expect lipsync(dialogue, "--fps 24 --on twos") == CommandResult { stdout, stderr }
}

test "a replaced shape is marked on the sheet, and warnings come in order" with scenarios {
  stdout = """
    5 frames at 10 fps, on twos

    Frame   Time  Shape  Sounds
        1  0.000  O      OW
        2  0.100  O
        3  0.200  MBP    B (replaces X)
        4  0.300  MBP
        5  0.400  AI     AA

    """
  stderr = """
    lipsync: warning: line:2: no room for B at 0.2s, so it replaces X at frame 3
    lipsync: warning: line:4: no room for P at 0.49s, so it's left out

    """
  dialogue = "0 0.2 OW\n0.2 0.21 B\n0.4 0.49 AA\n0.49 0.5 P\n"
  expect lipsync(dialogue, "--fps 10 --on twos") == CommandResult { stdout, stderr }
}

test "warnings about the table come first, and then the dialogue's in order" with scenarios {
  dialogue = "0 0 OW\n0 0.1 M\n0.1 0.1 AA\n0.1 0.11 OW\n0.11 0.2 P\n0.2 0.2 OW\n"
  expect lipsync(dialogue, "--fps 10").stderr == """
    lipsync: warning: line:1: OW at 0s takes no time, so it's left out
    lipsync: warning: line:3: AA at 0.1s takes no time, so it's left out
    lipsync: warning: line:5: no room to open the lips before P at 0.11s, so two closures run together at frame 2
    lipsync: warning: line:6: OW at 0.2s takes no time, so it's left out

    """
  expect lipsync("0 0 OW\n0 0.1 AA\n", "--fps 10", table: "AI: AA\nO: OW\n").stderr == """
    lipsync: warning: table: no shape is marked (closed), so brief closures won't be kept
    lipsync: warning: line:1: OW at 0s takes no time, so it's left out

    """
}

test "the heading and the times keep a rate's decimals" with scenarios {
  dialogue = "0 10 AA\n"
  rows = lipsync(dialogue, "--fps 23.976").stdout.lines().map(row => Text(row))
  expect rows[0] == "240 frames at 23.976 fps, on ones"
  expect rows.last() == "  240  9.968  AI"
}

test "a warning about a closure of several sounds names the line of the first" with scenarios {
  dialogue = "# lamp\n0 0.08 AA\n\n0.08 0.09 M\n0.09 0.1 P\n"
  expect lipsync(dialogue, "--fps 10").stderr
    == "lipsync: warning: line:4: no room for M P at 0.08s, so it replaces AI at frame 1\n"
}

test "names line up in any script, and can't control the terminal" with scenarios {
  dialogue = "0 1 ɑ\n1 2 m\u{1b}\n"
  table = "大きい口: ɑ\nM\u{1b} (closed): m\u{1b}\n"
  expect lipsync(dialogue, "--fps 1", table).stdout.lines()[2..].join("\n") == """
    Frame   Time  Shape     Sounds
        1  0.000  大きい口  ɑ
        2  1.000  M\u{fffd}        m\u{fffd}
    """
}

test "a name in a warning can't control the terminal" with scenarios {
  dialogue = "0 0.9 AA\n0.9 1 m\u{1b}\n"
  table = "AI: AA\nM (closed): m\u{1b}\n"
  expect lipsync(dialogue, "--fps 1", table).stderr
    == "lipsync: warning: line:2: no room for m\\x1b at 0.9s, so it replaces AI at frame 1\n"
}
