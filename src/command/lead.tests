// Worked examples of --lead.
import server/scenarios { CommandResult }
import ../main { lipsync, shapes_shown }

test "with a lead, each drawing shows what's spoken that many frames later" with scenarios {
  stdout = """
    16 frames at 24 fps, on ones, 2 frames ahead

    Frame   Time  Shape  Sounds
        1  0.000  MBP    M
        2  0.042  MBP
        3  0.083  E      EY
        4  0.125  E
        5  0.167  E
        6  0.208  MBP    B (borrowed from E)
        7  0.250  E      IY
        8  0.292  E
        9  0.333  etc    N
       10  0.375  etc
       11  0.417  AI     AA
       12  0.458  AI
       13  0.500  AI
       14  0.542  AI
       15  0.583  X
       16  0.625  X

    """
  dialogue = "0.10 0.18 M\n0.18 0.32 EY\n0.32 0.335 B\n0.335 0.42 IY\n0.42 0.50 N\n0.50 0.66 AA\n"
  expect lipsync(dialogue, "--fps 24 --on ones --lead 2") == CommandResult { stdout }
}

test "on twos, a lead leaves the pairs where they are" with scenarios {
  stdout = """
    16 frames at 24 fps, on twos, 1 frame ahead

    Frame   Time  Shape  Sounds
        1  0.000  X
        2  0.042  X
        3  0.083  MBP    M
        4  0.125  MBP
        5  0.167  E      EY
        6  0.208  E
        7  0.250  MBP    B
        8  0.292  MBP
        9  0.333  E      IY
       10  0.375  E
       11  0.417  AI     AA
       12  0.458  AI
       13  0.500  AI
       14  0.542  AI
       15  0.583  X
       16  0.625  X

    """
  dialogue = "0.10 0.18 M\n0.18 0.32 EY\n0.32 0.335 B\n0.335 0.42 IY\n0.42 0.50 N\n0.50 0.66 AA\n"
  expect lipsync(dialogue, "--fps 24 --on twos --lead 1") == CommandResult { stdout }
}

test "sounds with one shape count as one across the end of the lead" with scenarios {
  stdout = """
    8 frames at 25 fps, on ones, 2 frames ahead

    Frame   Time  Shape  Sounds
        1  0.000  etc    N T
        2  0.040  etc
        3  0.080  O      OW
        4  0.120  O
        5  0.160  O
        6  0.200  O
        7  0.240  X
        8  0.280  X

    """
  dialogue = "0 0.06 IY\n0.06 0.08 N\n0.08 0.17 T\n0.17 0.32 OW\n"
  expect lipsync(dialogue, "--fps 25 --on ones --lead 2") == CommandResult { stdout }
}

test "with a lead, a closure at the end borrows from the closing silence" with scenarios {
  stdout = """
    8 frames at 25 fps, on ones, 3 frames ahead

    Frame   Time  Shape  Sounds
        1  0.000  AI     AH
        2  0.040  AI
        3  0.080  etc    T
        4  0.120  etc
        5  0.160  AI     AA
        6  0.200  MBP    P (borrowed from X)
        7  0.240  X
        8  0.280  X

    """
  dialogue = "0.12 0.2 AH\n0.2 0.27 T\n0.27 0.31 AA\n0.31 0.32 P\n"
  expect lipsync(dialogue, "--fps 25 --on ones --lead 3") == CommandResult { stdout }
}

test "with a lead, a warning has the file's time and the sheet's frame" with scenarios {
  stdout = """
    10 frames at 24 fps, on twos, 2 frames ahead

    Frame   Time  Shape  Sounds
        1  0.000  etc    N
        2  0.042  etc
        3  0.083  MBP    B (replaces E)
        4  0.125  MBP
        5  0.167  E      IY
        6  0.208  E
        7  0.250  etc    T
        8  0.292  etc
        9  0.333  X
       10  0.375  X

    """
  stderr = "lipsync: warning: line:3: no room for B at 0.243s, so it replaces E at frame 3\n"
  dialogue = "0.083 0.173 N\n0.173 0.243 EY\n0.243 0.273 B\n0.273 0.353 IY\n0.353 0.413 T\n"
  expect lipsync(dialogue, "--fps 24 --on twos --lead 2") == CommandResult { stdout, stderr }
}

test "mixed works with a lead, which comes last in the heading" with scenarios {
  stdout = """
    12 frames at 24 fps, on twos, with 1 pair on ones, 1 frame ahead

    Frame   Time  Shape  Sounds
        1  0.000  MBP    B
        2  0.042  MBP
        3  0.083  MBP
        4  0.125  E      EY (borrowed from MBP)
        5  0.167  MBP    B
        6  0.208  MBP
        7  0.250  MBP
        8  0.292  MBP
        9  0.333  E      IY
       10  0.375  E
       11  0.417  X
       12  0.458  X

    """
  dialogue = "0.04 0.18 B\n0.18 0.245 EY\n0.245 0.37 B\n0.37 0.5 IY\n"
  expect lipsync(dialogue, "--fps 24 --on mixed --lead 1") == CommandResult { stdout }
}

test "a lead of 0 isn't in the heading" with scenarios {
  stdout = """
    5 frames at 25 fps, on twos

    Frame   Time  Shape  Sounds
        1  0.000  etc    N
        2  0.040  etc
        3  0.080  O      OW
        4  0.120  O
        5  0.160  O

    """
  dialogue = "0 0.08 N\n0.08 0.2 OW\n"
  expect lipsync(dialogue, "--fps 25 --on twos --lead 0") == CommandResult { stdout }
}

test "a long name for the resting shape widens its column only if there's silence" with scenarios {
  (dialogue, table) = ("0 0.2 AA\n", "relaxed (rest):\nAI: AA\n")
  expect lipsync(dialogue, "--fps 10", table).stdout.lines()[3] == "    1  0.000  AI     AA"
  expect lipsync(dialogue, "--fps 10 --lead 1", table).stdout.lines()[3]
    == "    1  0.000  AI       AA"
}

test "a lead is a whole number from 0 to 100" with scenarios {
  dialogue = "0 0.2 AA\n"
  expect shapes_shown(lipsync(dialogue, "--fps 10 --lead 100")) == "X X"
  for lead in ["1.5", "2.0", "-1", "101", "1e1", "0x2", "two", "99999999999999999999", ""] {
    outcome = lipsync(dialogue, "--fps 25 --on twos --lead {lead}")
    expect outcome is CommandResult { exit_code: 2, stdout: "", .. }
    expect outcome.stderr.contains("--lead")
  }
}

test "a closure that's over within the lead is left out, with a warning" with scenarios {
  stdout = """
    8 frames at 24 fps, on ones, 2 frames ahead

    Frame   Time  Shape  Sounds
        1  0.000  AI     AA
        2  0.042  AI
        3  0.083  AI
        4  0.125  AI
        5  0.167  AI
        6  0.208  AI
        7  0.250  X
        8  0.292  X

    """
  stderr = """
    lipsync: warning: line:1: no room for M at 0s, which the lead puts before frame 1, so it's left out

    """
  dialogue = "0 0.07 M\n0.07 0.3 AA\n"
  expect lipsync(dialogue, "--fps 24 --on ones --lead 2") == CommandResult { stdout, stderr }
}

test "within the lead, only a closure or an open sound with no time is warned of" with scenarios {
  stderr = """
    lipsync: warning: line:2: no room for M P at 0.05s, which the lead puts before frame 1, so it's left out
    lipsync: warning: line:4: OW at 0.15s takes no time, so it's left out

    """
  dialogue = "0 0.05 AA\n0.05 0.1 M\n0.1 0.15 P\n0.15 0.15 OW\n0.15 0.6 AA\n"
  outcome = lipsync(dialogue, "--fps 10 --on {each("ones", "twos", "mixed")} --lead 2")
  expect shapes_shown(outcome) == "AI AI AI AI X X"
  expect outcome.stderr == stderr
}

test "the end of the lead is found to the nearest microsecond" with scenarios {
  for (closure, shapes) in [
    ("0 0.041667", "AI AI AI X"),
    ("0 0.041668", "MBP AI AI X"),
    ("0.041666 0.041666", "AI AI AI X"),
    ("0.041667 0.041667", "MBP AI AI X"),
  ] {
    outcome = lipsync("{closure} P\n0.04167 0.166667 AA\n", "--fps 24 --lead 1")
    expect shapes_shown(outcome) == shapes
    expect outcome.stderr.is_empty() == shapes.starts_with("MBP")
  }
}
