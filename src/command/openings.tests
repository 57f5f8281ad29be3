// Worked examples of the warnings about open sounds that get no frame.
import server/scenarios { CommandResult }
import ../main { lipsync, warnings_given }

const shared_rest_table = "MBP (rest): sil\nMBP (closed): M B P\nAI: AA\nE: EY\n"

test "closures that run together get a warning" with scenarios {
  stdout = """
    12 frames at 24 fps, on twos

    Frame   Time  Shape  Sounds
        1  0.000  MBP    B
        2  0.042  MBP
        3  0.083  MBP
        4  0.125  MBP
        5  0.167  MBP    B
        6  0.208  MBP
        7  0.250  MBP
        8  0.292  MBP
        9  0.333  E      IY
       10  0.375  E
       11  0.417  E
       12  0.458  E

    """
  stderr = """
    lipsync: warning: line:3: no room to open the lips before B at 0.205s, so two closures run together at frame 5

    """
  dialogue = "0 0.14 B\n0.14 0.205 EY\n0.205 0.33 B\n0.33 0.5 IY\n"
  expect lipsync(dialogue, "--fps 24 --on twos") == CommandResult { stdout, stderr }
}

test "a closure that borrows from another can run together with it" with scenarios {
  stdout = """
    4 frames at 10 fps, on ones

    Frame   Time  Shape  Sounds
        1  0.000  MBP    M
        2  0.100  MBP    M P (borrowed from MBP)
        3  0.200  O      OW
        4  0.300  O

    """
  stderr = """
    lipsync: warning: line:3: no room to open the lips before M P at 0.22s, so two closures run together at frame 2

    """
  dialogue = "0 0.2 M\n0.2 0.22 AH\n0.22 0.23 M\n0.23 0.24 P\n0.24 0.4 OW\n"
  expect lipsync(dialogue, "--fps 10 --on ones") == CommandResult { stdout, stderr }
}

test "closures of two shapes run together across one that's left out" with scenarios {
  stdout = """
    3 frames at 10 fps, on ones

    Frame   Time  Shape  Sounds
        1  0.000  MBP    M
        2  0.100  FV     F
        3  0.200  O      OW

    """
  stderr = """
    lipsync: warning: line:3: no room for P at 0.11s, so it's left out
    lipsync: warning: line:5: no room to open the lips before F at 0.13s, so two closures run together at frame 2

    """
  dialogue = "0 0.1 M\n0.1 0.11 AA\n0.11 0.12 P\n0.12 0.13 AA\n0.13 0.2 F\n0.2 0.3 OW\n"
  expect lipsync(dialogue, "--fps 10 --on ones") == CommandResult { stdout, stderr }
}

test "closures with only silence between them get no warning" with scenarios {
  stdout = """
    5 frames at 10 fps, on ones

    Frame   Time  Shape  Sounds
        1  0.000  MBP    M
        2  0.100  FV     F
        3  0.200  FV     V
        4  0.300  MBP    B
        5  0.400  O      OW

    """
  dialogue = "0 0.1 M\n0.1 0.2 F\n0.21 0.3 V\n0.3 0.31 sil\n0.31 0.4 B\n0.4 0.4 sil\n0.4 0.41 EY\n0.41 0.5 OW\n"
  expect lipsync(dialogue, "--fps 10 --on ones") == CommandResult { stdout }
}

test "an opening that's lost between two pauses gets a warning" with scenarios {
  rows = """
    Frame   Time  Shape  Sounds
        1  0.000  X
        2  0.042  X
        3  0.083  X
        4  0.125  X
        5  0.167  X      sil
        6  0.208  X
        7  0.250  X
        8  0.292  X

    """
  stderr = """
    lipsync: warning: line:1: no room for OW at 0.13s, so the lips don't open before frame 5

    """
  (on, heading) = each(("twos", "on twos"), ("mixed", "on twos, with 0 pairs on ones"))
  stdout = "8 frames at 24 fps, {heading}\n\n{rows}"
  dialogue = "0.13 0.205 OW\n0.205 0.33 sil\n"
  expect lipsync(dialogue, "--fps 24 --on {on}") == CommandResult { stdout, stderr }
}

test "an opening lost between a pause and a closure of its shape gets a warning" with scenarios {
  stdout = """
    10 frames at 24 fps, on twos

    Frame   Time  Shape  Sounds
        1  0.000  MBP    M
        2  0.042  MBP
        3  0.083  MBP
        4  0.125  MBP
        5  0.167  MBP
        6  0.208  MBP
        7  0.250  MBP    B
        8  0.292  MBP
        9  0.333  E      EY
       10  0.375  E

    """
  stderr = """
    lipsync: warning: line:2: no room for AA at 0.13s, so the lips don't open before frame 5

    """
  dialogue = "0 0.13 M\n0.13 0.2 AA\n0.22 0.3 B\n0.3 0.4 EY\n"
  expect lipsync(dialogue, "--fps 24 --on twos", shared_rest_table)
    == CommandResult { stdout, stderr }
}

test "the warning of an opening lost at rest names the first, with all its sounds" with scenarios {
  dialogue = "0.16 0.17 AA\n0.17 0.18 AH\n0.19 0.24 OW\n0.24 0.4 sil\n"
  expect warnings_given(lipsync(dialogue, "--fps 10"))
    == ["line:1: no room for AA AH at 0.16s, so the lips don't open before frame 3"]
}

test "an opening lost between a pause and a lead's closing silence gets a warning" with scenarios {
  expect warnings_given(lipsync("0.36 0.4 OW\n", "--fps 10 --lead 1"))
    == ["line:1: no room for OW at 0.36s, so the lips don't open before frame 4"]
}

test "an opening can be warned of both as replaced and as lost at rest" with scenarios {
  expect warnings_given(lipsync("0.1 0.19 AA\n0.19 0.2 B\n", "--fps 10", shared_rest_table)) == [
    "line:1: no room for AA at 0.1s, so the lips don't open before frame 2",
    "line:2: no room for B at 0.19s, so it replaces AI at frame 2",
  ]
}

test "an opening is only lost at rest if the resting shape is on both its sides" with scenarios {
  dialogue = each(
    "0 0.2 M\n0.2 0.22 AA\n0.22 0.4 sil\n",
    "0.2 0.22 AA\n0.22 0.4 OW\n",
    "0 0.02 AA\n0.02 0.4 sil\n",
    "0.38 0.4 AA\n",
  )
  expect warnings_given(lipsync(dialogue, "--fps 10")).is_empty()
}

test "an opening that's lost before all that the sheet shows gets no warning" with scenarios {
  stdout = """
    8 frames at 24 fps, on twos

    Frame   Time  Shape  Sounds
        1  0.000  X      sil
        2  0.042  X
        3  0.083  X
        4  0.125  X
        5  0.167  X
        6  0.208  X
        7  0.250  X
        8  0.292  X

    """
  dialogue = "0 0.03 AA\n0.03 0.3 sil\n"
  expect lipsync(dialogue, "--fps 24 --on twos") == CommandResult { stdout }
}

test "each open sound in a track of point labels gets a warning" with scenarios {
  stdout = """
    9 frames at 24 fps, on twos

    Frame   Time  Shape  Sounds
        1  0.000  X
        2  0.042  X
        3  0.083  MBP    M (borrowed from X)
        4  0.125  MBP
        5  0.167  X
        6  0.208  X
        7  0.250  MBP    B (borrowed from X)
        8  0.292  MBP
        9  0.333  X

    """
  stderr = """
    lipsync: warning: line:2: EY at 0.18s takes no time, so it's left out
    lipsync: warning: line:4: IY at 0.34s takes no time, so it's left out

    """
  dialogue = "0.1 0.1 M\n0.18 0.18 EY\n0.32 0.32 B\n0.34 0.34 IY\n"
  expect lipsync(dialogue, "--fps 24 --on twos") == CommandResult { stdout, stderr }
}

test "an open sound that takes no time doesn't part two closures" with scenarios {
  stdout = """
    3 frames at 10 fps, on ones

    Frame   Time  Shape  Sounds
        1  0.000  MBP    M
        2  0.100  FV     F
        3  0.200  O      OW

    """
  stderr = """
    lipsync: warning: line:2: AA at 0.1s takes no time, so it's left out

    """
  dialogue = "0 0.1 M\n0.1 0.1 AA\n0.1 0.2 F\n0.2 0.3 OW\n"
  expect lipsync(dialogue, "--fps 10 --on ones") == CommandResult { stdout, stderr }
}
