// Worked examples of --on mixed.
import server/scenarios { CommandResult }
import ../main { lipsync }

test "mixed stays on twos where nothing is lost" with scenarios {
  stdout = """
    16 frames at 24 fps, on twos, with 0 pairs on ones

    Frame   Time  Shape  Sounds
        1  0.000  X
        2  0.042  X
        3  0.083  MBP    M
        4  0.125  MBP
        5  0.167  E      EY
        6  0.208  E
        7  0.250  MBP    B (borrowed from E)
        8  0.292  MBP
        9  0.333  E      IY
       10  0.375  E
       11  0.417  etc    N
       12  0.458  etc
       13  0.500  AI     AA
       14  0.542  AI
       15  0.583  AI
       16  0.625  AI

    """
  dialogue =
    "0.10 0.18 M\n0.18 0.32 EY\n0.32 0.34 B\n0.34 0.44 IY\n0.44 0.49 N\n0.49 0.63 AA\n0.63 0.66 T\n"
  expect lipsync(dialogue, "--fps 24 --on mixed") == CommandResult { stdout }
}

test "on mixed, a closure that was left out takes one frame" with scenarios {
  stdout = """
    4 frames at 24 fps, on twos, with 1 pair on ones

    Frame   Time  Shape  Sounds
        1  0.000  MBP    B (borrowed from AI)
        2  0.042  MBP
        3  0.083  AI     AA
        4  0.125  MBP    P (borrowed from AI)

    """
  dialogue = "0 0.01 B\n0.01 0.15 AA\n0.15 0.16 P\n"
  expect lipsync(dialogue, "--fps 24 --on mixed") == CommandResult { stdout }
}

test "on mixed, a closure shares its drawing with the sound that it replaced" with scenarios {
  stdout = """
    8 frames at 24 fps, on twos, with 1 pair on ones

    Frame   Time  Shape  Sounds
        1  0.000  etc    N
        2  0.042  etc
        3  0.083  E      EY
        4  0.125  MBP    B (borrowed from E)
        5  0.167  E      IY
        6  0.208  E
        7  0.250  etc    T
        8  0.292  etc

    """
  dialogue = "0 0.09 N\n0.09 0.16 EY\n0.16 0.19 B\n0.19 0.27 IY\n0.27 0.33 T\n"
  expect lipsync(dialogue, "--fps 24 --on mixed") == CommandResult { stdout }
}

test "on mixed, a replaced pause comes back unless its drawing has one frame" with scenarios {
  stdout = """
    9 frames at 10 fps, on twos, with 1 pair on ones

    Frame   Time  Shape  Sounds
        1  0.000  AI     AA
        2  0.100  AI
        3  0.200  MBP    B (borrowed from X)
        4  0.300  X
        5  0.400  O      OW
        6  0.500  O
        7  0.600  E      EY
        8  0.700  E
        9  0.800  MBP    P (replaces X)

    """
  stderr = """
    lipsync: warning: line:5: no room for P at 0.78s, so it replaces X at frame 9

    """
  dialogue = "0 0.15 AA\n0.15 0.17 B\n0.4 0.6 OW\n0.6 0.78 EY\n0.78 0.8 P\n0.8 0.9 sil\n"
  expect lipsync(dialogue, "--fps 10 --on mixed") == CommandResult { stdout, stderr }
}

test "on mixed, a closure that gives a frame to another still replaces a shape" with scenarios {
  stdout = """
    4 frames at 10 fps, on twos, with 1 pair on ones

    Frame   Time  Shape  Sounds
        1  0.000  MBP    P (replaces AI)
        2  0.100  FV     F (borrowed from MBP)
        3  0.200  O      OW
        4  0.300  O

    """
  stderr = "lipsync: warning: line:1: no room for P at 0s, so it replaces AI at frame 1\n"
  dialogue = "0 0.01 P\n0.01 0.02 F\n0.02 0.2 AA\n0.2 0.4 OW\n"
  expect lipsync(dialogue, "--fps 10 --on mixed") == CommandResult { stdout, stderr }
}

test "on mixed, an open sound takes a frame to part two closures" with scenarios {
  stdout = """
    12 frames at 24 fps, on twos, with 1 pair on ones

    Frame   Time  Shape  Sounds
        1  0.000  MBP    B
        2  0.042  MBP
        3  0.083  MBP
        4  0.125  E      EY (borrowed from MBP)
        5  0.167  MBP    B
        6  0.208  MBP
        7  0.250  MBP
        8  0.292  MBP
        9  0.333  E      IY
       10  0.375  E
       11  0.417  E
       12  0.458  E

    """
  dialogue = "0 0.14 B\n0.14 0.205 EY\n0.205 0.33 B\n0.33 0.5 IY\n"
  expect lipsync(dialogue, "--fps 24 --on mixed") == CommandResult { stdout }
}

test "on mixed, the longest run of one open shape parts two closures" with scenarios {
  stdout = """
    6 frames at 10 fps, on twos, with 1 pair on ones

    Frame   Time  Shape  Sounds
        1  0.000  MBP    M
        2  0.100  MBP
        3  0.200  AI     AA AH (borrowed from FV)
        4  0.300  FV     F
        5  0.400  FV
        6  0.500  FV

    """
  dialogue = "0 0.12 M\n0.12 0.16 EY\n0.16 0.19 AA\n0.19 0.22 AH\n0.22 0.28 OW\n0.28 0.6 F\n"
  expect lipsync(dialogue, "--fps 10 --on mixed") == CommandResult { stdout }
}

test "on mixed, a closure that gives up its first frame is named on its next" with scenarios {
  stdout = """
    8 frames at 10 fps, on twos, with 1 pair on ones

    Frame   Time  Shape  Sounds
        1  0.000  MBP    M
        2  0.100  MBP
        3  0.200  MBP
        4  0.300  MBP
        5  0.400  AI     AH (borrowed from MBP)
        6  0.500  MBP    P (borrowed from MBP)
        7  0.600  O      OW
        8  0.700  O

    """
  dialogue = "0 0.52 M\n0.52 0.56 AH\n0.56 0.58 P\n0.58 0.8 OW\n"
  expect lipsync(dialogue, "--fps 10 --on mixed") == CommandResult { stdout }
}

test "on mixed, an opening parts a closure that came back from the one beside it" with scenarios {
  stdout = """
    12 frames at 10 fps, on twos, with 3 pairs on ones

    Frame   Time  Shape  Sounds
        1  0.000  MBP    M
        2  0.100  AI     AA (borrowed from MBP)
        3  0.200  MBP    B (borrowed from E)
        4  0.300  E      EY
        5  0.400  FV     F
        6  0.500  FV
        7  0.600  AI     AA
        8  0.700  MBP    M (borrowed from AI)
        9  0.800  AI     AH
       10  0.900  AI
       11  1.000  MBP    P
       12  1.100  MBP

    """
  dialogue = "0 0.12 M\n0.12 0.16 AA\n0.16 0.2 B\n0.2 0.4 EY\n0.4 0.6 F\n0.6 0.78 AA\n0.78 0.82 M\n0.82 1 AH\n1 1.2 P\n"
  expect lipsync(dialogue, "--fps 10 --on mixed") == CommandResult { stdout }
}

test "closures can still run together on mixed, at an even frame" with scenarios {
  stdout = """
    4 frames at 10 fps, on twos, with 2 pairs on ones

    Frame   Time  Shape  Sounds
        1  0.000  MBP    M
        2  0.100  MBP    P (borrowed from MBP)
        3  0.200  AI     AH (borrowed from FV)
        4  0.300  FV     F

    """
  stderr = """
    lipsync: warning: line:3: no room to open the lips before P at 0.15s, so two closures run together at frame 2

    """
  dialogue = "0 0.12 M\n0.12 0.15 AA\n0.15 0.17 P\n0.17 0.2 AH\n0.2 0.4 F\n"
  expect lipsync(dialogue, "--fps 10 --on mixed") == CommandResult { stdout, stderr }
}
