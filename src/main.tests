// Runs the real main on a simulated machine. The tests here are of its exit codes. Those of what it
// prints are in command/, and share the helpers at the top of this file.
import server/scenarios { CommandResult, run_command, start_command }

// AI is on two lines, whose sounds still have one shape.
const sample_table = """
  X (rest): sil
  MBP (closed): M B P
  FV (closed): F V
  AI: AA AE
  AI: AH
  E: EY IY
  O: OW
  etc: N T
  """

// Runs a scene on a new machine, which has the dialogue in "line" and the shapes in "table".
fn with_files(dialogue: [u8], table: [u8], scene: fn()) {
  scenarios.run(main, autostart: false, files: [("line", dialogue), ("table", table)], scene)
}

pub fn lipsync(dialogue: [u8], options: Str, table: [u8] = sample_table) -> CommandResult {
  var outcome = CommandResult {}
  with_files(dialogue, table, () => { outcome = run_command("line --shapes table {options}") })
  outcome
}

pub fn refusal(exit_code: u8, message: Str) -> CommandResult {
  CommandResult { exit_code, stderr: "lipsync: {message}\n" }
}

// The shape of each frame.
pub fn shapes_shown(outcome: CommandResult) -> Text {
  outcome.stdout.lines()[3..].map(row => row.words().list()[2]).join(" ")
}

// The warnings, without what they all begin with.
pub fn warnings_given(outcome: CommandResult) -> List<Text> {
  outcome.stderr.lines().map(row => Text(row.trim_prefix("lipsync: warning: ")))
}

test "the sheet has a row for each frame, on ones or on twos" with scenarios {
  on_ones = """
    5 frames at 24 fps, on ones

    Frame   Time  Shape  Sounds
        1  0.000  X
        2  0.042  MBP    M P
        3  0.083  MBP
        4  0.125  AI     AA
        5  0.167  AI

    """
  on_twos = """
    5 frames at 24 fps, on twos

    Frame   Time  Shape  Sounds
        1  0.000  MBP    M P
        2  0.042  MBP
        3  0.083  AI     AA
        4  0.125  AI
        5  0.167  AI

    """
  dialogue = "0.04 0.08 M\n0.08 0.12 P\n0.12 0.2 AA\n"
  expect lipsync(dialogue, "--fps 24") == CommandResult { stdout: on_ones }
  expect lipsync(dialogue, "--fps 24 --on twos") == CommandResult { stdout: on_twos }
}

test "the sheet shows what was borrowed, and a warning says what didn't fit" with scenarios {
  stdout = """
    4 frames at 24 fps, on twos

    Frame   Time  Shape  Sounds
        1  0.000  MBP    B (borrowed from AI)
        2  0.042  MBP
        3  0.083  AI     AA
        4  0.125  AI

    """
  stderr = "lipsync: warning: line:3: no room for P at 0.15s, so it's left out\n"
  dialogue = "0 0.01 B\n0.01 0.15 AA\n0.15 0.16 P\n"
  expect lipsync(dialogue, "--fps 24 --on twos") == CommandResult { stdout, stderr }
}

test "a replaced shape is marked on the sheet, and warnings come in order" with scenarios {
  stdout = """
    5 frames at 10 fps, on twos

    Frame   Time  Shape  Sounds
        1  0.000  O      OW
        2  0.100  O
        3  0.200  MBP    B (replaces X)
        4  0.300  MBP
        5  0.400  AI     AA

    """
  stderr = """
    lipsync: warning: line:2: no room for B at 0.2s, so it replaces X at frame 3
    lipsync: warning: line:4: no room for P at 0.49s, so it's left out

    """
  dialogue = "0 0.2 OW\n0.2 0.21 B\n0.4 0.49 AA\n0.49 0.5 P\n"
  expect lipsync(dialogue, "--fps 10 --on twos") == CommandResult { stdout, stderr }
}

test "closures that run together get a warning" with scenarios {
  stdout = """
    12 frames at 24 fps, on twos

    Frame   Time  Shape  Sounds
        1  0.000  MBP    B
        2  0.042  MBP
        3  0.083  MBP
        4  0.125  MBP
        5  0.167  MBP    B
        6  0.208  MBP
        7  0.250  MBP
        8  0.292  MBP
        9  0.333  E      IY
       10  0.375  E
       11  0.417  E
       12  0.458  E

    """
  stderr = """
    lipsync: warning: line:3: no room to open the lips before B at 0.205s, so two closures run together at frame 5

    """
  dialogue = "0 0.14 B\n0.14 0.205 EY\n0.205 0.33 B\n0.33 0.5 IY\n"
  expect lipsync(dialogue, "--fps 24 --on twos") == CommandResult { stdout, stderr }
}

test "a closure that borrows from another can run together with it" with scenarios {
  stdout = """
    4 frames at 10 fps, on ones

    Frame   Time  Shape  Sounds
        1  0.000  MBP    M
        2  0.100  MBP    M P (borrowed from MBP)
        3  0.200  O      OW
        4  0.300  O

    """
  stderr = """
    lipsync: warning: line:3: no room to open the lips before M P at 0.22s, so two closures run together at frame 2

    """
  dialogue = "0 0.2 M\n0.2 0.22 AH\n0.22 0.23 M\n0.23 0.24 P\n0.24 0.4 OW\n"
  expect lipsync(dialogue, "--fps 10 --on ones") == CommandResult { stdout, stderr }
}

test "closures of two shapes run together across one that's left out" with scenarios {
  stdout = """
    3 frames at 10 fps, on ones

    Frame   Time  Shape  Sounds
        1  0.000  MBP    M
        2  0.100  FV     F
        3  0.200  O      OW

    """
  stderr = """
    lipsync: warning: line:3: no room for P at 0.11s, so it's left out
    lipsync: warning: line:5: no room to open the lips before F at 0.13s, so two closures run together at frame 2

    """
  dialogue = "0 0.1 M\n0.1 0.11 AA\n0.11 0.12 P\n0.12 0.13 AA\n0.13 0.2 F\n0.2 0.3 OW\n"
  expect lipsync(dialogue, "--fps 10 --on ones") == CommandResult { stdout, stderr }
}

test "closures with only silence between them get no warning" with scenarios {
  stdout = """
    5 frames at 10 fps, on ones

    Frame   Time  Shape  Sounds
        1  0.000  MBP    M
        2  0.100  FV     F
        3  0.200  FV     V
        4  0.300  MBP    B
        5  0.400  O      OW

    """
  dialogue = "0 0.1 M\n0.1 0.2 F\n0.21 0.3 V\n0.3 0.31 sil\n0.31 0.4 B\n0.4 0.4 sil\n0.4 0.41 EY\n0.41 0.5 OW\n"
  expect lipsync(dialogue, "--fps 10 --on ones") == CommandResult { stdout }
}

test "each open sound in a track of point labels gets a warning" with scenarios {
  stdout = """
    9 frames at 24 fps, on twos

    Frame   Time  Shape  Sounds
        1  0.000  X
        2  0.042  X
        3  0.083  MBP    M (borrowed from X)
        4  0.125  MBP
        5  0.167  X
        6  0.208  X
        7  0.250  MBP    B (borrowed from X)
        8  0.292  MBP
        9  0.333  X

    """
  stderr = """
    lipsync: warning: line:2: EY at 0.18s takes no time, so it's left out
    lipsync: warning: line:4: IY at 0.34s takes no time, so it's left out

    """
  dialogue = "0.1 0.1 M\n0.18 0.18 EY\n0.32 0.32 B\n0.34 0.34 IY\n"
  expect lipsync(dialogue, "--fps 24 --on twos") == CommandResult { stdout, stderr }
}

test "an open sound that takes no time doesn't part two closures" with scenarios {
  stdout = """
    3 frames at 10 fps, on ones

    Frame   Time  Shape  Sounds
        1  0.000  MBP    M
        2  0.100  FV     F
        3  0.200  O      OW

    """
  stderr = """
    lipsync: warning: line:2: AA at 0.1s takes no time, so it's left out

    """
  dialogue = "0 0.1 M\n0.1 0.1 AA\n0.1 0.2 F\n0.2 0.3 OW\n"
  expect lipsync(dialogue, "--fps 10 --on ones") == CommandResult { stdout, stderr }
}

test "warnings about the table come first, and then the dialogue's in order" with scenarios {
  dialogue = "0 0 OW\n0 0.1 M\n0.1 0.1 AA\n0.1 0.11 OW\n0.11 0.2 P\n0.2 0.2 OW\n"
  expect lipsync(dialogue, "--fps 10").stderr == """
    lipsync: warning: line:1: OW at 0s takes no time, so it's left out
    lipsync: warning: line:3: AA at 0.1s takes no time, so it's left out
    lipsync: warning: line:5: no room to open the lips before P at 0.11s, so two closures run together at frame 2
    lipsync: warning: line:6: OW at 0.2s takes no time, so it's left out

    """
  expect lipsync("0 0 OW\n0 0.1 AA\n", "--fps 10", table: "AI: AA\nO: OW\n").stderr == """
    lipsync: warning: table: no shape is marked (closed), so brief closures won't be kept
    lipsync: warning: line:1: OW at 0s takes no time, so it's left out

    """
}

test "a dialogue that's refused gets only its error" with scenarios {
  expect lipsync("0 0 AA\n", "--fps 24") == refusal(1, "line: there's no sound that takes any time")
  expect lipsync("0 0 AA\n0 1 K\n", "--fps 24")
    == refusal(1, "line:2: the table has no shape for K")
  expect lipsync("0 0 AA\n0 9e12 AA\n", "--fps 9e12")
    == refusal(1, "the sheet would have too many frames to count")
}

test "mixed stays on twos where nothing is lost" with scenarios {
  stdout = """
    16 frames at 24 fps, on twos, with 0 pairs on ones

    Frame   Time  Shape  Sounds
        1  0.000  X
        2  0.042  X
        3  0.083  MBP    M
        4  0.125  MBP
        5  0.167  E      EY
        6  0.208  E
        7  0.250  MBP    B (borrowed from E)
        8  0.292  MBP
        9  0.333  E      IY
       10  0.375  E
       11  0.417  etc    N
       12  0.458  etc
       13  0.500  AI     AA
       14  0.542  AI
       15  0.583  AI
       16  0.625  AI

    """
  dialogue =
    "0.10 0.18 M\n0.18 0.32 EY\n0.32 0.34 B\n0.34 0.44 IY\n0.44 0.49 N\n0.49 0.63 AA\n0.63 0.66 T\n"
  expect lipsync(dialogue, "--fps 24 --on mixed") == CommandResult { stdout }
}

test "on mixed, a closure that was left out takes one frame" with scenarios {
  stdout = """
    4 frames at 24 fps, on twos, with 1 pair on ones

    Frame   Time  Shape  Sounds
        1  0.000  MBP    B (borrowed from AI)
        2  0.042  MBP
        3  0.083  AI     AA
        4  0.125  MBP    P (borrowed from AI)

    """
  dialogue = "0 0.01 B\n0.01 0.15 AA\n0.15 0.16 P\n"
  expect lipsync(dialogue, "--fps 24 --on mixed") == CommandResult { stdout }
}

test "on mixed, a closure shares its drawing with the sound that it replaced" with scenarios {
  stdout = """
    8 frames at 24 fps, on twos, with 1 pair on ones

    Frame   Time  Shape  Sounds
        1  0.000  etc    N
        2  0.042  etc
        3  0.083  E      EY
        4  0.125  MBP    B (borrowed from E)
        5  0.167  E      IY
        6  0.208  E
        7  0.250  etc    T
        8  0.292  etc

    """
  dialogue = "0 0.09 N\n0.09 0.16 EY\n0.16 0.19 B\n0.19 0.27 IY\n0.27 0.33 T\n"
  expect lipsync(dialogue, "--fps 24 --on mixed") == CommandResult { stdout }
}

test "on mixed, a replaced pause comes back unless its drawing has one frame" with scenarios {
  stdout = """
    9 frames at 10 fps, on twos, with 1 pair on ones

    Frame   Time  Shape  Sounds
        1  0.000  AI     AA
        2  0.100  AI
        3  0.200  MBP    B (borrowed from X)
        4  0.300  X
        5  0.400  O      OW
        6  0.500  O
        7  0.600  E      EY
        8  0.700  E
        9  0.800  MBP    P (replaces X)

    """
  stderr = """
    lipsync: warning: line:5: no room for P at 0.78s, so it replaces X at frame 9

    """
  dialogue = "0 0.15 AA\n0.15 0.17 B\n0.4 0.6 OW\n0.6 0.78 EY\n0.78 0.8 P\n0.8 0.9 sil\n"
  expect lipsync(dialogue, "--fps 10 --on mixed") == CommandResult { stdout, stderr }
}

test "on mixed, a closure that gives a frame to another still replaces a shape" with scenarios {
  stdout = """
    4 frames at 10 fps, on twos, with 1 pair on ones

    Frame   Time  Shape  Sounds
        1  0.000  MBP    P (replaces AI)
        2  0.100  FV     F (borrowed from MBP)
        3  0.200  O      OW
        4  0.300  O

    """
  stderr = "lipsync: warning: line:1: no room for P at 0s, so it replaces AI at frame 1\n"
  dialogue = "0 0.01 P\n0.01 0.02 F\n0.02 0.2 AA\n0.2 0.4 OW\n"
  expect lipsync(dialogue, "--fps 10 --on mixed") == CommandResult { stdout, stderr }
}

test "on mixed, an open sound takes a frame to part two closures" with scenarios {
  stdout = """
    12 frames at 24 fps, on twos, with 1 pair on ones

    Frame   Time  Shape  Sounds
        1  0.000  MBP    B
        2  0.042  MBP
        3  0.083  MBP
        4  0.125  E      EY (borrowed from MBP)
        5  0.167  MBP    B
        6  0.208  MBP
        7  0.250  MBP
        8  0.292  MBP
        9  0.333  E      IY
       10  0.375  E
       11  0.417  E
       12  0.458  E

    """
  dialogue = "0 0.14 B\n0.14 0.205 EY\n0.205 0.33 B\n0.33 0.5 IY\n"
  expect lipsync(dialogue, "--fps 24 --on mixed") == CommandResult { stdout }
}

test "on mixed, the longest run of one open shape parts two closures" with scenarios {
  stdout = """
    6 frames at 10 fps, on twos, with 1 pair on ones

    Frame   Time  Shape  Sounds
        1  0.000  MBP    M
        2  0.100  MBP
        3  0.200  AI     AA AH (borrowed from FV)
        4  0.300  FV     F
        5  0.400  FV
        6  0.500  FV

    """
  dialogue = "0 0.12 M\n0.12 0.16 EY\n0.16 0.19 AA\n0.19 0.22 AH\n0.22 0.28 OW\n0.28 0.6 F\n"
  expect lipsync(dialogue, "--fps 10 --on mixed") == CommandResult { stdout }
}

test "on mixed, a closure that gives up its first frame is named on its next" with scenarios {
  stdout = """
    8 frames at 10 fps, on twos, with 1 pair on ones

    Frame   Time  Shape  Sounds
        1  0.000  MBP    M
        2  0.100  MBP
        3  0.200  MBP
        4  0.300  MBP
        5  0.400  AI     AH (borrowed from MBP)
        6  0.500  MBP    P (borrowed from MBP)
        7  0.600  O      OW
        8  0.700  O

    """
  dialogue = "0 0.52 M\n0.52 0.56 AH\n0.56 0.58 P\n0.58 0.8 OW\n"
  expect lipsync(dialogue, "--fps 10 --on mixed") == CommandResult { stdout }
}

test "on mixed, an opening parts a closure that came back from the one beside it" with scenarios {
  stdout = """
    12 frames at 10 fps, on twos, with 3 pairs on ones

    Frame   Time  Shape  Sounds
        1  0.000  MBP    M
        2  0.100  AI     AA (borrowed from MBP)
        3  0.200  MBP    B (borrowed from E)
        4  0.300  E      EY
        5  0.400  FV     F
        6  0.500  FV
        7  0.600  AI     AA
        8  0.700  MBP    M (borrowed from AI)
        9  0.800  AI     AH
       10  0.900  AI
       11  1.000  MBP    P
       12  1.100  MBP

    """
  dialogue = "0 0.12 M\n0.12 0.16 AA\n0.16 0.2 B\n0.2 0.4 EY\n0.4 0.6 F\n0.6 0.78 AA\n0.78 0.82 M\n0.82 1 AH\n1 1.2 P\n"
  expect lipsync(dialogue, "--fps 10 --on mixed") == CommandResult { stdout }
}

test "closures can still run together on mixed, at an even frame" with scenarios {
  stdout = """
    4 frames at 10 fps, on twos, with 2 pairs on ones

    Frame   Time  Shape  Sounds
        1  0.000  MBP    M
        2  0.100  MBP    P (borrowed from MBP)
        3  0.200  AI     AH (borrowed from FV)
        4  0.300  FV     F

    """
  stderr = """
    lipsync: warning: line:3: no room to open the lips before P at 0.15s, so two closures run together at frame 2

    """
  dialogue = "0 0.12 M\n0.12 0.15 AA\n0.15 0.17 P\n0.17 0.2 AH\n0.2 0.4 F\n"
  expect lipsync(dialogue, "--fps 10 --on mixed") == CommandResult { stdout, stderr }
}

test "with a lead, each drawing shows what's spoken that many frames later" with scenarios {
  stdout = """
    16 frames at 24 fps, on ones, 2 frames ahead

    Frame   Time  Shape  Sounds
        1  0.000  MBP    M
        2  0.042  MBP
        3  0.083  E      EY
        4  0.125  E
        5  0.167  E
        6  0.208  MBP    B (borrowed from E)
        7  0.250  E      IY
        8  0.292  E
        9  0.333  etc    N
       10  0.375  etc
       11  0.417  AI     AA
       12  0.458  AI
       13  0.500  AI
       14  0.542  AI
       15  0.583  X
       16  0.625  X

    """
  dialogue = "0.10 0.18 M\n0.18 0.32 EY\n0.32 0.335 B\n0.335 0.42 IY\n0.42 0.50 N\n0.50 0.66 AA\n"
  expect lipsync(dialogue, "--fps 24 --on ones --lead 2") == CommandResult { stdout }
}

test "on twos, a lead leaves the pairs where they are" with scenarios {
  stdout = """
    16 frames at 24 fps, on twos, 1 frame ahead

    Frame   Time  Shape  Sounds
        1  0.000  X
        2  0.042  X
        3  0.083  MBP    M
        4  0.125  MBP
        5  0.167  E      EY
        6  0.208  E
        7  0.250  MBP    B
        8  0.292  MBP
        9  0.333  E      IY
       10  0.375  E
       11  0.417  AI     AA
       12  0.458  AI
       13  0.500  AI
       14  0.542  AI
       15  0.583  X
       16  0.625  X

    """
  dialogue = "0.10 0.18 M\n0.18 0.32 EY\n0.32 0.335 B\n0.335 0.42 IY\n0.42 0.50 N\n0.50 0.66 AA\n"
  expect lipsync(dialogue, "--fps 24 --on twos --lead 1") == CommandResult { stdout }
}

test "sounds with one shape count as one across the end of the lead" with scenarios {
  stdout = """
    8 frames at 25 fps, on ones, 2 frames ahead

    Frame   Time  Shape  Sounds
        1  0.000  etc    N T
        2  0.040  etc
        3  0.080  O      OW
        4  0.120  O
        5  0.160  O
        6  0.200  O
        7  0.240  X
        8  0.280  X

    """
  dialogue = "0 0.06 IY\n0.06 0.08 N\n0.08 0.17 T\n0.17 0.32 OW\n"
  expect lipsync(dialogue, "--fps 25 --on ones --lead 2") == CommandResult { stdout }
}

test "with a lead, a closure at the end borrows from the closing silence" with scenarios {
  stdout = """
    8 frames at 25 fps, on ones, 3 frames ahead

    Frame   Time  Shape  Sounds
        1  0.000  AI     AH
        2  0.040  AI
        3  0.080  etc    T
        4  0.120  etc
        5  0.160  AI     AA
        6  0.200  MBP    P (borrowed from X)
        7  0.240  X
        8  0.280  X

    """
  dialogue = "0.12 0.2 AH\n0.2 0.27 T\n0.27 0.31 AA\n0.31 0.32 P\n"
  expect lipsync(dialogue, "--fps 25 --on ones --lead 3") == CommandResult { stdout }
}

test "with a lead, a warning has the file's time and the sheet's frame" with scenarios {
  stdout = """
    10 frames at 24 fps, on twos, 2 frames ahead

    Frame   Time  Shape  Sounds
        1  0.000  etc    N
        2  0.042  etc
        3  0.083  MBP    B (replaces E)
        4  0.125  MBP
        5  0.167  E      IY
        6  0.208  E
        7  0.250  etc    T
        8  0.292  etc
        9  0.333  X
       10  0.375  X

    """
  stderr = "lipsync: warning: line:3: no room for B at 0.243s, so it replaces E at frame 3\n"
  dialogue = "0.083 0.173 N\n0.173 0.243 EY\n0.243 0.273 B\n0.273 0.353 IY\n0.353 0.413 T\n"
  expect lipsync(dialogue, "--fps 24 --on twos --lead 2") == CommandResult { stdout, stderr }
}

test "mixed works with a lead, which comes last in the heading" with scenarios {
  stdout = """
    12 frames at 24 fps, on twos, with 1 pair on ones, 1 frame ahead

    Frame   Time  Shape  Sounds
        1  0.000  MBP    B
        2  0.042  MBP
        3  0.083  MBP
        4  0.125  E      EY (borrowed from MBP)
        5  0.167  MBP    B
        6  0.208  MBP
        7  0.250  MBP
        8  0.292  MBP
        9  0.333  E      IY
       10  0.375  E
       11  0.417  X
       12  0.458  X

    """
  dialogue = "0.04 0.18 B\n0.18 0.245 EY\n0.245 0.37 B\n0.37 0.5 IY\n"
  expect lipsync(dialogue, "--fps 24 --on mixed --lead 1") == CommandResult { stdout }
}

test "a lead of 0 isn't in the heading" with scenarios {
  stdout = """
    5 frames at 25 fps, on twos

    Frame   Time  Shape  Sounds
        1  0.000  etc    N
        2  0.040  etc
        3  0.080  O      OW
        4  0.120  O
        5  0.160  O

    """
  dialogue = "0 0.08 N\n0.08 0.2 OW\n"
  expect lipsync(dialogue, "--fps 25 --on twos --lead 0") == CommandResult { stdout }
}

test "a lead is a whole number from 0 to 100" with scenarios {
  dialogue = "0 0.2 AA\n"
  expect shapes_shown(lipsync(dialogue, "--fps 10 --lead 100")) == "X X"
  for lead in ["1.5", "2.0", "-1", "101", "1e1", "0x2", "two", "99999999999999999999", ""] {
    outcome = lipsync(dialogue, "--fps 25 --on twos --lead {lead}")
    expect outcome is CommandResult { exit_code: 2, stdout: "", .. }
    expect outcome.stderr.contains("--lead")
  }
}

test "within the lead, only a closure or an open sound with no time is warned of" with scenarios {
  stderr = """
    lipsync: warning: line:2: no room for M P at 0.05s, which the lead puts before frame 1, so it's left out
    lipsync: warning: line:4: OW at 0.15s takes no time, so it's left out

    """
  dialogue = "0 0.05 AA\n0.05 0.1 M\n0.1 0.15 P\n0.15 0.15 OW\n0.15 0.6 AA\n"
  outcome = lipsync(dialogue, "--fps 10 --on {each("ones", "twos", "mixed")} --lead 2")
  expect shapes_shown(outcome) == "AI AI AI AI X X"
  expect outcome.stderr == stderr
}

test "the end of the lead is found to the nearest microsecond" with scenarios {
  for (closure, shapes) in [
    ("0 0.041667", "AI AI AI X"),
    ("0 0.041668", "MBP AI AI X"),
    ("0.041666 0.041666", "AI AI AI X"),
    ("0.041667 0.041667", "MBP AI AI X"),
  ] {
    outcome = lipsync("{closure} P\n0.04167 0.166667 AA\n", "--fps 24 --lead 1")
    expect shapes_shown(outcome) == shapes
    expect outcome.stderr.is_empty() == shapes.starts_with("MBP")
  }
}

test "an opening that's lost between two pauses gets a warning" with scenarios {
  rows = """
    Frame   Time  Shape  Sounds
        1  0.000  X
        2  0.042  X
        3  0.083  X
        4  0.125  X
        5  0.167  X      sil
        6  0.208  X
        7  0.250  X
        8  0.292  X

    """
  stderr = """
    lipsync: warning: line:1: no room for OW at 0.13s, so the lips don't open before frame 5

    """
  (on, heading) = each(("twos", "on twos"), ("mixed", "on twos, with 0 pairs on ones"))
  stdout = "8 frames at 24 fps, {heading}\n\n{rows}"
  dialogue = "0.13 0.205 OW\n0.205 0.33 sil\n"
  expect lipsync(dialogue, "--fps 24 --on {on}") == CommandResult { stdout, stderr }
}

const shared_rest_table = "MBP (rest): sil\nMBP (closed): M B P\nAI: AA\nE: EY\n"

test "an opening lost between a pause and a closure of its shape gets a warning" with scenarios {
  stdout = """
    10 frames at 24 fps, on twos

    Frame   Time  Shape  Sounds
        1  0.000  MBP    M
        2  0.042  MBP
        3  0.083  MBP
        4  0.125  MBP
        5  0.167  MBP
        6  0.208  MBP
        7  0.250  MBP    B
        8  0.292  MBP
        9  0.333  E      EY
       10  0.375  E

    """
  stderr = """
    lipsync: warning: line:2: no room for AA at 0.13s, so the lips don't open before frame 5

    """
  dialogue = "0 0.13 M\n0.13 0.2 AA\n0.22 0.3 B\n0.3 0.4 EY\n"
  expect lipsync(dialogue, "--fps 24 --on twos", shared_rest_table)
    == CommandResult { stdout, stderr }
}

test "the warning of an opening lost at rest names the first, with all its sounds" with scenarios {
  dialogue = "0.16 0.17 AA\n0.17 0.18 AH\n0.19 0.24 OW\n0.24 0.4 sil\n"
  expect warnings_given(lipsync(dialogue, "--fps 10"))
    == ["line:1: no room for AA AH at 0.16s, so the lips don't open before frame 3"]
}

test "an opening lost between a pause and a lead's closing silence gets a warning" with scenarios {
  expect warnings_given(lipsync("0.36 0.4 OW\n", "--fps 10 --lead 1"))
    == ["line:1: no room for OW at 0.36s, so the lips don't open before frame 4"]
}

test "an opening can be warned of both as replaced and as lost at rest" with scenarios {
  expect warnings_given(lipsync("0.1 0.19 AA\n0.19 0.2 B\n", "--fps 10", shared_rest_table)) == [
    "line:1: no room for AA at 0.1s, so the lips don't open before frame 2",
    "line:2: no room for B at 0.19s, so it replaces AI at frame 2",
  ]
}

test "an opening is only lost at rest if the resting shape is on both its sides" with scenarios {
  dialogue = each(
    "0 0.2 M\n0.2 0.22 AA\n0.22 0.4 sil\n",
    "0.2 0.22 AA\n0.22 0.4 OW\n",
    "0 0.02 AA\n0.02 0.4 sil\n",
    "0.38 0.4 AA\n",
  )
  expect warnings_given(lipsync(dialogue, "--fps 10")).is_empty()
}

test "a closure after a pause is kept when one shape serves for both" with scenarios {
  dialogue = "0 0.2 AA\n0.21 0.22 P\n0.22 0.4 AA\n"
  table = "A (rest):\nA (closed): P\nAI: AA\n"
  expect shapes_shown(lipsync(dialogue, "--fps 10", table)) == "AI A AI AI"
}

test "the heading and the times keep a rate's decimals" with scenarios {
  dialogue = "0 10 AA\n"
  rows = lipsync(dialogue, "--fps 23.976").stdout.lines().map(row => Text(row))
  expect rows[0] == "240 frames at 23.976 fps, on ones"
  expect rows.last() == "  240  9.968  AI"
}

test "a warning about a closure of several sounds names the line of the first" with scenarios {
  dialogue = "# lamp\n0 0.08 AA\n\n0.08 0.09 M\n0.09 0.1 P\n"
  expect lipsync(dialogue, "--fps 10").stderr
    == "lipsync: warning: line:4: no room for M P at 0.08s, so it replaces AI at frame 1\n"
}

test "files whose lines end with CR alone give the same sheet" with scenarios {
  with_cr = "0 0.2 AA # first\r0.2 0.21 P\r0.21 0.4 OW\r"
  expect shapes_shown(lipsync(with_cr, "--fps 10")) == "AI MBP O O"

  with_lf = "0 0.2 AA\n0.2 0.21 P\n0.21 0.4 OW\n"
  table = "MBP (closed): M B P\rAI: AA\rO: OW\r"
  expect shapes_shown(lipsync(with_lf, "--fps 10", table)) == "AI MBP O O"
}

const example_dialogue: [u8] = embed "../example/maybe.txt"
const example_table: [u8] = embed "../example/shapes.txt"

test "the example keeps the B of \"maybe\"" with scenarios {
  outcome = lipsync(example_dialogue, "--fps 24 --on twos", example_table)
  expect outcome.stderr == ""
  expect shapes_shown(outcome) == "rest rest MBP MBP E E MBP MBP E E etc etc AI AI AI AI"
}

test "names line up in any script, and can't control the terminal" with scenarios {
  dialogue = "0 1 ɑ\n1 2 m\u{1b}\n"
  table = "大きい口: ɑ\nM\u{1b} (closed): m\u{1b}\n"
  expect lipsync(dialogue, "--fps 1", table).stdout.lines()[2..].join("\n") == """
    Frame   Time  Shape     Sounds
        1  0.000  大きい口  ɑ
        2  1.000  M\u{fffd}        m\u{fffd}
    """
}

test "a name in a warning can't control the terminal" with scenarios {
  dialogue = "0 0.9 AA\n0.9 1 m\u{1b}\n"
  table = "AI: AA\nM (closed): m\u{1b}\n"
  expect lipsync(dialogue, "--fps 1", table).stderr
    == "lipsync: warning: line:2: no room for m\\x1b at 0.9s, so it replaces AI at frame 1\n"
}

test "a table with no closed shape gets a warning" with scenarios {
  dialogue = "0 1 M\n"
  table = "MBP: M\n"
  outcome = lipsync(dialogue, "--fps 1", table)
  expect outcome.exit_code == 0
  expect outcome.stderr
    == "lipsync: warning: table: no shape is marked (closed), so brief closures won't be kept\n"
}

test "a mark with no brackets gets a warning" with scenarios {
  stdout = """
    5 frames at 24 fps, on ones

    Frame   Time  Shape       Sounds
        1  0.000  AI          AA
        2  0.042  AI
        3  0.083  AI
        4  0.125  AI          AA
        5  0.167  AI

    """
  stderr = """
    lipsync: warning: table:1: MBP closed isn't marked (closed), so its brief sounds won't be kept

    """
  dialogue = "0 0.11 AA\n0.11 0.12 M\n0.12 0.2 AA\n"
  table = "MBP closed: M B P\nFV (closed): F V\nAI: AA\n"
  expect lipsync(dialogue, "--fps 24 --on ones", table) == CommandResult { stdout, stderr }
}

table NameWord | text: Str      | says_closed: Bool {
  plain        | "MBP"          | false
  lower        | "closed"       | true
  title        | "Closed"       | true
  upper        | "CLOSED"       | true
  hyphenated   | "teeth-closed" | false
  longer       | "enclosed"     | false
}

data TableLine { first: NameWord, others: List<NameWord>, is_marked: Bool, follows_comment: Bool }

test "a line that says closed in its name is marked so, or is warned of first" (
  lines: List<TableLine>,
) with scenarios {
  var table = "AI: AA\n", number = 1, expected = List<Text>()
  for index, line in lines {
    words = [line.first] + line.others
    name = "{words.map(word => word.text).join(" ")} {index}"
    if line.follows_comment { table += "# closed\n" }
    number += if line.follows_comment { 2 } else { 1 }
    table += "{name} {if line.is_marked { "(closed)" } else { "" }}: s{index} # closed\n"
    if not line.is_marked and words.any(word => word.says_closed) {
      expected.push(
        "table:{number}: {name} isn't marked (closed), so its brief sounds won't be kept"
      )
    }
  }

  if not lines.any(line => line.is_marked) {
    expected.push("table: no shape is marked (closed), so brief closures won't be kept")
  }

  expected.push("line:1: AA at 0s takes no time, so it's left out")
  expect warnings_given(lipsync("0 0 AA\n0 0.2 AA\n", "--fps 10", table)) == expected
}

test "a colon in a shape's name is refused" with scenarios {
  message = "a shape's name can't have a colon; if this colon ends the name, put a space after it"
  dialogue = "0 0.1 AA\n0.1 0.2 OW\n"
  table = "MBP (closed): M\nmouth:AI: AA\nmouth:O: OW\n"
  expect lipsync(dialogue, "--fps 24 --on ones", table) == refusal(1, "table:2: {message}")
}

test "a colon in a sound or a comment is accepted" with scenarios {
  stdout = """
    12 frames at 24 fps, on twos

    Frame   Time  Shape         Sounds
        1  0.000  MBP           M
        2  0.042  MBP
        3  0.083  MBP
        4  0.125  MBP
        5  0.167  X
        6  0.208  X
        7  0.250  AI            a:
        8  0.292  AI
        9  0.333  AI
       10  0.375  AI
       11  0.417  teeth-closed  S
       12  0.458  teeth-closed

    """
  table = "X (rest): sil\nMBP (closed): M\nAI: a: A:\nO:OW # round: as in go\nteeth-closed: S\n"
  dialogue = "0 0.13 M\n0.13 0.2 OW\n0.26 0.4 a:\n0.4 0.5 S\n"
  expect lipsync(dialogue, "--fps 24 --on twos", table) == CommandResult { stdout }
}

test "a table with a miswritten mark prints no sheet" with scenarios {
  line = each("MBP: M B P (Closed)", "MBP [closed]: M B P", "MBP (closed): P\nX: sil (rest)")
  dialogue = "0 0.2 AA\n0.2 0.21 P\n0.21 0.4 AA\n0.6 0.7 AA\n"
  table = "F (closed): F\nAI: AA\n{line}\n"
  expect lipsync(dialogue, "--fps 10", table) is CommandResult { exit_code: 1, stdout: "", .. }
}

test "a mistake in a file names the file, and prints no sheet" with scenarios {
  expect lipsync("0 1 AA\n1 2 K\n", "--fps 24")
    == refusal(1, "line:2: the table has no shape for K")
  expect lipsync("", "--fps 24") == refusal(1, "line: there's no sound that takes any time")
  expect lipsync("0 9e12 AA", "--fps 9e12")
    == refusal(1, "the sheet would have too many frames to count")
  expect lipsync("0 9e12 AA", "--fps 24", table: ": AA")
    == refusal(1, "table:1: the shape has no name")
}

test "a wrong option or a missing file exits with 2" with scenarios {
  dialogue = "0 1 AA\n"
  for options in ["", "--fps 0", "--fps -24", "--fps fast", "--fps 24 --on threes"] {
    expect lipsync(dialogue, options) is CommandResult { exit_code: 2, stdout: "", .. }
  }

  with_files(dialogue, sample_table, () => {
    expect run_command("x --shapes table --fps 24") == refusal(2, `"x": no such file or folder`)
  })
}

test "a reader that goes away ends the tool with 141" with scenarios {
  with_files("0 1 AA\n", sample_table, () => {
    process = start_command("line --shapes table --fps 24")
    process.close_output()
    expect process.wait_for_exit(1m) == 141
  })
}
