// Runs the real main on a simulated machine. The tests here are of its exit codes. Those of what it
// prints are in command/, and share the helpers at the top of this file.
import server/scenarios { CommandResult, run_command, start_command }

// AI is on two lines, whose sounds still have one shape.
const sample_table = """
  X (rest): sil
  MBP (closed): M B P
  FV (closed): F V
  AI: AA AE
  AI: AH
  E: EY IY
  O: OW
  etc: N T
  """

// Runs a scene on a new machine, which has the dialogue in "line" and the shapes in "table".
fn with_files(dialogue: [u8], table: [u8], scene: fn()) {
  scenarios.run(main, autostart: false, files: [("line", dialogue), ("table", table)], scene)
}

pub fn lipsync(dialogue: [u8], options: Str, table: [u8] = sample_table) -> CommandResult {
  var outcome = CommandResult {}
  with_files(dialogue, table, () => { outcome = run_command("line --shapes table {options}") })
  outcome
}

pub fn refusal(exit_code: u8, message: Str) -> CommandResult {
  CommandResult { exit_code, stderr: "lipsync: {message}\n" }
}

// The shape of each frame.
pub fn shapes_shown(outcome: CommandResult) -> Text {
  outcome.stdout.lines()[3..].map(row => row.words().list()[2]).join(" ")
}

// The warnings, without what they all begin with.
pub fn warnings_given(outcome: CommandResult) -> List<Text> {
  outcome.stderr.lines().map(row => Text(row.trim_prefix("lipsync: warning: ")))
}

test "a dialogue that's refused gets only its error" with scenarios {
  expect lipsync("0 0 AA\n", "--fps 24") == refusal(1, "line: there's no sound that takes any time")
  expect lipsync("0 0 AA\n0 1 K\n", "--fps 24")
    == refusal(1, "line:2: the table has no shape for K")
  expect lipsync("0 0 AA\n0 9e12 AA\n", "--fps 9e12")
    == refusal(1, "the sheet would have too many frames to count")
}

test "a mistake in a file names the file, and prints no sheet" with scenarios {
  expect lipsync("0 1 AA\n1 2 K\n", "--fps 24")
    == refusal(1, "line:2: the table has no shape for K")
  expect lipsync("", "--fps 24") == refusal(1, "line: there's no sound that takes any time")
  expect lipsync("0 9e12 AA", "--fps 9e12")
    == refusal(1, "the sheet would have too many frames to count")
  expect lipsync("0 9e12 AA", "--fps 24", table: ": AA")
    == refusal(1, "table:1: the shape has no name")
}

test "a wrong option or a missing file exits with 2" with scenarios {
  dialogue = "0 1 AA\n"
  for options in ["", "--fps 0", "--fps -24", "--fps fast", "--fps 24 --on threes"] {
    expect lipsync(dialogue, options) is CommandResult { exit_code: 2, stdout: "", .. }
  }

  with_files(dialogue, sample_table, () => {
    expect run_command("x --shapes table --fps 24") == refusal(2, `"x": no such file or folder`)
  })
}

test "a reader that goes away ends the tool with 141" with scenarios {
  with_files("0 1 AA\n", sample_table, () => {
    process = start_command("line --shapes table --fps 24")
    process.close_output()
    expect process.wait_for_exit(1m) == 141
  })
}
