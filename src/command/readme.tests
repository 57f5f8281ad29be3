// The commands that README.md runs on the files in example/.
import server/scenarios
import ../main { lipsync, shapes_shown, warnings_given }

const maybe: [u8] = embed "../../example/maybe.txt"
const baby: [u8] = embed "../../example/baby.txt"
const example_table: [u8] = embed "../../example/shapes.txt"

test "the example keeps the B of \"maybe\"" with scenarios {
  outcome = lipsync(maybe, "--fps 24 --on twos", example_table)
  expect outcome.stderr == ""
  expect shapes_shown(outcome) == "rest rest MBP MBP E E MBP MBP E E etc etc AI AI AI AI"
}

test "mixed opens the lips in \"baby\", where twos can only warn" with scenarios {
  expect warnings_given(lipsync(baby, "--fps 24 --on twos", example_table)) == [
    "line:4: no room to open the lips before B at 0.205s, so two closures run together at frame 5",
  ]

  mixed = lipsync(baby, "--fps 24 --on mixed", example_table)
  expect mixed.stderr == ""
  expect shapes_shown(mixed) == "MBP MBP MBP E MBP MBP MBP MBP E E E E"
}

test "a lead of four frames loses the first B of \"baby\"" with scenarios {
  expect warnings_given(lipsync(baby, "--fps 24 --lead 4", example_table))
    == ["line:2: no room for B at 0s, which the lead puts before frame 1, so it's left out"]
}
