// How the sheet and its warnings look.
import printf
import unicode
import ./dialogue { Cue, Microseconds, Sound, opens_lips }
import ./exposure { Exposure, Loan }
import ./grid { Drawing, Frame, Grid }
import ./rounding { CueIndex }
import ./shapes { Table, Unmarked }

// Passes on one row at a time, so that a long sheet is never all in memory.
pub fn write_sheet<E>(planned: Exposure, write_line: fn(Str) fails E) {
  // There's one row for each frame, in order, with that frame's shape.
  claim if succeeds { frame_row.calls.size == planned.grid().frames }
  claim before frame_row(_, _, row_frame, shape, _) {
    row_frame == frame_row.calls.size and shape == planned.mouth_at_frame(row_frame).shape
  }

  grid = planned.grid()
  write_line(heading(planned))
  write_line("")

  shape_names = List.filled_by(planned.cue_count(), index => planned.mouth_of(index).shape[..])
  columns = Columns {
    frame: widest(["Frame", "{grid.frames}"]),
    time: widest(["Time", time_text(grid.start_time(grid.frames - 1))]),
    shape: max(widest(["Shape"]), widest(shape_names)),
  }

  write_line(columns.row("Frame", "Time", "Shape", "Sounds"))

  var previous: CueIndex? = none
  for frame in 0..grid.frames {
    index = planned.index_at_frame(frame)
    sounds = if index == previous { "" } else { caption(planned, frame) }
    write_line(frame_row(columns, grid, frame, planned.mouth_of(index).shape, sounds))
    previous = index
  }
}

fn heading(planned: Exposure) -> Text {
  grid = planned.grid()
  rate = grid.rate.text().without_trailing_zeros()
  var text = "{grid.frames.with_noun("frame", "frames")} at {rate} fps, on {grid.hold.name}"
  if planned.timing == :mixed {
    text += ", with {planned.split_pairs().size.with_noun("pair", "pairs")} on ones"
  }

  if grid.lead > 0 { text += ", {grid.lead.with_noun("frame", "frames")} ahead" }
  text
}

fn frame_row(columns: Columns, grid: Grid, frame: Frame, shape: Str, sounds: Str) -> Text {
  columns.row("{frame + 1}", time_text(grid.start_time(frame)), shape, sounds)
}

// What's written beside the first frame of a cue. The closing silence has no sounds, and never
// borrows.
fn caption(planned: Exposure, frame: Frame) -> Text {
  cue = planned.file_cues().get(planned.index_at_frame(frame)) else return ""
  sounds = cue.sounds.join(" ")
  lender = planned.lender_of_frame(frame) else return sounds
  how = if planned.replaces_at_frame(frame) { "replaces" } else { "borrowed from" }
  "{sounds} ({how} {planned.mouth_of(lender).shape})"
}

// The width of each column but the last.
data Columns { frame: Int, time: Int, shape: Int }

fn Columns.row(self, frame: Str, time: Str, shape: Str, sounds: Str) -> Text {
  cells = [
    frame.pad_start(@frame),
    time.pad_start(@time),
    unicode.pad_end(printf.replace_control_chars(shape), @shape),
    printf.replace_control_chars(sounds),
  ]
  cells.join("  ").trim_end()
}

fn widest(cells: [Str]) -> Int {
  cells.map(cell => unicode.display_width(printf.replace_control_chars(cell))).max() else 0
}

fn time_text(time: Microseconds) -> Text {
  milliseconds = time.units.mul_div(1, 1000, :half_up) else panic("dividing can't overflow")
  "{milliseconds / 1000}.{(milliseconds % 1000).zero_pad(3)}"
}

pub data Warning { line: Int, message: Text }

pub fn Warning.in_file(self, file_name: Str) -> Text { "{file_name}:{@line}: {@message}" }

// These are already placed in their file, since the last is about all of it and has no line.
pub fn table_warnings(table: Table, file_name: Str) -> List<Text> {
  var found = table.unmarked.map(entry => unmarked_warning(entry).in_file(file_name))
  if not table.has_closed_shape() { found.push(no_closed_shape_warning(file_name)) }
  found
}

fn unmarked_warning(entry: Unmarked) -> Warning {
  Warning {
    line: entry.line,
    message: "{entry.shape} isn't marked (closed), so its brief sounds won't be kept",
  }
}

fn no_closed_shape_warning(file_name: Str) -> Text {
  "{file_name}: no shape is marked (closed), so brief closures won't be kept"
}

pub fn dialogue_warnings(sounds: [Sound], table: Table, planned: Exposure) -> List<Warning> {
  // There's a warning at the line of each closure that was left out, replaced a shape or runs
  // together with the one before it, of the first open sound wherever the mouth stays at rest, and
  // of each open sound that takes no time, and no other.
  claim result.size
    == planned.left_out().size
      + planned.replaced().size
      + planned.lost_openings().run_together.size
      + planned.lost_openings().at_rest.size
      + sounds.count(sound => opens_lips(sound, table) and sound.start == sound.end)
  claim every closure in planned.left_out() {
    any warning in result { warning.line == planned.file_cues()[closure].line }
  }

  claim every drawing in planned.replaced() {
    any warning in result {
      warning.line == planned.file_cues()[planned.loan_at_drawing(drawing).closure].line
    }
  }

  claim every frame in planned.lost_openings().run_together {
    result.has(run_together_warning(planned, frame))
  }

  claim every frame in planned.lost_openings().at_rest {
    result.has(at_rest_warning(planned, frame))
  }

  claim every sound in sounds {
    if opens_lips(sound, table) and sound.start == sound.end { result.has(no_time_warning(sound)) }
  }

  claim result.map(warning => warning.line).is_sorted()

  var found = planned.left_out().map(closure => left_out_warning(planned, closure))
  for drawing in planned.replaced() { found.push(replaced_warning(planned, drawing)) }

  lost = planned.lost_openings()
  found.append(lost.run_together.map(frame => run_together_warning(planned, frame)))
  found.append(lost.at_rest.map(frame => at_rest_warning(planned, frame)))
  unseen =
    sounds.filter(sound => sound.start == sound.end and table.mouth_for(sound.name)?.lips == :open)
  found.append(unseen.map(sound => no_time_warning(sound)))

  found.sort_by(warning => warning.line)
  found
}

fn left_out_warning(planned: Exposure, closure: CueIndex) -> Warning {
  cause = if planned.is_too_early(closure) { ", which the lead puts before frame 1" } else { "" }
  no_room(planned.file_cues()[closure], "it's left out", cause)
}

fn replaced_warning(planned: Exposure, drawing: Drawing) -> Warning {
  Loan { closure, lender } = planned.loan_at_drawing(drawing)
  shape = planned.mouth_of(lender).shape

  // On mixed, such a closure can only have given up its last frame, so it starts where it did.
  frame = planned.grid().first_frame(drawing)
  no_room(planned.file_cues()[closure], "it replaces {shape} at frame {frame + 1}")
}

fn run_together_warning(planned: Exposure, frame: Frame) -> Warning {
  claim result.line == planned.file_cues()[planned.index_at_frame(frame)].line

  closure = planned.file_cues()[planned.index_at_frame(frame)]
  outcome = "two closures run together at frame {frame + 1}"
  Warning {
    line: closure.line,
    message: "no room to open the lips before {describe(closure)}, so {outcome}",
  }
}

fn at_rest_warning(planned: Exposure, frame: Frame) -> Warning {
  // It names the first open cue after the one that's on the frame before.
  spec cues = planned.file_cues()
  claim any index in planned.index_at_frame(frame - 1)..planned.index_at_frame(frame) {
    cues[index].mouth.lips == :open
      and result.line == cues[index].line
      and every earlier in planned.index_at_frame(frame - 1)..index {
        cues[earlier].mouth.lips != :open
      }
  }

  skipped = planned.file_cues()[planned.index_at_frame(frame - 1)..planned.index_at_frame(frame)]
  opening = skipped.first_where(cue => cue.is_open()) else panic("the lips open before this frame")
  no_room(opening, "the lips don't open before frame {frame + 1}")
}

fn no_time_warning(sound: Sound) -> Warning {
  claim result.line == sound.line

  Warning {
    line: sound.line,
    message: "{sound.name} at {dialogue.show(sound.start)} takes no time, so it's left out",
  }
}

fn no_room(cue: Cue, outcome: Str, cause: Str = "") -> Warning {
  Warning { line: cue.line, message: "no room for {describe(cue)}{cause}, so {outcome}" }
}

fn describe(cue: Cue) -> Text { "{cue.sounds.join(" ")} at {dialogue.show(cue.start)}" }
