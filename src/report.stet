// How the sheet looks.
import printf
import unicode
import ./dialogue
import ./rounding { Rounding }

// Passes on one row at a time, so that a long sheet is never all in memory.
pub fn write_sheet<E>(sheet: Rounding, write_line: fn(Str) fails E) {
  grid = sheet.grid
  rate = grid.rate.text().without_trailing_zeros()
  write_line("{grid.frames.with_noun("frame", "frames")} at {rate} fps, on {grid.hold.name}")
  write_line("")

  last_frame = grid.frames - 1
  columns = Columns {
    frame: widest(["Frame", "{grid.frames}"]),
    time: widest(["Time", time_text(grid.start_time(last_frame))]),
    shape: max(widest(["Shape"]), widest(sheet.cues.map(cue => cue.mouth.shape))),
  }

  write_line(columns.row("Frame", "Time", "Shape", "Sounds"))

  var previous: Size? = none
  for frame in 0..grid.frames {
    index = sheet.cue_at(grid.drawing_of(frame))
    cue = sheet.cues[index]
    sounds = if index == previous { "" } else { cue.sounds.join(" ") }
    write_line(
      columns.row("{frame + 1}", time_text(grid.start_time(frame)), cue.mouth.shape, sounds)
    )
    previous = index
  }
}

// The width of each column but the last.
data Columns { frame: Int, time: Int, shape: Int }

fn Columns.row(self, frame: Str, time: Str, shape: Str, sounds: Str) -> Text {
  cells = [
    frame.pad_start(@frame),
    time.pad_start(@time),
    unicode.pad_end(printf.replace_control_chars(shape), @shape),
    printf.replace_control_chars(sounds),
  ]
  cells.join("  ").trim_end()
}

fn widest(cells: [Text]) -> Int {
  cells.map(cell => unicode.display_width(printf.replace_control_chars(cell))).max() else 0
}

fn time_text(time: dialogue.Microseconds) -> Text {
  milliseconds = time.units.mul_div(1, 1000, :half_up) else panic("dividing can't overflow")
  "{milliseconds / 1000}.{(milliseconds % 1000).zero_pad(3)}"
}
