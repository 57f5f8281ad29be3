// lipsync DIALOGUE --shapes TABLE --fps RATE [--on ones|twos|mixed] [--lead N]
import cli
import io
import system
import ./dialogue
import ./exposure { Exposure, Timing }
import ./grid { FrameRate, Lead }
import ./plan { TooManyFrames }
import ./report
import ./shapes
import ./source { Mistake }

// Prints an exposure sheet of mouth shapes for a line of dialogue.
data Options {
  dialogue: cli.File,  // the sounds, with lines like "0.20 0.23 B" (start and end in seconds)
  shapes: cli.File,    // your table, with lines like "AI: AA AE" and "MBP (closed): M B P"
  fps: FrameRate,      // frames per second, such as 24 or 29.97
  // hold each drawing for one frame, for two, or for two where there's room
  timing: Timing = :ones,
  lead: Lead = 0,  // move the mouth this many frames before the sound is heard
}

Options is cli.Cli {
  dialogue as "DIALOGUE",
  shapes as "--shapes TABLE",
  fps as "--fps RATE",
  timing as "--on",
  lead as "--lead N"
}

// The sheet that's printed has the rate, the timing and the lead that were asked for.
claim before report.write_sheet(planned, _) {
  any cli.read<Options>(_, _, _, _, _) returned options {
    planned.grid().rate == options.fps
      and planned.grid().lead == options.lead
      and planned.timing == options.timing
      and planned.grid().hold == if options.timing == :ones { :ones } else { :twos }
  }
}

// Returns the sheet and all of its warnings.
fn read_and_plan(options: Options) -> (Exposure, List<Text>) {
  table = shapes.parse(io.read_text(options.shapes.path())) catch Mistake(mistake) {
    fail BadFile { name: options.shapes.text(), mistake }
  }

  (planned, about_dialogue) = {
    sounds = dialogue.parse(io.read_text(options.dialogue.path()))
    finished = plan.exposure_for(sounds, table, options.fps, options.timing, options.lead)
    found = report.dialogue_warnings(sounds, table, finished)
    (finished, found)
  } catch Mistake(mistake) {
    fail BadFile { name: options.dialogue.text(), mistake }
  }

  var warnings = report.table_warnings(table, options.shapes.text())
  for warning in about_dialogue { warnings.push(warning.in_file(options.dialogue.text())) }
  (planned, warnings)
}

data BadFile { name: Text, mistake: Mistake }

fn BadFile.message(self) -> Text {
  place = if @mistake.line is some(line) { "{@name}:{line}" } else { @name }
  "{place}: {@mistake.message}"
}

// Returns false if the warning was lost, which `Log.line` wouldn't tell us.
fn warn(message: Str) -> Bool {
  Stderr.write("lipsync: warning: {system.unquoted_line(message)}\n") is :done
}

fn report_error(exit_code: u8, message: Str) -> u8 {
  io.report(exit_code, "lipsync: {system.unquoted_line(message)}")
}

fn main() -> u8 {
  options = cli.read<Options>("lipsync") catch e { return cli.report(e) }
  (planned, warnings) = read_and_plan(options) catch e {
    return match e {
      BadFile(file) => report_error(1, file.message())
      TooManyFrames(_) => report_error(1, "the sheet would have too many frames to count")
      io.Error(reason) => report_error(2, "{reason}")
    }
  }

  var is_warning_lost = false
  for warning in warnings {
    if not warn(warning) { is_warning_lost = true }
  }

  io.with_stdout(add => report.write_sheet(planned, line => add("{line}\n"))) catch e {
    return report_error(3, "the sheet is incomplete: {e}")
  }

  if is_warning_lost { 3 } else { 0 }
}
