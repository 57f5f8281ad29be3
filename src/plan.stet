// The whole way from the file's sounds to the finished sheet. The claims here are the rules of
// NOTES.md, put in terms of those sounds, so they also cover how the steps are joined.
import ./dialogue {
  Cue, Dialogue, Sound, begins_with, closes_lips, end_of, opens_lips, spans, voices,
}
import ./exposure { Exposure, Timing }
import ./grid { FrameRate, Grid, Hold }
import ./rounding { Rounding }
import ./shapes { Mouth, Table }
import ./sheet { Sheet }

pub data TooManyFrames {}

// A time in microseconds, multiplied by a rate in millionths, counts these parts of a frame.
const frame_parts = 1_000_000_000_000

// Where a time falls, in those parts. Up to half a microsecond past a frame's edge or a drawing's
// middle counts as on it, since the file can't say it more exactly.
spec fn moment(time: Int, rate: FrameRate) -> Int { max(time * rate.units - rate.units / 2, 0) }

pub fn exposure_for(sounds: [Sound], table: Table, rate: FrameRate, timing: Timing) -> Exposure {
  proved require dialogue.has_rising_lines(sounds)

  Exposure(sheet_for(sounds, table, rate, timing.hold), timing)
}

// The whole drawings, before mixed splits any.
fn sheet_for(sounds: [Sound], table: Table, rate: FrameRate, hold: Hold) -> Sheet {
  proved require dialogue.has_rising_lines(sounds)
  spec length = moment(end_of(sounds, sounds.size), rate)
  claim succeeds == (dialogue.is_playable(sounds, table) and length <= (1 << 56) * frame_parts)

  // The dialogue ends during the sheet's last frame.
  claim if succeeds {
    grid = result.rounding.grid
    grid.rate == rate
      and grid.hold == hold
      and (grid.frames - 1) * frame_parts < length <= grid.frames * frame_parts
  }

  // Every closing of the lips is on the sheet, or on the list of those left out.
  claim if succeeds {
    every sound in sounds {
      if closes_lips(sound, table) {
        any cue in 0..result.rounding.cues.size {
          voices(result.rounding.cues, cue, sound, table)
            and (result.shows(cue) or result.left_out.has(cue))
        }
      }
    }
  }

  // Speech stays in sync: a drawing shows the sound at its middle, unless a closure borrowed it.
  claim if succeeds {
    every drawing in 0..result.rounding.grid.drawings() {
      every sound in sounds {
        if has_middle(result.rounding.grid, drawing, sound.start.units, sound.end.units) {
          table.mouth_for(sound.name) == result.mouth_at(drawing)
            or is_borrowed(result, drawing, sounds, table)
        }
      }
    }
  }

  // In the same way, the mouth rests during every gap.
  claim if succeeds {
    every drawing in 0..result.rounding.grid.drawings() {
      every at, sound in sounds {
        if has_middle(result.rounding.grid, drawing, end_of(sounds, at), sound.start.units) {
          result.mouth_at(drawing) == table.rest or is_borrowed(result, drawing, sounds, table)
        }
      }
    }
  }

  // Borrowing never erases a closure, and erases no other sound without listing it as replaced.
  claim if succeeds {
    every drawing in 0..result.rounding.grid.drawings() {
      every sound in sounds {
        if has_middle(result.rounding.grid, drawing, sound.start.units, sound.end.units) {
          cue = result.rounding.cue_at(drawing)
          voices(result.rounding.cues, cue, sound, table)
            and (result.shows(cue) or (not closes_lips(sound, table) and result.has_replaced(cue)))
        }
      }
    }
  }

  // Two closures are found to run together exactly when the lips opened between them in the file.
  claim if succeeds {
    every drawing in 1..result.rounding.grid.drawings() {
      cues = result.rounding.cues
      result.run_together().has(drawing) == opens_between(
        cues[result.cue_at(drawing - 1)],
        cues[result.cue_at(drawing)],
        sounds,
        table,
      )
    }
  }

  spoken = Dialogue(sounds, table)
  grid = Grid.covering(spoken.length, rate, hold) else fail TooManyFrames {}
  planned = Sheet(Rounding(spoken, grid))

  // Rounding gives a drawing to the one cue that spans its middle, and only a loan changes that.
  prove every drawing in 0..grid.drawings() {
    every cue in 0..spoken.cues.size {
      every start: Int, end: Int {
        if spans(spoken.cues, cue, start, end) and has_middle(grid, drawing, start, end) {
          planned.rounding.cue_at(drawing) == cue
        }
      }
    }
  }

  prove every drawing in 0..grid.drawings() {
    planned.cue_at(drawing) == planned.rounding.cue_at(drawing)
      or is_borrowed(planned, drawing, sounds, table)
  }

  planned
}

// Whether both are closures, and the file has an open sound that takes time between them.
spec fn opens_between(earlier: Cue, later: Cue, sounds: [Sound], table: Table) -> Bool {
  earlier.is_closure() and later.is_closure() and any sound in sounds {
    opens_lips(sound, table) and sound.start < sound.end and earlier.line < sound.line < later.line
  }
}

// Whether a drawing's middle falls in this time, which is in microseconds.
spec fn has_middle(grid: Grid, drawing: Int, start: Int, end: Int) -> Bool {
  moment(start, grid.rate) <= grid.middle(drawing) < moment(end, grid.rate)
}

// Whether a drawing shows a closure from the file that rounding dropped, and no other drawing's
// middle lies between the two.
spec fn is_borrowed(planned: Sheet, drawing: Size, sounds: [Sound], table: Table) -> Bool {
  grid = planned.rounding.grid
  closure = planned.cue_at(drawing)
  closure < planned.rounding.cues.size and planned.rounding.drops(closure) and any sound in sounds {
    closes_lips(sound, table)
      and begins_with(planned.rounding.cues[closure], sound, table)
      and (drawing == 0 or grid.middle(drawing - 1) < moment(sound.start.units, grid.rate))
      and (drawing + 1 >= grid.drawings()
        or moment(sound.start.units, grid.rate) <= grid.middle(drawing + 1))
  }
}
