// The whole way from the file's sounds to the finished sheet. The claims here are the rules of
// NOTES.md, put in terms of those sounds, so they also cover how the steps are joined.
import ./dialogue { Dialogue, Sound, begins_with, closes_lips, end_of, opens_lips, spans, voices }
import ./exposure { Exposure, Timing }
import ./grid { Drawing, Frame, FrameRate, Grid, Hold, Lead }
import ./rounding { CueIndex, Rounding }
import ./shapes { Mouth, Table }
import ./sheet { Sheet }

pub data TooManyFrames {}

// A time in microseconds, multiplied by a rate in millionths, counts ticks, this many to a frame.
// The claims define ticks for themselves, so that a slip in grid.stet can't change them too.
const ticks_per_frame = 1_000_000_000_000

// Where a time falls, in ticks. Up to half a microsecond past a frame's edge or a drawing's
// middle counts as on it, since the file can't say it more exactly.
spec fn ticks_at(time: Int, rate: FrameRate) -> Int { max(time * rate.units - rate.units / 2, 0) }

// When a cue takes over, in ticks. The closing silence waits for the end of the last sound's frame.
spec fn onset(plain: Rounding, index: CueIndex) -> Int {
  if index < plain.file_cues.size {
    ticks_at(plain.file_cues[index].start.units, plain.grid.rate)
  } else {
    plain.grid.frames * ticks_per_frame
  }
}

pub fn exposure_for(
  sounds: [Sound],
  table: Table,
  rate: FrameRate,
  timing: Timing,
  lead: Lead,
) -> Exposure {
  proved require dialogue.has_rising_lines(sounds)

  // It starts from the drawings, and so has their length. For mixed, they're the ones on twos.
  spec hold = if timing == :ones { Hold.ones } else { Hold.twos }
  claim succeeds == (sheet_for(sounds, table, rate, hold, lead) returns _)
  claim if succeeds {
    identical(result.sheet, sheet_for(sounds, table, rate, hold, lead)) and result.timing == timing
  }

  // A frame shows its drawing, unless mixed gave it to a sound that was brought back.
  claim if succeeds {
    every frame in 0..result.grid().frames {
      result.index_at_frame(frame)
          == result.sheet.index_at_drawing(if timing == :ones { frame } else { frame / 2 })
        or (timing == :mixed and is_brought_back(result, frame))
    }
  }

  // Every closure is on the frames or on the list of those left out, and never both.
  claim if succeeds {
    every sound in sounds {
      if closes_lips(sound, table) {
        any index in 0..result.file_cues().size {
          voices(result.file_cues(), index, sound, table)
            and (result.shows(index) or result.left_out().has(index))
        }
      }
    }
  }

  claim if succeeds {
    every closure in result.left_out() { not result.shows(closure) }
  }

  // What the lead puts before frame 1 never gets a frame. With no lead, there's no such cue.
  claim if succeeds {
    every frame in 0..result.grid().frames {
      not result.sheet.rounding.is_too_early(result.index_at_frame(frame))
    }
  }

  claim if succeeds and lead == 0 { result.sheet.rounding.first_index == 0 }

  // Two closures are found to run together exactly when the lips opened between them in the file.
  claim if succeeds {
    every frame in 1..result.grid().frames {
      if result.lost_openings() returns found {
        (earlier, later) = (result.mouth_at_frame(frame - 1), result.mouth_at_frame(frame))
        found.run_together.has(frame)
          == (earlier.lips == :closed
            and later.lips == :closed
            and follows_lost_open_sound(result, frame, sounds, table))
      }
    }
  }

  // The mouth is found to stay at rest exactly when it has the resting shape on two frames, at
  // least one is a pause, and the lips opened between them in the file.
  claim if succeeds {
    every frame in 1..result.grid().frames {
      if result.lost_openings() returns found {
        (earlier, later) = (result.mouth_at_frame(frame - 1), result.mouth_at_frame(frame))
        found.at_rest.has(frame)
          == (earlier.shape == later.shape
            and (earlier.lips == :resting or later.lips == :resting)
            and follows_lost_open_sound(result, frame, sounds, table))
      }
    }
  }

  planned = Exposure(sheet_for(sounds, table, rate, timing.hold, lead), timing)
  prove every frame in 0..planned.grid().frames {
    if timing == :mixed and planned.is_single(frame) { is_brought_back(planned, frame) }
  }

  prove every frame in 1..planned.grid().frames {
    planned.sheet.rounding.is_shut_around_opening(
      planned.index_at_frame(frame - 1),
      planned.index_at_frame(frame),
    ) == follows_lost_open_sound(planned, frame, sounds, table)
  }

  planned
}

// The whole drawings, before mixed splits any.
fn sheet_for(sounds: [Sound], table: Table, rate: FrameRate, hold: Hold, lead: Lead) -> Sheet {
  proved require dialogue.has_rising_lines(sounds)
  spec length = ticks_at(end_of(sounds, sounds.size), rate)
  claim succeeds == (dialogue.is_playable(sounds, table) and length <= (1 << 56) * ticks_per_frame)

  // The dialogue ends during the sheet's last frame, whatever the lead.
  claim if succeeds {
    grid = result.rounding.grid
    grid.rate == rate
      and grid.hold == hold
      and grid.lead == lead
      and (grid.frames - 1) * ticks_per_frame < length <= grid.frames * ticks_per_frame
  }

  // Every closing of the lips is on the sheet, or on the list of those left out.
  claim if succeeds {
    every sound in sounds {
      if closes_lips(sound, table) {
        any index in 0..result.rounding.file_cues.size {
          voices(result.rounding.file_cues, index, sound, table)
            and (result.shows(index) or result.left_out.has(index))
        }
      }
    }
  }

  // From the first drawing to the last, the moment that's shown is ahead by just the lead.
  claim if succeeds {
    grid = result.rounding.grid
    every drawing in 0..grid.drawings() {
      first = drawing * hold.frames
      end = min(first + hold.frames, grid.frames)
      2 * grid.middle(drawing) == (first + end + 2 * lead) * ticks_per_frame
    }
  }

  // Speech stays in sync: a drawing shows the sound at that moment, unless a closure borrowed it.
  claim if succeeds {
    every drawing in 0..result.rounding.grid.drawings() {
      every sound in sounds {
        if has_middle(result.rounding.grid, drawing, sound.start.units, sound.end.units) {
          table.mouth_for(sound.name) == result.mouth_at_drawing(drawing)
            or is_borrowed(result, drawing, sounds, table)
        }
      }
    }
  }

  // In the same way, the mouth rests during every gap.
  claim if succeeds {
    every drawing in 0..result.rounding.grid.drawings() {
      every at, sound in sounds {
        if has_middle(result.rounding.grid, drawing, end_of(sounds, at), sound.start.units) {
          result.mouth_at_drawing(drawing) == table.rest
            or is_borrowed(result, drawing, sounds, table)
        }
      }
    }
  }

  // The last sound is held to the end of its frame, and then the mouth rests.
  claim if succeeds {
    (grid, last) = (result.rounding.grid, sounds[sounds.size - 1])
    every drawing in 0..grid.drawings() {
      is_borrowed(result, drawing, sounds, table)
        or if grid.middle(drawing) >= grid.frames * ticks_per_frame {
          result.mouth_at_drawing(drawing) == table.rest
        } else if last.start < last.end and grid.middle(drawing) >= length {
          table.mouth_for(last.name) == result.mouth_at_drawing(drawing)
        } else {
          true
        }
    }
  }

  // A cue is too early exactly when it starts before the lead is over, and doesn't outlast it.
  claim if succeeds {
    plain = result.rounding
    every index in 0..plain.cue_count() {
      plain.is_too_early(index)
        == (index + 1 < plain.cue_count()
          and ticks_at(plain.file_cues[index].start.units + 1, rate) <= lead * ticks_per_frame
          and onset(plain, index + 1) <= lead * ticks_per_frame)
    }
  }

  // Borrowing never erases a closure, and erases no other sound without listing it as replaced.
  claim if succeeds {
    every drawing in 0..result.rounding.grid.drawings() {
      every sound in sounds {
        if has_middle(result.rounding.grid, drawing, sound.start.units, sound.end.units) {
          index = result.rounding.index_at_drawing(drawing)
          voices(result.rounding.file_cues, index, sound, table)
            and (result.shows(index)
              or (not closes_lips(sound, table) and result.has_replaced(index)))
        }
      }
    }
  }

  // The cues have an opening between two closures or pauses exactly when the file does.
  claim if succeeds {
    every earlier in 0..result.rounding.cue_count() {
      every later in 0..result.rounding.cue_count() {
        result.rounding.is_shut_around_opening(earlier, later)
          == is_shut_around_open_sound(result.rounding, earlier, later, sounds, table)
      }
    }
  }

  // Each cue starts between the middles of the drawings on either side of its edge.
  claim if succeeds {
    grid = result.rounding.grid
    every drawing in 0..grid.drawings() {
      every index in 0..result.rounding.cue_count() {
        (index <= result.rounding.index_at_drawing(drawing))
          == (onset(result.rounding, index) <= grid.middle(drawing))
      }
    }
  }

  // The two lists have just what's missing.
  claim if succeeds {
    (every closure in result.left_out { not result.shows(closure) })
      and every drawing in result.replaced { result.is_gone(drawing) }
  }

  spoken = Dialogue(sounds, table)
  grid = Grid.covering(spoken.length, rate, hold, lead) else fail TooManyFrames {}
  spec cues = spoken.cues
  planned = Sheet(Rounding(spoken, grid, table.rest))

  prove every cue in cues { grid.ticks(cue.start) == ticks_at(cue.start.units, rate) }
  prove every drawing in 0..grid.drawings() {
    every index in 0..planned.rounding.cue_count() {
      (index <= planned.rounding.index_at_drawing(drawing))
        == (onset(planned.rounding, index) <= grid.middle(drawing))
    }
  }

  // No sound outlasts the dialogue, so none reaches into the closing silence.
  prove every sound in sounds { sound.end.units <= end_of(sounds, sounds.size) }

  // Rounding gives a drawing to the one cue that spans its middle, and only a loan changes that.
  prove every drawing in 0..grid.drawings() {
    every index in 0..cues.size {
      every start: Int, end: Int {
        if end <= end_of(sounds, sounds.size)
            and spans(cues, index, start, end)
            and has_middle(grid, drawing, start, end) {
          planned.rounding.index_at_drawing(drawing) == index
        }
      }
    }
  }

  prove every drawing in 0..grid.drawings() {
    planned.index_at_drawing(drawing) == planned.rounding.index_at_drawing(drawing)
      or is_borrowed(planned, drawing, sounds, table)
  }

  planned
}

// Whether a frame is the only one of a cue that has no drawing on twos, and is where it was spoken:
// either the cue covers the middle of the frame's pair, or no other pair's middle lies between
// them.
spec fn is_brought_back(mixed: Exposure, frame: Frame) -> Bool {
  (grid, index, drawing) = (mixed.grid(), mixed.index_at_frame(frame), frame / 2)
  start = onset(mixed.sheet.rounding, index)
  not mixed.sheet.shows(index)
    and (every other in 0..grid.frames { other == frame or mixed.index_at_frame(other) != index })
    and (index == mixed.sheet.rounding.index_at_drawing(drawing)
      or ((drawing == 0 or grid.middle(drawing - 1) < start)
        and (drawing + 1 >= grid.drawings() or start <= grid.middle(drawing + 1))))
}

// The same as `is_shut_around_open_sound`, for the cues on this frame and the one before it.
spec fn follows_lost_open_sound(
  planned: Exposure,
  frame: Frame,
  sounds: [Sound],
  table: Table,
) -> Bool {
  frame > 0
    and is_shut_around_open_sound(
      planned.sheet.rounding,
      planned.index_at_frame(frame - 1),
      planned.index_at_frame(frame),
      sounds,
      table,
    )
}

// Whether each cue is a closure or a pause, and the file has an open sound that takes time between
// them.
spec fn is_shut_around_open_sound(
  plain: Rounding,
  earlier: CueIndex,
  later: CueIndex,
  sounds: [Sound],
  table: Table,
) -> Bool {
  plain.mouth_of(earlier).lips != :open
    and plain.mouth_of(later).lips != :open
    and any sound in sounds {
      opens_lips(sound, table)
        and sound.start < sound.end
        and not comes_before(sound, plain, earlier)
        and comes_before(sound, plain, later)
    }
}

// A gap has the line of the sound after it, and every sound comes before the closing silence.
spec fn comes_before(sound: Sound, plain: Rounding, index: CueIndex) -> Bool {
  index >= plain.file_cues.size or sound.line < plain.file_cues[index].line
}

// Whether a drawing's middle falls in this time, which is in microseconds.
spec fn has_middle(grid: Grid, drawing: Int, start: Int, end: Int) -> Bool {
  ticks_at(start, grid.rate) <= grid.middle(drawing) < ticks_at(end, grid.rate)
}

// Whether a drawing shows a closure from the file that rounding dropped, and no other drawing's
// middle lies between the two.
spec fn is_borrowed(planned: Sheet, drawing: Drawing, sounds: [Sound], table: Table) -> Bool {
  grid = planned.rounding.grid
  closure = planned.index_at_drawing(drawing)
  closure < planned.rounding.file_cues.size
    and planned.rounding.drops(closure)
    and any sound in sounds {
      closes_lips(sound, table)
        and begins_with(planned.rounding.file_cues[closure], sound, table)
        and (drawing == 0 or grid.middle(drawing - 1) < ticks_at(sound.start.units, grid.rate))
        and (drawing + 1 >= grid.drawings()
          or ticks_at(sound.start.units, grid.rate) <= grid.middle(drawing + 1))
    }
}
