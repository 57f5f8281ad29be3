// The finished sheet, frame by frame.
import ./grid { Grid, Hold }
import ./sheet { Sheet }

// What the animator works on. Mixed starts from the sheet on twos.
pub table Timing | hold: Hold {
  ones           | :ones
  twos           | :twos
  mixed          | :twos
}

// Cues are named by their index in the rounding's list.
pub type Exposure { pub readonly sheet: Sheet, pub readonly timing: Timing }

pub fn Exposure.new(take sheet: Sheet, timing: Timing) -> Exposure {
  // On twos, each pair of frames shows the same drawing.
  claim every frame in 0..result.grid().frames {
    result.cue_at(frame)
      == result.sheet.cue_at(if result.grid().hold == :twos { frame / 2 } else { frame })
  }

  Exposure { sheet, timing }
}

pub fn Exposure.grid(self) -> read Grid { @sheet.rounding.grid }

// Returns the index of the cue that a frame shows.
pub fn Exposure.cue_at(self, frame: Size) -> Size { @sheet.cue_at(@grid().drawing_of(frame)) }

// Returns the frames at which one closure follows another, though the lips opened between them.
pub fn Exposure.run_together(self) -> Set<Size> {
  Set.of(@sheet.run_together().map(drawing => Size(@grid().first_frame(drawing))))
}
