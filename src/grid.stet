// Divides the dialogue's time into frames, and the frames into drawings. The arithmetic is exact,
// so a long take doesn't drift.
import ./dialogue { Microseconds, Seconds }

pub type Millionths = Decimal(6)
pub type FrameRate = Millionths where it > 0, "has to be above 0"

// Positions on the sheet. Both count from 0, though frames are printed from 1.
pub type Frame = Size
pub type Drawing = Size

// How many frames each drawing is held for.
pub table Hold | frames: Int {
  ones         | 1
  twos         | 2
}

// How many frames the mouth moves before the sound is heard.
pub type Lead = Int where 0 <= it <= 100

pub type Grid {
  pub readonly rate: FrameRate,
  pub readonly hold: Hold,
  pub readonly lead: Lead,
  pub readonly frames: Size,
}
  claim @frames >= 1

// Times and rates both count millionths, so their product counts ticks, this many to a frame.
const ticks_per_frame = 1_000_000_000_000

// A count of microseconds, with room for the one after the last time that a file can give.
type WideTime = i128 where 0 <= it <= 1 << 63

// A time was rounded to the microsecond, which may have put it just past the frame that it was on.
// So it counts from half a microsecond earlier, the first moment that rounds to it.
fn ticks_at(time: WideTime, rate: FrameRate) -> i128 { max(time * rate.units - rate.units / 2, 0) }

pub fn Grid.ticks(self, time: Seconds) -> i128 { ticks_at(time.units, @rate) }

// When the dialogue's last frame is over, in ticks.
pub fn Grid.end(self) -> i128 { i128(@frames) * ticks_per_frame }

// Whether a cue with this start and end would come wholly before frame 1. One that takes no time,
// just as the lead ends, doesn't. It's like one at 0 with no lead. So the lead has to cover the
// cue's whole first microsecond, since a start that's any closer counts as at the lead's end.
pub fn Grid.is_over_in_lead(self, start: Seconds, end_ticks: i128) -> Bool {
  lead = @lead * ticks_per_frame
  a_microsecond_in = ticks_at(i128(start.units) + 1, @rate)
  a_microsecond_in <= lead and end_ticks <= lead
}

// Returns none if there would be no frames, or too many to count.
pub fn Grid.covering(length: Seconds, rate: FrameRate, hold: Hold, lead: Lead = 0) -> Grid? {
  claim (result is none)
    == (length == 0 or ticks_at(length.units, rate) > (1 << 56) * ticks_per_frame)

  // The dialogue ends during the last frame, and the lead has no part in that.
  claim if result is some(grid) {
    grid.rate == rate
      and grid.hold == hold
      and grid.lead == lead
      and (grid.frames - 1) * ticks_per_frame < ticks_at(length.units, rate)
      and ticks_at(length.units, rate) <= grid.frames * ticks_per_frame
  }

  frames = try Size.of((ticks_at(length.units, rate) + ticks_per_frame - 1) / ticks_per_frame)
  if frames == 0 { return none }
  Grid { rate, hold, lead, frames }
}

// On twos, an odd number of frames leaves the last drawing with just one.
pub fn Grid.drawings(self) -> Size {
  claim (result - 1) * @hold.frames < @frames <= result * @hold.frames

  @frames.ceil_div(@hold.frames)
}

pub fn Grid.drawing_of(self, frame: Frame) -> Drawing {
  // Every frame belongs to a drawing on the sheet.
  claim if frame < @frames { result < @drawings() }

  frame / @hold.frames
}

pub fn Grid.first_frame(self, drawing: Drawing) -> Int { drawing * @hold.frames }

pub fn Grid.start_time(self, frame: Frame) -> Microseconds {
  require frame < @frames

  Microseconds.units(Int(i128(frame) * ticks_per_frame / @rate.units))
}

// The moment of the dialogue, in ticks, that a drawing shows. It's halfway through the drawing's
// frames, and then later by the lead.
pub spec fn Grid.middle(self, drawing: Int) -> Int {
  first = drawing * @hold.frames
  (first + min(first + @hold.frames, @frames)) * (ticks_per_frame / 2) + @lead * ticks_per_frame
}

// Brings a moment, in ticks, forward by the lead, and rounds it to the nearest change of drawing.
// Returns the drawing that starts there, or `drawings()` for the end of the sheet. A tie goes to
// the earlier one.
pub fn Grid.nearest_edge(self, moment: i128) -> Drawing {
  claim result <= @drawings()
  claim every drawing in 0..@drawings() { (drawing < result) == (@middle(drawing) < moment) }

  ticks = max(moment - @lead * ticks_per_frame, 0)
  last_middle = (i128(@first_frame(@drawings() - 1)) + @frames) * (ticks_per_frame / 2)
  if ticks > last_middle { return @drawings() }

  ticks_per_drawing = @hold.frames * ticks_per_frame
  Drawing((ticks + ticks_per_drawing / 2 - 1) / ticks_per_drawing)
}
