// The finished sheet, frame by frame. On mixed, single frames go to the sounds that twos left out
// or replaced, or that part two closures. As with a loan, that changes only the one frame, so
// nothing else can move.
import ./dialogue { Cue }
import ./grid { Drawing, Frame, Grid, Hold }
import ./rounding { CueIndex, Rounding }
import ./shapes { Mouth }
import ./sheet { Sheet }

// What the animator works on. Mixed starts from the sheet on twos.
pub table Timing | hold: Hold {
  ones           | :ones
  twos           | :twos
  mixed          | :twos
}

pub type Exposure {
  pub readonly sheet: Sheet,
  pub readonly timing: Timing,
  singles: Map<Frame, CueIndex> = Map(),  // The cue that each single frame went to.
  brought_back: Set<CueIndex> = Set(),    // The cues that got such a frame.
}
  // The frames are in spoken order.
  claim every later in 0..@grid().frames {
    every earlier in 0..later { @index_at_frame(earlier) <= @index_at_frame(later) }
  }

  // Nothing that's on the drawings is lost.
  claim every drawing in 0..@grid().drawings() { @shows(@sheet.index_at_drawing(drawing)) }

  // Only mixed has single frames. Each goes to a cue that had none, right where it was spoken.
  claim every frame, index in @singles {
    @timing == :mixed
      and frame < @grid().frames
      and @brought_back.has(index)
      and not @sheet.shows(index)
      and is_near(@sheet.rounding, index, frame / 2)
  }

  claim every frame, index in @singles {
    every other, its_index in @singles { its_index != index or other == frame }
  }

  claim every index in @brought_back { @shows(index) }

pub spec fn Exposure.shows(self, index: Int) -> Bool {
  any frame in 0..@grid().frames { @index_at_frame(frame) == index }
}

// Whether a frame is the only one of a cue that has no drawing, and is near where it was spoken.
pub spec fn Exposure.is_single(self, frame: Frame) -> Bool {
  not @sheet.shows(@index_at_frame(frame))
    and is_near(@sheet.rounding, @index_at_frame(frame), frame / 2)
    and every other in 0..@grid().frames {
      other == frame or @index_at_frame(other) != @index_at_frame(frame)
    }
}

// Whether a drawing is the cue's own, or one of the two whose middles it starts between.
spec fn is_near(plain: Rounding, index: CueIndex, drawing: Drawing) -> Bool {
  plain.first_index <= index < plain.cue_count()
    and (plain.index_at_drawing(drawing) == index
      or plain.edge(index) - 1 <= drawing <= plain.edge(index))
}

pub fn Exposure.new(take sheet: Sheet, timing: Timing) -> Exposure {
  proved require sheet.rounding.grid.hold == timing.hold
  proved require every drawing in sheet.replaced { sheet.is_gone(drawing) }
  claim identical(result.sheet, old sheet) and result.timing == timing
  claim every frame in 0..result.grid().frames {
    result.index_at_frame(frame)
        == result.sheet.index_at_drawing(if timing == :ones { frame } else { frame / 2 })
      or (timing == :mixed and result.is_single(frame))
  }

  // A shape stays on the list of those replaced exactly when no frame shows it.
  claim every drawing in 0..result.grid().drawings() {
    result.replaced().has(drawing)
      == (result.sheet.replaced.has(drawing)
        and not result.shows(result.sheet.rounding.index_at_drawing(drawing)))
  }

  var exposure = Exposure { sheet, timing }
  prove every drawing in 0..exposure.grid().drawings() {
    frame = if timing == :ones { drawing } else { 2 * drawing }
    frame < exposure.grid().frames
      and exposure.index_at_frame(frame) == exposure.sheet.index_at_drawing(drawing)
  }

  if timing == :mixed {
    exposure.bring_back_closures()
    exposure.bring_back_replaced()
    exposure.part_closures()
  }

  exposure
}

// A neighbor that isn't a closure gives first, and otherwise the earlier one.
fn Exposure.bring_back_closures(edit self) {
  proved require @timing == :mixed
  claim identical(@sheet, old @sheet) and @timing == :mixed

  for closure in copy @sheet.left_out {
    offers = @offers_beside(closure)
    frame = offers.first_where(frame => not @is_closed_at_frame(frame)) else offers.first()
    if frame is some(chosen) { @give(chosen, closure) }
  }
}

// A closure that replaced a cue has just that drawing, so it makes an offer only if it still has
// both frames.
fn Exposure.bring_back_replaced(edit self) {
  proved require @timing == :mixed
  claim identical(@sheet, old @sheet) and @timing == :mixed

  for drawing in copy @sheet.replaced {
    index = @sheet.rounding.index_at_drawing(drawing)
    if @offers(index, drawing, drawing).first() is some(frame) { @give(frame, index) }
  }
}

// The closure with more frames gives first, and otherwise the earlier one. It keeps a frame, so the
// closures that are still to be parted meet where they did.
fn Exposure.part_closures(edit self) {
  proved require @timing == :mixed
  claim identical(@sheet, old @sheet) and @timing == :mixed

  for meeting in @lost_openings().run_together.keys().sorted() {
    opening = @sheet.rounding.longest_opening(
      @index_at_frame(meeting - 1),
      @index_at_frame(meeting),
    ) else panic("the lips open between closures that run together")
    frame = @offers_beside(opening).max_by(frame => @frames_of(@index_at_frame(frame)))
    if frame is some(chosen) { @give(chosen, opening) }
  }
}

fn Exposure.give(edit self, frame: Frame, index: CueIndex) {
  proved require @timing == :mixed and frame < @grid().frames and @can_take(frame, index)
  proved require is_near(@sheet.rounding, index, frame / 2)
  claim identical(@sheet, old @sheet) and @timing == :mixed

  spec before = self
  prove not @shows(index)
  prove not @sheet.shows(index)
  @singles[frame] = index
  @brought_back.add(index)
  prove @index_at_frame(frame) == index
  prove every other in 0..@grid().frames {
    other == frame or @index_at_frame(other) == before.index_at_frame(other)
  }

  prove if frame > 0 {
    @index_at_frame(frame - 1) == before.index_at_frame(frame - 1)
  }

  prove if frame + 1 < @grid().frames {
    @index_at_frame(frame + 1) == before.index_at_frame(frame + 1)
  }

  prove every other in 0..@grid().frames { @shows(before.index_at_frame(other)) }
}

// A dropped cue falls between the middles of two drawings, and has to get its frame in one of them.
fn Exposure.offers_beside(self, index: CueIndex) -> List<Frame> {
  claim every frame in result {
    frame < @grid().frames
      and @can_take(frame, index)
      and is_near(@sheet.rounding, index, frame / 2)
  }

  if @is_too_early(index) { return [] }
  edge = @sheet.rounding.edge(index)
  @offers(index, edge - 1, edge)
}

// Returns the frames in these drawings that a cue could take, in order. There are at most two: the
// last of the cue that's shown before it, and the first of the one that's shown after it.
fn Exposure.offers(
  self,
  index: CueIndex,
  first_drawing: Int,
  last_drawing: Drawing,
) -> List<Frame> {
  claim every frame in result {
    frame < @grid().frames
      and first_drawing <= frame / 2 <= last_drawing
      and @can_take(frame, index)
  }

  var frames = List<Frame>()
  for frame in max(2 * first_drawing, 0)..min(2 * last_drawing + 2, @grid().frames) {
    if @can_take(frame, index) { frames.push(frame) }
  }

  frames
}

// Whether the cue would be in spoken order at this frame, and the giver would keep another.
fn Exposure.can_take(self, frame: Frame, index: CueIndex) -> Bool {
  before: Int = if frame > 0 { @index_at_frame(frame - 1) } else { -1 }
  after = if frame + 1 < @grid().frames { @index_at_frame(frame + 1) } else { @cue_count() }
  before < index < after and (@index_at_frame(frame) == before or @index_at_frame(frame) == after)
}

fn Exposure.frames_of(self, index: CueIndex) -> Int {
  @frames_before(index + 1) - @frames_before(index)
}

// Counts the frames that show earlier cues. Nothing is borrowed more than a drawing from its edge,
// so this only looks there, and a long closure costs no time.
fn Exposure.frames_before(self, index: CueIndex) -> Size {
  if index == @cue_count() { return @grid().frames }
  var frame = max(2 * @sheet.rounding.edge(index) - 2, 0)
  while frame < @grid().frames and @index_at_frame(frame) < index { frame += 1 }
  frame
}

pub fn Exposure.grid(self) -> read Grid { @sheet.rounding.grid }

pub fn Exposure.file_cues(self) -> [Cue] { @sheet.rounding.file_cues }

// Counts the file's cues, and any closing silence.
pub fn Exposure.cue_count(self) -> Size { @sheet.rounding.cue_count() }

pub fn Exposure.mouth_of(self, index: CueIndex) -> read Mouth { @sheet.rounding.mouth_of(index) }

pub fn Exposure.is_too_early(self, index: CueIndex) -> Bool { @sheet.rounding.is_too_early(index) }

// Returns the index of the cue that a frame shows.
pub fn Exposure.index_at_frame(self, frame: Frame) -> CueIndex {
  @singles.get(frame) else @sheet.index_at_drawing(@grid().drawing_of(frame))
}

pub fn Exposure.mouth_at_frame(self, frame: Frame) -> read Mouth {
  // The claim about the printed rows relies on this to give the shape that was planned.
  claim result == @sheet.rounding.mouth_of(@index_at_frame(frame))

  @mouth_of(@index_at_frame(frame))
}

fn Exposure.is_closed_at_frame(self, frame: Frame) -> Bool {
  @sheet.rounding.is_closure(@index_at_frame(frame))
}

// Returns the cue that gave up this frame, if it was borrowed by itself or with its drawing. A
// cue that's back in its own drawing has borrowed nothing.
pub fn Exposure.lender_of_frame(self, frame: Frame) -> CueIndex? {
  drawing = @grid().drawing_of(frame)
  index = @singles.get(frame) else return @sheet.lender_of_drawing(drawing)
  if index == @sheet.rounding.index_at_drawing(drawing) {
    none
  } else {
    @sheet.index_at_drawing(drawing)
  }
}

// Whether the closure at this frame cost its lender its place on the sheet.
pub fn Exposure.replaces_at_frame(self, frame: Frame) -> Bool {
  not @singles.has(frame) and @is_replaced(@grid().drawing_of(frame))
}

// Returns the drawings whose own cue is still replaced.
pub fn Exposure.replaced(self) -> Set<Drawing> {
  @sheet.replaced.filter(drawing => @is_replaced(drawing))
}

fn Exposure.is_replaced(self, drawing: Drawing) -> Bool {
  @sheet.replaced.has(drawing) and not @brought_back.has(@sheet.rounding.index_at_drawing(drawing))
}

// A closure that borrowed a whole drawing, and the cue that gave it up.
pub data Loan { closure: CueIndex, lender: CueIndex }

// This is only for a drawing that was lent, such as one of `replaced()`.
pub fn Exposure.loan_at_drawing(self, drawing: Drawing) -> Loan {
  // The claims about warnings rely on this to name the right closure.
  claim result.closure == @sheet.index_at_drawing(drawing)

  Loan {
    closure: @sheet.index_at_drawing(drawing),
    lender: @sheet.rounding.index_at_drawing(drawing),
  }
}

// Returns the closures that there's still no room for.
pub fn Exposure.left_out(self) -> List<CueIndex> {
  claim every closure in result {
    @sheet.left_out.has(closure) and (@sheet.shows(closure) or not @shows(closure))
  }

  claim every closure in @sheet.left_out { result.has(closure) or @shows(closure) }

  @sheet.left_out.filter(closure => not @brought_back.has(closure))
}

// Returns the drawings whose two frames show different cues.
pub fn Exposure.split_pairs(self) -> Set<Drawing> {
  claim if @grid().hold == :twos {
    every drawing: Drawing {
      result.has(drawing)
        == (2 * drawing + 1 < @grid().frames
          and @index_at_frame(2 * drawing) != @index_at_frame(2 * drawing + 1))
    }
  }

  Set.of(@singles.keys().map(frame => Drawing(frame / 2)).filter(drawing => @is_split(drawing)))
}

fn Exposure.is_split(self, drawing: Drawing) -> Bool {
  2 * drawing + 1 < @grid().frames
    and @index_at_frame(2 * drawing) != @index_at_frame(2 * drawing + 1)
}

// The two kinds of lost opening that get a warning. Each has the frames before which the lips
// opened in the dialogue, but don't on the sheet.
pub data LostOpenings {
  run_together: Set<Frame>,  // One closure follows another.
  at_rest: Set<Frame>,       // The resting shape stays, beside a pause.
}

pub fn Exposure.lost_openings(self) -> LostOpenings {
  claim every frame: Frame {
    result.run_together.has(frame)
      == (@frame_follows_lost_opening(frame) and @is_run_together(frame))
  }

  claim every frame: Frame {
    result.at_rest.has(frame) == (@frame_follows_lost_opening(frame) and @is_at_rest(frame))
  }

  frames = @frames_after_lost_openings()
  LostOpenings {
    run_together: frames.filter(frame => @is_run_together(frame)),
    at_rest: frames.filter(frame => @is_at_rest(frame)),
  }
}

fn Exposure.is_run_together(self, frame: Frame) -> Bool {
  @is_closed_at_frame(frame - 1) and @is_closed_at_frame(frame)
}

// Whether this frame and the one before it have the same shape, and at least one is a pause.
fn Exposure.is_at_rest(self, frame: Frame) -> Bool {
  (earlier, later) = (@mouth_at_frame(frame - 1), @mouth_at_frame(frame))
  earlier.shape == later.shape and (earlier.lips == :resting or later.lips == :resting)
}

// Only the frames beside a single one can differ from the drawings' own.
fn Exposure.frames_after_lost_openings(self) -> Set<Frame> {
  claim every frame: Frame { result.has(frame) == @frame_follows_lost_opening(frame) }

  var found = @unchanged_frames_after_lost_openings()
  for frame, _ in @singles {
    invariant every other in found { @frame_follows_lost_opening(other) }
    invariant every other: Frame {
      if @frame_follows_lost_opening(other) {
        found.has(other) or _rest.has(other - 1) or _rest.has(other)
      }
    }

    if @frame_follows_lost_opening(frame) { found.add(frame) }
    if @frame_follows_lost_opening(frame + 1) { found.add(frame + 1) }
  }

  found
}

// Leaves out each single frame and the frame after it, so the drawings tell where the rest are.
fn Exposure.unchanged_frames_after_lost_openings(self) -> Set<Frame> {
  claim every frame in result { @frame_follows_lost_opening(frame) }
  claim every frame: Frame {
    if @frame_follows_lost_opening(frame) {
      result.has(frame) or @singles.has(frame - 1) or @singles.has(frame)
    }
  }

  frames = @sheet.drawings_after_lost_openings().map(drawing => Frame(@grid().first_frame(drawing)))
  prove every frame: Frame {
    if @frame_follows_lost_opening(frame)
        and not @singles.has(frame - 1)
        and not @singles.has(frame) {
      drawing = @grid().drawing_of(frame)
      @sheet.drawings_after_lost_openings().has(drawing) and @grid().first_frame(drawing) == frame
    }
  }

  Set.of(frames.filter(frame => not @singles.has(frame - 1) and not @singles.has(frame)))
}

fn Exposure.frame_follows_lost_opening(self, frame: Frame) -> Bool {
  0 < frame < @grid().frames
    and @sheet.rounding.is_shut_around_opening(@index_at_frame(frame - 1), @index_at_frame(frame))
}
