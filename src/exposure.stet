// The finished sheet, frame by frame. On mixed, single frames go to the sounds that twos left out
// or replaced, or that part two closures. As with a loan, that changes only the one frame, so
// nothing else can move.
import ./dialogue { Cue }
import ./grid { Grid, Hold }
import ./rounding { Rounding }
import ./sheet { Sheet }

// What the animator works on. Mixed starts from the sheet on twos.
pub table Timing | hold: Hold {
  ones           | :ones
  twos           | :twos
  mixed          | :twos
}

// Cues are named by their index in the rounding's list.
pub type Exposure {
  pub readonly sheet: Sheet,
  pub readonly timing: Timing,
  singles: Map<Size, Size> = Map(),  // The cue that each single frame went to.
  brought_back: Set<Size> = Set(),   // The cues that got such a frame.
}
  // The frames are in spoken order.
  claim every later in 0..@grid().frames {
    every earlier in 0..later { @cue_at(earlier) <= @cue_at(later) }
  }

  // Nothing that's on the drawings is lost.
  claim every drawing in 0..@grid().drawings() { @shows(@sheet.cue_at(drawing)) }

  // Only mixed has single frames. Each goes to a cue that had none, right where it was spoken.
  claim every frame, cue in @singles {
    @timing == :mixed
      and frame < @grid().frames
      and @brought_back.has(cue)
      and not @sheet.shows(cue)
      and is_near(@sheet.rounding, cue, frame / 2)
  }

  claim every frame, cue in @singles {
    every other, its_cue in @singles { its_cue != cue or other == frame }
  }

  claim every cue in @brought_back { @shows(cue) }

pub spec fn Exposure.shows(self, cue: Int) -> Bool {
  any frame in 0..@grid().frames { @cue_at(frame) == cue }
}

// Whether a frame is the only one of a cue that has no drawing, and is near where it was spoken.
pub spec fn Exposure.is_single(self, frame: Size) -> Bool {
  not @sheet.shows(@cue_at(frame))
    and is_near(@sheet.rounding, @cue_at(frame), frame / 2)
    and every other in 0..@grid().frames { other == frame or @cue_at(other) != @cue_at(frame) }
}

// Whether a drawing is the cue's own, or one of the two whose middles it starts between.
spec fn is_near(plain: Rounding, cue: Size, drawing: Size) -> Bool {
  plain.first_cue <= cue < plain.cues.size
    and (plain.cue_at(drawing) == cue or plain.edge(cue) - 1 <= drawing <= plain.edge(cue))
}

pub fn Exposure.new(take sheet: Sheet, timing: Timing) -> Exposure {
  proved require sheet.rounding.grid.hold == timing.hold
  proved require every drawing in sheet.replaced { sheet.is_gone(drawing) }
  claim identical(result.sheet, old sheet) and result.timing == timing
  claim every frame in 0..result.grid().frames {
    result.cue_at(frame) == result.sheet.cue_at(if timing == :ones { frame } else { frame / 2 })
      or (timing == :mixed and result.is_single(frame))
  }

  // A shape stays on the list of those replaced exactly when no frame shows it.
  claim every drawing in 0..result.grid().drawings() {
    result.replaced().has(drawing)
      == (result.sheet.replaced.has(drawing)
        and not result.shows(result.sheet.rounding.cue_at(drawing)))
  }

  var exposure = Exposure { sheet, timing }
  prove every drawing in 0..exposure.grid().drawings() {
    frame = if timing == :ones { drawing } else { 2 * drawing }
    frame < exposure.grid().frames and exposure.cue_at(frame) == exposure.sheet.cue_at(drawing)
  }

  if timing == :mixed {
    exposure.bring_back_closures()
    exposure.bring_back_replaced()
    exposure.part_closures()
  }

  exposure
}

// A neighbor that isn't a closure gives first, and otherwise the earlier one.
fn Exposure.bring_back_closures(edit self) {
  proved require @timing == :mixed
  claim identical(@sheet, old @sheet) and @timing == :mixed

  for closure in copy @sheet.left_out {
    offers = @offers_beside(closure)
    frame = offers.first_where(frame => not @cue(frame).is_closure()) else offers.first()
    if frame is some(chosen) { @give(chosen, closure) }
  }
}

// A closure that replaced a cue has just that drawing, so it makes an offer only if it still has
// both frames.
fn Exposure.bring_back_replaced(edit self) {
  proved require @timing == :mixed
  claim identical(@sheet, old @sheet) and @timing == :mixed

  for drawing in copy @sheet.replaced {
    cue = @sheet.rounding.cue_at(drawing)
    if @offers(cue, drawing, drawing).first() is some(frame) { @give(frame, cue) }
  }
}

// The closure with more frames gives first, and otherwise the earlier one. It keeps a frame, so the
// closures that are still to be parted meet where they did.
fn Exposure.part_closures(edit self) {
  proved require @timing == :mixed
  claim identical(@sheet, old @sheet) and @timing == :mixed

  for meeting in @lost_openings().run_together.keys().sorted() {
    opening = @sheet.rounding.longest_opening(@cue_at(meeting - 1), @cue_at(meeting))
      else panic("the lips open between closures that run together")
    frame = @offers_beside(opening).max_by(frame => @frames_of(@cue_at(frame)))
    if frame is some(chosen) { @give(chosen, opening) }
  }
}

fn Exposure.give(edit self, frame: Size, cue: Size) {
  proved require @timing == :mixed and frame < @grid().frames and @can_take(frame, cue)
  proved require is_near(@sheet.rounding, cue, frame / 2)
  claim identical(@sheet, old @sheet) and @timing == :mixed

  spec before = self
  prove not @shows(cue)
  prove not @sheet.shows(cue)
  @singles[frame] = cue
  @brought_back.add(cue)
  prove @cue_at(frame) == cue
  prove every other in 0..@grid().frames {
    other == frame or @cue_at(other) == before.cue_at(other)
  }

  prove if frame > 0 { @cue_at(frame - 1) == before.cue_at(frame - 1) }
  prove if frame + 1 < @grid().frames { @cue_at(frame + 1) == before.cue_at(frame + 1) }
  prove every other in 0..@grid().frames { @shows(before.cue_at(other)) }
}

// A dropped cue falls between the middles of two drawings, and has to get its frame in one of them.
fn Exposure.offers_beside(self, cue: Size) -> List<Size> {
  claim every frame in result {
    frame < @grid().frames and @can_take(frame, cue) and is_near(@sheet.rounding, cue, frame / 2)
  }

  if @sheet.rounding.is_too_early(cue) { return [] }
  edge = @sheet.rounding.edge(cue)
  @offers(cue, edge - 1, edge)
}

// Returns the frames in these drawings that a cue could take, in order. There are at most two: the
// last of the cue that's shown before it, and the first of the one that's shown after it.
fn Exposure.offers(self, cue: Size, first_drawing: Int, last_drawing: Size) -> List<Size> {
  claim every frame in result {
    frame < @grid().frames and first_drawing <= frame / 2 <= last_drawing and @can_take(frame, cue)
  }

  var frames = List<Size>()
  for frame in max(2 * first_drawing, 0)..min(2 * last_drawing + 2, @grid().frames) {
    if @can_take(frame, cue) { frames.push(frame) }
  }

  frames
}

// Whether the cue would be in spoken order at this frame, and the giver would keep another.
fn Exposure.can_take(self, frame: Size, cue: Size) -> Bool {
  before: Int = if frame > 0 { @cue_at(frame - 1) } else { -1 }
  after = if frame + 1 < @grid().frames { @cue_at(frame + 1) } else { @sheet.rounding.cues.size }
  before < cue < after and (@cue_at(frame) == before or @cue_at(frame) == after)
}

fn Exposure.frames_of(self, cue: Size) -> Int { @frames_before(cue + 1) - @frames_before(cue) }

// Counts the frames that show earlier cues. Nothing is borrowed more than a drawing from its edge,
// so this only looks there, and a long closure costs no time.
fn Exposure.frames_before(self, cue: Size) -> Size {
  if cue == @sheet.rounding.cues.size { return @grid().frames }
  var frame = max(2 * @sheet.rounding.edge(cue) - 2, 0)
  while frame < @grid().frames and @cue_at(frame) < cue { frame += 1 }
  frame
}

pub fn Exposure.grid(self) -> read Grid { @sheet.rounding.grid }

// Returns the index of the cue that a frame shows.
pub fn Exposure.cue_at(self, frame: Size) -> Size {
  @singles.get(frame) else @sheet.cue_at(@grid().drawing_of(frame))
}

pub fn Exposure.cue(self, frame: Size) -> read Cue { @sheet.rounding.cues[@cue_at(frame)] }

// Returns the cue that gave up this frame, if it was borrowed by itself or with its drawing. A
// cue that's back in its own drawing has borrowed nothing.
pub fn Exposure.lender(self, frame: Size) -> Size? {
  drawing = @grid().drawing_of(frame)
  cue = @singles.get(frame) else return @sheet.lender(drawing)
  if cue == @sheet.rounding.cue_at(drawing) { none } else { @sheet.cue_at(drawing) }
}

// Whether the closure at this frame cost its lender its place on the sheet.
pub fn Exposure.replaces_at(self, frame: Size) -> Bool {
  not @singles.has(frame) and @is_replaced(@grid().drawing_of(frame))
}

// Returns the drawings whose own cue is still replaced.
pub fn Exposure.replaced(self) -> Set<Size> {
  @sheet.replaced.filter(drawing => @is_replaced(drawing))
}

fn Exposure.is_replaced(self, drawing: Size) -> Bool {
  @sheet.replaced.has(drawing) and not @brought_back.has(@sheet.rounding.cue_at(drawing))
}

// Returns the closures that there's still no room for.
pub fn Exposure.left_out(self) -> List<Size> {
  claim every closure in result {
    @sheet.left_out.has(closure) and (@sheet.shows(closure) or not @shows(closure))
  }

  claim every closure in @sheet.left_out { result.has(closure) or @shows(closure) }

  @sheet.left_out.filter(closure => not @brought_back.has(closure))
}

// Returns the drawings whose two frames show different cues.
pub fn Exposure.split_pairs(self) -> Set<Size> {
  claim if @grid().hold == :twos {
    every drawing: Size {
      result.has(drawing)
        == (2 * drawing + 1 < @grid().frames and @cue_at(2 * drawing) != @cue_at(2 * drawing + 1))
    }
  }

  Set.of(@singles.keys().map(frame => Size(frame / 2)).filter(drawing => @is_split(drawing)))
}

fn Exposure.is_split(self, drawing: Size) -> Bool {
  2 * drawing + 1 < @grid().frames and @cue_at(2 * drawing) != @cue_at(2 * drawing + 1)
}

// The two kinds of lost opening that get a warning. Each has the frames before which the lips
// opened in the dialogue, but don't on the sheet.
pub data LostOpenings {
  run_together: Set<Size>,  // One closure follows another.
  at_rest: Set<Size>,       // The resting shape stays, beside a pause.
}

pub fn Exposure.lost_openings(self) -> LostOpenings {
  claim every frame: Size {
    result.run_together.has(frame)
      == (@frame_follows_lost_opening(frame) and @is_run_together(frame))
  }

  claim every frame: Size {
    result.at_rest.has(frame) == (@frame_follows_lost_opening(frame) and @is_at_rest(frame))
  }

  frames = @frames_after_lost_openings()
  LostOpenings {
    run_together: frames.filter(frame => @is_run_together(frame)),
    at_rest: frames.filter(frame => @is_at_rest(frame)),
  }
}

fn Exposure.is_run_together(self, frame: Size) -> Bool {
  @cue(frame - 1).is_closure() and @cue(frame).is_closure()
}

// Whether this frame and the one before it have the same shape, and at least one is a pause.
fn Exposure.is_at_rest(self, frame: Size) -> Bool {
  (earlier, later) = (@cue(frame - 1).mouth, @cue(frame).mouth)
  earlier.shape == later.shape and (earlier.lips == :resting or later.lips == :resting)
}

// Only the frames beside a single one can differ from the drawings' own.
fn Exposure.frames_after_lost_openings(self) -> Set<Size> {
  claim every frame: Size { result.has(frame) == @frame_follows_lost_opening(frame) }

  var found = @unchanged_frames_after_lost_openings()
  for frame, _ in @singles {
    invariant every other in found { @frame_follows_lost_opening(other) }
    invariant every other: Size {
      if @frame_follows_lost_opening(other) {
        found.has(other) or _rest.has(other - 1) or _rest.has(other)
      }
    }

    if @frame_follows_lost_opening(frame) { found.add(frame) }
    if @frame_follows_lost_opening(frame + 1) { found.add(frame + 1) }
  }

  found
}

// Leaves out each single frame and the frame after it, so the drawings tell where the rest are.
fn Exposure.unchanged_frames_after_lost_openings(self) -> Set<Size> {
  claim every frame in result { @frame_follows_lost_opening(frame) }
  claim every frame: Size {
    if @frame_follows_lost_opening(frame) {
      result.has(frame) or @singles.has(frame - 1) or @singles.has(frame)
    }
  }

  frames = @sheet.drawings_after_lost_openings().map(drawing => Size(@grid().first_frame(drawing)))
  prove every frame: Size {
    if @frame_follows_lost_opening(frame)
        and not @singles.has(frame - 1)
        and not @singles.has(frame) {
      drawing = @grid().drawing_of(frame)
      @sheet.drawings_after_lost_openings().has(drawing) and @grid().first_frame(drawing) == frame
    }
  }

  Set.of(frames.filter(frame => not @singles.has(frame - 1) and not @singles.has(frame)))
}

fn Exposure.frame_follows_lost_opening(self, frame: Size) -> Bool {
  0 < frame < @grid().frames
    and @sheet.rounding.is_shut_around_opening(@cue_at(frame - 1), @cue_at(frame))
}
