// The finished sheet, frame by frame. On mixed, single frames go to the sounds whose loss would be
// warned of on twos. As with a loan, that changes only the one frame, so nothing else can move.
import ./dialogue { Cue }
import ./grid { Grid, Hold }
import ./sheet { Sheet }

// What the animator works on. Mixed starts from the sheet on twos.
pub table Timing | hold: Hold {
  ones           | :ones
  twos           | :twos
  mixed          | :twos
}

// Cues are named by their index in the rounding's list.
pub type Exposure {
  pub readonly sheet: Sheet,
  pub readonly timing: Timing,
  singles: Map<Size, Size> = Map(),  // The cue that each single frame went to.
  brought_back: Set<Size> = Set(),   // The cues that got such a frame.
}

pub fn Exposure.new(take sheet: Sheet, timing: Timing) -> Exposure {
  // On twos, each pair of frames shows the same drawing.
  claim if timing != :mixed {
    every frame in 0..result.grid().frames {
      result.cue_at(frame)
        == result.sheet.cue_at(if result.grid().hold == :twos { frame / 2 } else { frame })
    }
  }

  var exposure = Exposure { sheet, timing }
  if timing == :mixed {
    exposure.bring_back_closures()
    exposure.bring_back_replaced()
    exposure.part_closures()
  }

  exposure
}

// A neighbor that isn't a closure gives first, and otherwise the earlier one.
fn Exposure.bring_back_closures(edit self) {
  for closure in copy @sheet.left_out {
    offers = @offers_beside(closure)
    frame = offers.first_where(frame => not @cue(frame).is_closure()) else offers.first()
    if frame is some(chosen) { @give(chosen, closure) }
  }
}

// A closure that replaced a cue has just that drawing, so it makes an offer only if it still has
// both frames.
fn Exposure.bring_back_replaced(edit self) {
  for drawing in copy @sheet.replaced {
    cue = @sheet.rounding.cue_at(drawing)
    if @offers(cue, drawing, drawing).first() is some(frame) { @give(frame, cue) }
  }
}

// The closure with more frames gives first, and otherwise the earlier one. It keeps a frame, so the
// closures that are still to be parted meet where they did.
fn Exposure.part_closures(edit self) {
  for meeting in @run_together().keys().sorted() {
    opening = @sheet.rounding.longest_opening(@cue_at(meeting - 1), @cue_at(meeting))
      else panic("the lips open between closures that run together")
    frame = @offers_beside(opening).max_by(frame => @frames_of(@cue_at(frame)))
    if frame is some(chosen) { @give(chosen, opening) }
  }
}

fn Exposure.give(edit self, frame: Size, cue: Size) {
  @singles[frame] = cue
  @brought_back.add(cue)
}

// A dropped cue falls between the middles of two drawings, and has to get its frame in one of them.
fn Exposure.offers_beside(self, cue: Size) -> List<Size> {
  edge = @sheet.rounding.edge(cue)
  @offers(cue, edge - 1, edge)
}

// Returns the frames in these drawings that a cue could take, in order. There are at most two: the
// last of the cue that's shown before it, and the first of the one that's shown after it.
fn Exposure.offers(self, cue: Size, first_drawing: Int, last_drawing: Size) -> List<Size> {
  var frames = List<Size>()
  for frame in max(2 * first_drawing, 0)..min(2 * last_drawing + 2, @grid().frames) {
    if @can_take(frame, cue) { frames.push(frame) }
  }

  frames
}

// Whether the cue would be in spoken order at this frame, and the giver would keep another.
fn Exposure.can_take(self, frame: Size, cue: Size) -> Bool {
  before: Int = if frame > 0 { @cue_at(frame - 1) } else { -1 }
  after = if frame + 1 < @grid().frames { @cue_at(frame + 1) } else { @sheet.rounding.cues.size }
  before < cue < after and (@cue_at(frame) == before or @cue_at(frame) == after)
}

fn Exposure.frames_of(self, cue: Size) -> Int { @frames_before(cue + 1) - @frames_before(cue) }

// Counts the frames that show earlier cues. Nothing is borrowed more than a drawing from its edge,
// so this only looks there, and a long closure costs no time.
fn Exposure.frames_before(self, cue: Size) -> Size {
  if cue == @sheet.rounding.cues.size { return @grid().frames }
  var frame = max(2 * @sheet.rounding.edge(cue) - 2, 0)
  while frame < @grid().frames and @cue_at(frame) < cue { frame += 1 }
  frame
}

pub fn Exposure.grid(self) -> read Grid { @sheet.rounding.grid }

// Returns the index of the cue that a frame shows.
pub fn Exposure.cue_at(self, frame: Size) -> Size {
  @singles.get(frame) else @sheet.cue_at(@grid().drawing_of(frame))
}

pub fn Exposure.cue(self, frame: Size) -> read Cue { @sheet.rounding.cues[@cue_at(frame)] }

// Returns the cue that gave up this frame, if it was borrowed by itself or with its drawing. A
// cue that's back in its own drawing has borrowed nothing.
pub fn Exposure.lender(self, frame: Size) -> Size? {
  drawing = @grid().drawing_of(frame)
  cue = @singles.get(frame) else return @sheet.lender(drawing)
  if cue == @sheet.rounding.cue_at(drawing) { none } else { @sheet.cue_at(drawing) }
}

// Whether the closure at this frame cost its lender its place on the sheet.
pub fn Exposure.replaces_at(self, frame: Size) -> Bool {
  not @singles.has(frame) and @is_replaced(@grid().drawing_of(frame))
}

// Returns the drawings whose own cue is still replaced.
pub fn Exposure.replaced(self) -> Set<Size> {
  @sheet.replaced.filter(drawing => @is_replaced(drawing))
}

fn Exposure.is_replaced(self, drawing: Size) -> Bool {
  @sheet.replaced.has(drawing) and not @brought_back.has(@sheet.rounding.cue_at(drawing))
}

// Returns the closures that there's still no room for.
pub fn Exposure.left_out(self) -> List<Size> {
  @sheet.left_out.filter(closure => not @brought_back.has(closure))
}

// Returns the drawings whose two frames show different cues.
pub fn Exposure.split_pairs(self) -> Set<Size> {
  Set.of(@singles.keys().map(frame => Size(frame / 2)).filter(drawing => @is_split(drawing)))
}

fn Exposure.is_split(self, drawing: Size) -> Bool {
  2 * drawing + 1 < @grid().frames and @cue_at(2 * drawing) != @cue_at(2 * drawing + 1)
}

// Returns the frames at which one closure follows another, though the lips opened between them.
// Only those beside a single frame can differ from the drawings' own.
pub fn Exposure.run_together(self) -> Set<Size> {
  var found = Set<Size>()
  for drawing in @sheet.run_together() {
    frame = @grid().first_frame(drawing)
    if not @singles.has(frame - 1) and not @singles.has(frame) { found.add(frame) }
  }

  for frame, _ in @singles {
    if @skips_opening(frame) { found.add(frame) }
    if @skips_opening(frame + 1) { found.add(frame + 1) }
  }

  found
}

fn Exposure.skips_opening(self, frame: Size) -> Bool {
  0 < frame < @grid().frames
    and @sheet.rounding.has_opening_between(@cue_at(frame - 1), @cue_at(frame))
}
