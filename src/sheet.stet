// The sheet's drawings: plain rounding, with single drawings lent to the closures that it dropped.
// A loan only changes what one drawing shows, so it can't move anything else.
import ./rounding { Rounding }
import ./shapes { Lips, Mouth }

// Cues are named by their index in the rounding's list.
pub type Sheet {
  pub readonly rounding: Rounding,
  loans: Map<Size, Size> = Map(),            // The closure that each lent drawing went to.
  pub readonly replaced: Set<Size> = Set(),  // The lent drawings that were their lender's last.
  pub readonly left_out: List<Size> = [],    // The closures that there was no room for.
}
  // Borrowing keeps speech in sync: only a dropped closure borrows, and only where it was spoken.
  claim every drawing, closure in @loans { may_borrow(@rounding, closure, drawing) }

  // The drawings are in spoken order.
  claim every later in 0..@rounding.grid.drawings() {
    every earlier in 0..later { @cue_at(earlier) <= @cue_at(later) }
  }

spec fn may_borrow(plain: Rounding, closure: Int, drawing: Int) -> Bool {
  plain.first_cue <= closure < plain.cues.size
    and plain.cues[closure].is_closure()
    and plain.drops(closure)
    and plain.edge(closure) - 1 <= drawing <= plain.edge(closure)
}

pub spec fn Sheet.shows(self, cue: Int) -> Bool {
  any drawing in 0..@rounding.grid.drawings() { @cue_at(drawing) == cue }
}

// Whether the sheet lacks a cue because a closure took its last drawing, which is warned about.
pub spec fn Sheet.has_replaced(self, cue: Int) -> Bool {
  any drawing in @replaced { @rounding.cue_at(drawing) == cue }
}

// Whether a drawing's own cue, which isn't a closure, is nowhere on the sheet.
pub spec fn Sheet.is_gone(self, drawing: Size) -> Bool {
  drawing < @rounding.grid.drawings()
    and not @rounding.cues[@rounding.cue_at(drawing)].is_closure()
    and not @shows(@rounding.cue_at(drawing))
}

// Whether neither of a dropped closure's neighbors has a drawing to spare. One that's too early has
// no neighbors on the sheet.
spec fn Sheet.is_crowded(self, closure: Size) -> Bool {
  edge = @rounding.edge(closure)
  @rounding.is_too_early(closure) or every drawing in 0..@rounding.grid.drawings() {
    if edge - 1 <= drawing <= edge { not @is_spare(drawing) }
  }
}

// All the spare drawings are lent first, so that nothing is replaced while there's another way.
pub fn Sheet.new(take rounding: Rounding) -> Sheet {
  // The sheet is as long as it was, and each drawing is as it was unless a closure borrowed it.
  claim result.rounding == old rounding
  claim every drawing in 0..result.rounding.grid.drawings() {
    result.cue_at(drawing) == result.rounding.cue_at(drawing)
      or may_borrow(result.rounding, result.cue_at(drawing), drawing)
  }

  // No closure goes missing without a warning.
  claim every index, cue in result.rounding.cues {
    if cue.is_closure() { result.shows(index) or result.left_out.has(index) }
  }

  // Borrowing never erases a closure, and never erases another shape without a warning.
  claim every index, cue in result.rounding.cues {
    result.rounding.drops(index)
      or result.shows(index)
      or (not cue.is_closure() and result.has_replaced(index))
  }

  // A closure is left out only if there really is no room.
  claim every closure in result.left_out {
    not result.shows(closure) and result.is_crowded(closure)
  }

  // A shape is listed as replaced only if it really is gone.
  claim every drawing in result.replaced { result.is_gone(drawing) }

  var sheet = Sheet { rounding }, waiting = List<Size>()
  for closure, cue in rounding.cues {
    invariant every index in 0..rounding.cues.size { rounding.drops(index) or sheet.shows(index) }
    invariant every index in 0..closure {
      if rounding.cues[index].is_closure() { sheet.shows(index) or waiting.has(index) }
    }

    invariant every index in waiting {
      index < closure
        and rounding.cues[index].is_closure()
        and rounding.drops(index)
        and not sheet.shows(index)
        and sheet.is_crowded(index)
    }

    invariant every later in 0..waiting.size {
      every earlier in 0..later { waiting[earlier] < waiting[later] }
    }

    invariant every index in closure..rounding.cues.size {
      if rounding.drops(index) { not sheet.shows(index) }
    }

    // A closure takes the later drawing only if the earlier can't be spared, so none overtakes it.
    invariant every drawing, borrower in sheet.loans {
      borrower < closure
        and (drawing == 0 or drawing < rounding.edge(borrower) or not sheet.is_spare(drawing - 1))
    }

    if not cue.is_closure() or not rounding.drops(closure) { continue }
    if sheet.spare_drawing(closure) is some(drawing) {
      sheet.lend(drawing, closure)
    } else {
      waiting.push(closure)
    }
  }

  for at, closure in waiting {
    invariant every index, cue in rounding.cues {
      rounding.drops(index)
        or sheet.shows(index)
        or (not cue.is_closure() and sheet.has_replaced(index))
    }

    invariant every index, cue in rounding.cues {
      if cue.is_closure() {
        sheet.shows(index) or sheet.left_out.has(index) or waiting[at..].has(index)
      }
    }

    invariant every index in at..waiting.size {
      not sheet.shows(waiting[index]) and sheet.is_crowded(waiting[index])
    }

    invariant every index in sheet.left_out {
      waiting[..at].has(index) and not sheet.shows(index) and sheet.is_crowded(index)
    }

    invariant every drawing in sheet.replaced { sheet.is_gone(drawing) }

    if sheet.replaceable_drawing(closure) is some(drawing) {
      sheet.lend(drawing, closure)
      sheet.replaced.add(drawing)
    } else {
      sheet.left_out.push(closure)
    }
  }

  sheet
}

fn Sheet.lend(edit self, drawing: Size, closure: Size) {
  proved require drawing < @rounding.grid.drawings() and may_borrow(@rounding, closure, drawing)
  proved require not @shows(closure)
  proved require drawing == 0 or @cue_at(drawing - 1) <= closure
  proved require drawing + 1 == @rounding.grid.drawings() or closure <= @cue_at(drawing + 1)
  claim identical(self, Sheet { ..old self, loans: @loans })
  claim @shows(closure)
  claim if not (old self).is_spare(drawing) { not @shows((old self).cue_at(drawing)) }
  claim every cue in 0..@rounding.cues.size {
    if (old self).shows(cue) {
      @shows(cue) or (cue == (old self).cue_at(drawing) and not (old self).is_spare(drawing))
    }
  }

  claim every cue in 0..@rounding.cues.size {
    if @shows(cue) { cue == closure or (old self).shows(cue) }
  }

  claim every other in 0..@rounding.grid.drawings() {
    if @is_spare(other) { (old self).is_spare(other) }
  }

  spec before = self
  @loans[drawing] = closure
  prove if drawing > 0 { @cue_at(drawing - 1) == before.cue_at(drawing - 1) }
  prove if drawing + 1 < @rounding.grid.drawings() {
    @cue_at(drawing + 1) == before.cue_at(drawing + 1)
  }
}

// Returns the index of the cue that a drawing shows.
pub fn Sheet.cue_at(self, drawing: Size) -> Size {
  @loans.get(drawing) else @rounding.cue_at(drawing)
}

pub fn Sheet.mouth_at(self, drawing: Size) -> read Mouth { @rounding.cues[@cue_at(drawing)].mouth }

// Returns the cue that gave up this drawing, if it was borrowed.
pub fn Sheet.lender(self, drawing: Size) -> Size? {
  if @loans.has(drawing) { @rounding.cue_at(drawing) } else { none }
}

// This goes through the cues and not the drawings, so that a long silence costs no time.
pub fn Sheet.drawings_after_lost_openings(self) -> Set<Size> {
  claim every drawing in result { drawing < @rounding.grid.drawings() }
  claim every drawing in 0..@rounding.grid.drawings() {
    result.has(drawing) == @drawing_follows_lost_opening(drawing)
  }

  var found = Set<Size>()
  for index, cue in @rounding.cues {
    invariant every drawing in found {
      drawing < @rounding.grid.drawings() and @drawing_follows_lost_opening(drawing)
    }

    invariant every drawing in 0..@rounding.grid.drawings() {
      if @cue_at(drawing) < index and @drawing_follows_lost_opening(drawing) { found.has(drawing) }
    }

    if cue.is_open() { continue }

    // A cue starts at its edge, or one drawing off if it borrowed or lent there.
    edge = @rounding.edge(index)
    prove every drawing in 1..@rounding.grid.drawings() {
      if @cue_at(drawing - 1) < index and @cue_at(drawing) == index {
        edge - 1 <= drawing <= edge + 1
      }
    }

    for drawing in max(edge - 1, 0)..min(edge + 2, @rounding.grid.drawings()) {
      invariant every other in 0..@rounding.grid.drawings() {
        if @drawing_follows_lost_opening(other)
            and (@cue_at(other) < index or (@cue_at(other) == index and other < drawing)) {
          found.has(other)
        }
      }

      if @cue_at(drawing) == index and @drawing_follows_lost_opening(drawing) { found.add(drawing) }
    }
  }

  found
}

// An opening is lost where the sheet goes straight from one closure or pause to another, though the
// lips opened between them.
fn Sheet.drawing_follows_lost_opening(self, drawing: Size) -> Bool {
  drawing > 0 and @rounding.is_shut_around_opening(@cue_at(drawing - 1), @cue_at(drawing))
}

// The earlier neighbor goes first. Then the lips open on time for the sound that follows, and the
// later neighbor keeps its spare drawing for the next closure.
fn Sheet.spare_drawing(self, closure: Size) -> Size? {
  proved require closure < @rounding.cues.size
  claim if result is none { @is_crowded(closure) }
  claim if result is some(drawing) {
    edge = @rounding.edge(closure)
    drawing < @rounding.grid.drawings()
      and not @rounding.is_too_early(closure)
      and @is_spare(drawing)
      and (drawing == edge - 1 or (drawing == edge and (edge == 0 or not @is_spare(edge - 1))))
  }

  @drawings_beside(closure).first_where(drawing => @is_spare(drawing))
}

// A short pause is missed less than a sound is. Otherwise the earlier neighbor goes first.
fn Sheet.replaceable_drawing(self, closure: Size) -> Size? {
  proved require closure < @rounding.cues.size
  claim if result is some(drawing) {
    drawing < @rounding.grid.drawings()
      and not @rounding.is_too_early(closure)
      and @rounding.edge(closure) - 1 <= drawing <= @rounding.edge(closure)
      and not @rounding.cues[@cue_at(drawing)].is_closure()
      and @cue_at(drawing) == @rounding.cue_at(drawing)
      and (drawing == 0 or @cue_at(drawing - 1) <= closure)
      and (drawing + 1 == @rounding.grid.drawings() or closure <= @cue_at(drawing + 1))
  }

  drawings = @drawings_beside(closure).filter(drawing => @is_replaceable(drawing))
  drawings.first_where(drawing => @lips_at(drawing) == :resting) else drawings.first()
}

// A dropped closure lies between the middles of these two drawings. There's just one at each end of
// the sheet, and none before it.
fn Sheet.drawings_beside(self, closure: Size) -> List<Size> {
  if @rounding.is_too_early(closure) { return [] }
  edge = @rounding.edge(closure)
  @on_sheet(edge - 1, edge)
}

// A drawing is spare if its cue has another one.
fn Sheet.is_spare(self, drawing: Size) -> Bool {
  proved require drawing < @rounding.grid.drawings()
  claim result
    == (drawing > 0 and @cue_at(drawing - 1) == @cue_at(drawing)
      or drawing + 1 < @rounding.grid.drawings() and @cue_at(drawing + 1) == @cue_at(drawing))

  @on_sheet(drawing - 1, drawing + 1).any(other => @cue_at(other) == @cue_at(drawing))
}

// The opening beside a closure has to stay, or a quick "mama" would be one long hum.
fn Sheet.is_replaceable(self, drawing: Size) -> Bool {
  @lips_at(drawing) != :closed
    and @on_sheet(drawing - 1, drawing + 1).all(other => @lips_at(other) != :closed)
}

fn Sheet.lips_at(self, drawing: Size) -> Lips { @mouth_at(drawing).lips }

// Returns those of the two drawings that exist.
fn Sheet.on_sheet(self, earlier: Int, later: Int) -> List<Size> {
  var drawings = List<Size>()
  if 0 <= earlier < @rounding.grid.drawings() { drawings.push(earlier) }
  if 0 <= later < @rounding.grid.drawings() { drawings.push(later) }
  drawings
}
