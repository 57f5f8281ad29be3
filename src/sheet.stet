// The sheet's drawings: plain rounding, with single drawings lent to the closures that it dropped.
// A loan only changes what one drawing shows, so it can't move anything else.
import ./grid { Drawing }
import ./rounding { CueIndex, Rounding }
import ./shapes { Lips, Mouth }

pub type Sheet {
  pub readonly rounding: Rounding,
  loans: Map<Drawing, CueIndex> = Map(),        // The closure that each lent drawing went to.
  pub readonly replaced: Set<Drawing> = Set(),  // The lent drawings that were their lender's last.
  pub readonly left_out: List<CueIndex> = [],   // The closures that there was no room for.
}
  // Borrowing keeps speech in sync: only a dropped closure borrows, and only where it was spoken.
  claim every drawing, closure in @loans { may_borrow(@rounding, closure, drawing) }

  // The drawings are in spoken order.
  claim every later in 0..@rounding.grid.drawings() {
    every earlier in 0..later { @index_at_drawing(earlier) <= @index_at_drawing(later) }
  }

spec fn may_borrow(plain: Rounding, closure: Int, drawing: Int) -> Bool {
  plain.first_index <= closure < plain.cue_count()
    and plain.is_closure(closure)
    and plain.drops(closure)
    and plain.edge(closure) - 1 <= drawing <= plain.edge(closure)
}

pub spec fn Sheet.shows(self, index: Int) -> Bool {
  any drawing in 0..@rounding.grid.drawings() { @index_at_drawing(drawing) == index }
}

// Whether the sheet lacks a cue because a closure took its last drawing, which is warned about.
pub spec fn Sheet.has_replaced(self, index: Int) -> Bool {
  any drawing in @replaced { @rounding.index_at_drawing(drawing) == index }
}

// Whether a drawing's own cue, which isn't a closure, is nowhere on the sheet.
pub spec fn Sheet.is_gone(self, drawing: Drawing) -> Bool {
  drawing < @rounding.grid.drawings()
    and not @rounding.is_closure(@rounding.index_at_drawing(drawing))
    and not @shows(@rounding.index_at_drawing(drawing))
}

// Whether neither of a dropped closure's neighbors has a drawing to spare. One that's too early has
// no neighbors on the sheet.
spec fn Sheet.is_crowded(self, closure: CueIndex) -> Bool {
  edge = @rounding.edge(closure)
  @rounding.is_too_early(closure) or every drawing in 0..@rounding.grid.drawings() {
    if edge - 1 <= drawing <= edge { not @is_spare(drawing) }
  }
}

// All the spare drawings are lent first, so that nothing is replaced while there's another way.
pub fn Sheet.new(take rounding: Rounding) -> Sheet {
  // The sheet is as long as it was, and each drawing is as it was unless a closure borrowed it.
  claim result.rounding == old rounding
  claim every drawing in 0..result.rounding.grid.drawings() {
    result.index_at_drawing(drawing) == result.rounding.index_at_drawing(drawing)
      or may_borrow(result.rounding, result.index_at_drawing(drawing), drawing)
  }

  // No closure goes missing without a warning.
  claim every index in 0..result.rounding.cue_count() {
    if result.rounding.is_closure(index) { result.shows(index) or result.left_out.has(index) }
  }

  // Borrowing never erases a closure, and never erases another shape without a warning.
  claim every index in 0..result.rounding.cue_count() {
    result.rounding.drops(index)
      or result.shows(index)
      or (not result.rounding.is_closure(index) and result.has_replaced(index))
  }

  // A closure is left out only if there really is no room.
  claim every closure in result.left_out {
    not result.shows(closure) and result.is_crowded(closure)
  }

  // A shape is listed as replaced only if it really is gone.
  claim every drawing in result.replaced { result.is_gone(drawing) }

  var sheet = Sheet { rounding }, waiting = List<CueIndex>()
  for closure in 0..rounding.cue_count() {
    invariant every index in 0..rounding.cue_count() { rounding.drops(index) or sheet.shows(index) }
    invariant every index in 0..closure {
      if rounding.is_closure(index) { sheet.shows(index) or waiting.has(index) }
    }

    invariant every index in waiting {
      index < closure
        and rounding.is_closure(index)
        and rounding.drops(index)
        and not sheet.shows(index)
        and sheet.is_crowded(index)
    }

    invariant every later in 0..waiting.size {
      every earlier in 0..later { waiting[earlier] < waiting[later] }
    }

    invariant every index in closure..rounding.cue_count() {
      if rounding.drops(index) { not sheet.shows(index) }
    }

    // A closure takes the later drawing only if the earlier can't be spared, so none overtakes it.
    invariant every drawing, borrower in sheet.loans {
      borrower < closure
        and (drawing == 0 or drawing < rounding.edge(borrower) or not sheet.is_spare(drawing - 1))
    }

    if not rounding.is_closure(closure) or not rounding.drops(closure) { continue }
    if sheet.spare_drawing(closure) is some(drawing) {
      sheet.lend(drawing, closure)
    } else {
      waiting.push(closure)
    }
  }

  for at, closure in waiting {
    invariant every index in 0..rounding.cue_count() {
      rounding.drops(index)
        or sheet.shows(index)
        or (not rounding.is_closure(index) and sheet.has_replaced(index))
    }

    invariant every index in 0..rounding.cue_count() {
      if rounding.is_closure(index) {
        sheet.shows(index) or sheet.left_out.has(index) or waiting[at..].has(index)
      }
    }

    invariant every index in at..waiting.size {
      not sheet.shows(waiting[index]) and sheet.is_crowded(waiting[index])
    }

    invariant every index in sheet.left_out {
      waiting[..at].has(index) and not sheet.shows(index) and sheet.is_crowded(index)
    }

    invariant every drawing in sheet.replaced { sheet.is_gone(drawing) }

    if sheet.replaceable_drawing(closure) is some(drawing) {
      sheet.lend(drawing, closure)
      sheet.replaced.add(drawing)
    } else {
      sheet.left_out.push(closure)
    }
  }

  sheet
}

fn Sheet.lend(edit self, drawing: Drawing, closure: CueIndex) {
  proved require drawing < @rounding.grid.drawings() and may_borrow(@rounding, closure, drawing)
  proved require not @shows(closure)
  proved require drawing == 0 or @index_at_drawing(drawing - 1) <= closure
  proved require drawing + 1 == @rounding.grid.drawings()
    or closure <= @index_at_drawing(drawing + 1)
  claim identical(self, Sheet { ..old self, loans: @loans })
  claim @shows(closure)
  claim if not (old self).is_spare(drawing) { not @shows((old self).index_at_drawing(drawing)) }
  claim every index in 0..@rounding.cue_count() {
    if (old self).shows(index) {
      @shows(index)
        or (index == (old self).index_at_drawing(drawing) and not (old self).is_spare(drawing))
    }
  }

  claim every index in 0..@rounding.cue_count() {
    if @shows(index) { index == closure or (old self).shows(index) }
  }

  claim every other in 0..@rounding.grid.drawings() {
    if @is_spare(other) { (old self).is_spare(other) }
  }

  spec before = self
  @loans[drawing] = closure
  prove if drawing > 0 {
    @index_at_drawing(drawing - 1) == before.index_at_drawing(drawing - 1)
  }

  prove if drawing + 1 < @rounding.grid.drawings() {
    @index_at_drawing(drawing + 1) == before.index_at_drawing(drawing + 1)
  }
}

// Returns the index of the cue that a drawing shows.
pub fn Sheet.index_at_drawing(self, drawing: Drawing) -> CueIndex {
  @loans.get(drawing) else @rounding.index_at_drawing(drawing)
}

pub fn Sheet.mouth_at_drawing(self, drawing: Drawing) -> read Mouth {
  @rounding.mouth_of(@index_at_drawing(drawing))
}

// Returns the cue that gave up this drawing, if it was borrowed.
pub fn Sheet.lender_of_drawing(self, drawing: Drawing) -> CueIndex? {
  if @loans.has(drawing) { @rounding.index_at_drawing(drawing) } else { none }
}

// This goes through the cues and not the drawings, so that a long silence costs no time.
pub fn Sheet.drawings_after_lost_openings(self) -> Set<Drawing> {
  claim every drawing in result { drawing < @rounding.grid.drawings() }
  claim every drawing in 0..@rounding.grid.drawings() {
    result.has(drawing) == @drawing_follows_lost_opening(drawing)
  }

  var found = Set<Drawing>()
  for index in 0..@rounding.cue_count() {
    invariant every drawing in found {
      drawing < @rounding.grid.drawings() and @drawing_follows_lost_opening(drawing)
    }

    invariant every drawing in 0..@rounding.grid.drawings() {
      if @index_at_drawing(drawing) < index and @drawing_follows_lost_opening(drawing) {
        found.has(drawing)
      }
    }

    if @rounding.is_opening(index) { continue }

    // A cue starts at its edge, or one drawing off if it borrowed or lent there.
    edge = @rounding.edge(index)
    prove every drawing in 1..@rounding.grid.drawings() {
      if @index_at_drawing(drawing - 1) < index and @index_at_drawing(drawing) == index {
        edge - 1 <= drawing <= edge + 1
      }
    }

    for drawing in max(edge - 1, 0)..min(edge + 2, @rounding.grid.drawings()) {
      invariant every other in 0..@rounding.grid.drawings() {
        if @drawing_follows_lost_opening(other)
            and (@index_at_drawing(other) < index
              or (@index_at_drawing(other) == index and other < drawing)) {
          found.has(other)
        }
      }

      if @index_at_drawing(drawing) == index and @drawing_follows_lost_opening(drawing) {
        found.add(drawing)
      }
    }
  }

  found
}

// An opening is lost where the sheet goes straight from one closure or pause to another, though the
// lips opened between them.
fn Sheet.drawing_follows_lost_opening(self, drawing: Drawing) -> Bool {
  drawing > 0
    and @rounding.is_shut_around_opening(@index_at_drawing(drawing - 1), @index_at_drawing(drawing))
}

// The earlier neighbor goes first. Then the lips open on time for the sound that follows, and the
// later neighbor keeps its spare drawing for the next closure.
fn Sheet.spare_drawing(self, closure: CueIndex) -> Drawing? {
  proved require closure < @rounding.cue_count()
  claim if result is none { @is_crowded(closure) }
  claim if result is some(drawing) {
    edge = @rounding.edge(closure)
    drawing < @rounding.grid.drawings()
      and not @rounding.is_too_early(closure)
      and @is_spare(drawing)
      and (drawing == edge - 1 or (drawing == edge and (edge == 0 or not @is_spare(edge - 1))))
  }

  @drawings_beside(closure).first_where(drawing => @is_spare(drawing))
}

// A short pause is missed less than a sound is. Otherwise the earlier neighbor goes first.
fn Sheet.replaceable_drawing(self, closure: CueIndex) -> Drawing? {
  proved require closure < @rounding.cue_count()
  claim if result is some(drawing) {
    drawing < @rounding.grid.drawings()
      and not @rounding.is_too_early(closure)
      and @rounding.edge(closure) - 1 <= drawing <= @rounding.edge(closure)
      and not @rounding.is_closure(@index_at_drawing(drawing))
      and @index_at_drawing(drawing) == @rounding.index_at_drawing(drawing)
      and (drawing == 0 or @index_at_drawing(drawing - 1) <= closure)
      and (drawing + 1 == @rounding.grid.drawings() or closure <= @index_at_drawing(drawing + 1))
  }

  drawings = @drawings_beside(closure).filter(drawing => @is_replaceable(drawing))
  drawings.first_where(drawing => @lips_at(drawing) == :resting) else drawings.first()
}

// A dropped closure lies between the middles of these two drawings. There's just one at each end of
// the sheet, and none before it.
fn Sheet.drawings_beside(self, closure: CueIndex) -> List<Drawing> {
  if @rounding.is_too_early(closure) { return [] }
  edge = @rounding.edge(closure)
  @on_sheet(edge - 1, edge)
}

// A drawing is spare if its cue has another one.
fn Sheet.is_spare(self, drawing: Drawing) -> Bool {
  proved require drawing < @rounding.grid.drawings()
  claim result
    == (drawing > 0 and @index_at_drawing(drawing - 1) == @index_at_drawing(drawing)
      or drawing + 1 < @rounding.grid.drawings()
        and @index_at_drawing(drawing + 1) == @index_at_drawing(drawing))

  @on_sheet(drawing - 1, drawing + 1)
    .any(other => @index_at_drawing(other) == @index_at_drawing(drawing))
}

// The opening beside a closure has to stay, or a quick "mama" would be one long hum.
fn Sheet.is_replaceable(self, drawing: Drawing) -> Bool {
  @lips_at(drawing) != :closed
    and @on_sheet(drawing - 1, drawing + 1).all(other => @lips_at(other) != :closed)
}

fn Sheet.lips_at(self, drawing: Drawing) -> Lips { @mouth_at_drawing(drawing).lips }

// Returns those of the two drawings that exist.
fn Sheet.on_sheet(self, earlier: Int, later: Int) -> List<Drawing> {
  var drawings = List<Drawing>()
  if 0 <= earlier < @rounding.grid.drawings() { drawings.push(earlier) }
  if 0 <= later < @rounding.grid.drawings() { drawings.push(later) }
  drawings
}
