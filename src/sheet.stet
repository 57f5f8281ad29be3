// The finished sheet: plain rounding, with single drawings lent to the closures that it dropped.
// A loan only changes what one drawing shows, so it can't move anything else.
import ./rounding { Rounding }
import ./shapes { Lips }

// Cues are named by their index in the rounding's list.
pub type Sheet {
  pub readonly rounding: Rounding,
  loans: Map<Size, Size> = Map(),            // The closure that each lent drawing went to.
  pub readonly replaced: Set<Size> = Set(),  // The lent drawings that were their lender's last.
  pub readonly left_out: List<Size> = [],    // The closures that there was no room for.
}

// All the spare drawings are lent first, so that nothing is replaced while there's another way.
pub fn Sheet.new(take rounding: Rounding) -> Sheet {
  var sheet = Sheet { rounding }, waiting = List<Size>()
  for closure, cue in rounding.cues {
    if not cue.is_closure() or not rounding.drops(closure) { continue }
    if sheet.spare_drawing(closure) is some(drawing) {
      sheet.loans[drawing] = closure
    } else {
      waiting.push(closure)
    }
  }

  for closure in waiting {
    if sheet.replaceable_drawing(closure) is some(drawing) {
      sheet.loans[drawing] = closure
      sheet.replaced.add(drawing)
    } else {
      sheet.left_out.push(closure)
    }
  }

  sheet
}

// Returns the index of the cue that a drawing shows.
pub fn Sheet.cue_at(self, drawing: Size) -> Size {
  @loans.get(drawing) else @rounding.cue_at(drawing)
}

// Returns the cue that gave up this drawing, if it was borrowed.
pub fn Sheet.lender(self, drawing: Size) -> Size? {
  if @loans.has(drawing) { @rounding.cue_at(drawing) } else { none }
}

// The earlier neighbor goes first. Then the lips open on time for the sound that follows, and the
// later neighbor keeps its spare drawing for the next closure.
fn Sheet.spare_drawing(self, closure: Size) -> Size? {
  @drawings_beside(closure).first_where(drawing => @is_spare(drawing))
}

// A short pause is missed less than a sound is. Otherwise the earlier neighbor goes first.
fn Sheet.replaceable_drawing(self, closure: Size) -> Size? {
  drawings = @drawings_beside(closure).filter(drawing => @is_replaceable(drawing))
  drawings.first_where(drawing => @lips_at(drawing) == :resting) else drawings.first()
}

// A dropped closure lies between the middles of these two drawings. There's just one at each end of
// the sheet.
fn Sheet.drawings_beside(self, closure: Size) -> List<Size> {
  edge = @rounding.edge(closure)
  @on_sheet(edge - 1, edge)
}

// A drawing is spare if its cue has another one.
fn Sheet.is_spare(self, drawing: Size) -> Bool {
  @on_sheet(drawing - 1, drawing + 1).any(other => @cue_at(other) == @cue_at(drawing))
}

// The opening beside a closure has to stay, or a quick "mama" would be one long hum.
fn Sheet.is_replaceable(self, drawing: Size) -> Bool {
  @lips_at(drawing) != :closed
    and @on_sheet(drawing - 1, drawing + 1).all(other => @lips_at(other) != :closed)
}

fn Sheet.lips_at(self, drawing: Size) -> Lips { @rounding.cues[@cue_at(drawing)].mouth.lips }

// Returns those of the two drawings that exist.
fn Sheet.on_sheet(self, earlier: Int, later: Int) -> List<Size> {
  var drawings = List<Size>()
  if 0 <= earlier < @rounding.grid.drawings() { drawings.push(earlier) }
  if 0 <= later < @rounding.grid.drawings() { drawings.push(later) }
  drawings
}
