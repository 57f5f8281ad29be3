// The sheet that plain rounding gives, in which a brief cue may get no drawing at all.
import ./dialogue { Cue, Dialogue }
import ./grid { Grid }

// `edges` has the drawing at which each cue starts. Nothing is kept for each frame, so a long
// silence costs no memory.
pub type Rounding {
  pub readonly cues: List<Cue>,
  pub readonly grid: Grid,
  pub readonly first_cue: Size,  // The cues before this one are over within the lead.
  edges: List<Size>,
}
  claim @first_cue < @cues.size and @edges.size == @cues.size and @edges[@first_cue] == 0
  claim every edge in @edges { edge <= @grid.drawings() }
  claim every later in 0..@edges.size {
    every earlier in 0..later { @edges[earlier] <= @edges[later] }
  }

pub fn Rounding.new(take dialogue: Dialogue, grid: Grid) -> Rounding {
  proved require grid.ticks(dialogue.length) <= grid.end()
  claim result.cues == old dialogue.cues and result.grid == grid

  // Each drawing shows the last cue to have started by the drawing's middle.
  claim every drawing in 0..grid.drawings() {
    every index, cue in result.cues {
      (index <= result.cue_at(drawing)) == (grid.onset(cue) <= grid.middle(drawing))
    }
  }

  // A cue is too early exactly when it's over within the lead.
  claim every index in 0..result.cues.size - 1 {
    result.is_too_early(index) == grid.is_over_in_lead(result.cues[index], result.cues[index + 1])
  }

  cues = dialogue.into_cues()
  var first_cue: Size = 0
  while first_cue + 1 < cues.size and grid.is_over_in_lead(cues[first_cue], cues[first_cue + 1]) {
    invariant first_cue < cues.size
    invariant every index in 0..first_cue { grid.is_over_in_lead(cues[index], cues[index + 1]) }

    first_cue += 1
  }

  edges = cues.map(cue => grid.nearest_edge(grid.onset(cue)))
  Rounding { cues, grid, first_cue, edges }
}

// Returns the index of the cue that a drawing shows.
pub fn Rounding.cue_at(self, drawing: Size) -> Size {
  claim @first_cue <= result < @cues.size
  claim every cue in 0..@cues.size { (cue <= result) == (@edge(cue) <= drawing) }

  @edges.partition_point(edge => edge <= drawing) - 1
}

// Returns the change of drawing that's nearest to a cue's start.
pub fn Rounding.edge(self, cue: Size) -> Size { @edges[cue] }

// Whether the lead puts a cue before frame 1, where it can't even borrow.
pub fn Rounding.is_too_early(self, cue: Size) -> Bool { cue < @first_cue }

pub fn Rounding.drops(self, cue: Size) -> Bool {
  claim result == every drawing in 0..@grid.drawings() { @cue_at(drawing) != cue }

  end = if cue + 1 < @cues.size { @edge(cue + 1) } else { @grid.drawings() }
  @edge(cue) == end
}

// Whether the lips are shut at both cues, for a closure or a pause, and open somewhere between.
pub fn Rounding.is_shut_around_opening(self, earlier: Size, later: Size) -> Bool {
  earlier < later
    and not @cues[earlier].is_open()
    and not @cues[later].is_open()
    and @cues[earlier..later].any(cue => cue.is_open())
}

// Returns the longest open cue between two others, or the earliest on a tie.
pub fn Rounding.longest_opening(self, earlier: Size, later: Size) -> Size? {
  var openings = List<Size>()
  for cue in earlier + 1..later {
    if @cues[cue].is_open() { openings.push(cue) }
  }

  openings.max_by(cue => @cues[cue + 1].start.units - @cues[cue].start.units)
}
