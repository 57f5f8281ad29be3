// The sheet that plain rounding gives, in which a brief cue may get no drawing at all.
import ./dialogue { Cue, Dialogue }
import ./grid { Drawing, Grid }

// A cue's position in spoken order.
pub type CueIndex = Size

// `edges` has the drawing at which each cue starts. Nothing is kept for each frame, so a long
// silence costs no memory.
pub type Rounding {
  pub readonly cues: List<Cue>,
  pub readonly grid: Grid,
  pub readonly first_index: CueIndex,  // The cues before this one are over within the lead.
  edges: List<Drawing>,
}
  claim @first_index < @cues.size and @edges.size == @cues.size and @edges[@first_index] == 0
  claim every edge in @edges { edge <= @grid.drawings() }
  claim every later in 0..@edges.size {
    every earlier in 0..later { @edges[earlier] <= @edges[later] }
  }

pub fn Rounding.new(take dialogue: Dialogue, grid: Grid) -> Rounding {
  proved require grid.ticks(dialogue.length) <= grid.end()
  claim result.cues == old dialogue.cues and result.grid == grid

  // Each drawing shows the last cue to have started by the drawing's middle.
  claim every drawing in 0..grid.drawings() {
    every index, cue in result.cues {
      (index <= result.index_at_drawing(drawing)) == (grid.onset(cue) <= grid.middle(drawing))
    }
  }

  // A cue is too early exactly when it's over within the lead.
  claim every index in 0..result.cues.size - 1 {
    result.is_too_early(index) == grid.is_over_in_lead(result.cues[index], result.cues[index + 1])
  }

  cues = dialogue.into_cues()
  var first_index: CueIndex = 0
  while first_index + 1 < cues.size
      and grid.is_over_in_lead(cues[first_index], cues[first_index + 1]) {
    invariant first_index < cues.size
    invariant every index in 0..first_index { grid.is_over_in_lead(cues[index], cues[index + 1]) }

    first_index += 1
  }

  edges = cues.map(cue => grid.nearest_edge(grid.onset(cue)))
  Rounding { cues, grid, first_index, edges }
}

// Returns the index of the cue that a drawing shows.
pub fn Rounding.index_at_drawing(self, drawing: Drawing) -> CueIndex {
  claim @first_index <= result < @cues.size
  claim every index in 0..@cues.size { (index <= result) == (@edge(index) <= drawing) }

  @edges.partition_point(edge => edge <= drawing) - 1
}

// Returns the change of drawing that's nearest to a cue's start.
pub fn Rounding.edge(self, index: CueIndex) -> Drawing { @edges[index] }

// Whether the lead puts a cue before frame 1, where it can't even borrow.
pub fn Rounding.is_too_early(self, index: CueIndex) -> Bool { index < @first_index }

pub fn Rounding.drops(self, index: CueIndex) -> Bool {
  claim result == every drawing in 0..@grid.drawings() { @index_at_drawing(drawing) != index }

  end = if index + 1 < @cues.size { @edge(index + 1) } else { @grid.drawings() }
  @edge(index) == end
}

// Whether the lips are shut at both cues, for a closure or a pause, and open somewhere between.
pub fn Rounding.is_shut_around_opening(self, earlier: CueIndex, later: CueIndex) -> Bool {
  earlier < later
    and not @cues[earlier].is_open()
    and not @cues[later].is_open()
    and @cues[earlier..later].any(cue => cue.is_open())
}

// Returns the longest open cue between two others, or the earliest on a tie.
pub fn Rounding.longest_opening(self, earlier: CueIndex, later: CueIndex) -> CueIndex? {
  var openings = List<CueIndex>()
  for index in earlier + 1..later {
    if @cues[index].is_open() { openings.push(index) }
  }

  openings.max_by(index => @cues[index + 1].start.units - @cues[index].start.units)
}
