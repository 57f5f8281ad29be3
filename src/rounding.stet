// The sheet that plain rounding gives, in which a brief cue may get no drawing at all.
//
// A lead changes both of its ends. The first cues may be too early for frame 1, and the frames that
// are left over at the end show the closing silence. That isn't in the file, so it has no line,
// time or sounds. It takes over when the dialogue's last frame ends, and shows the resting mouth.
import ./dialogue { Cue, Dialogue }
import ./grid { Drawing, Grid }
import ./shapes { Mouth }

// A cue's position in spoken order. The file's cues come first, and then any closing silence.
pub type CueIndex = Size

// Nothing is kept for each frame, so a long silence costs no memory.
pub type Rounding {
  pub readonly file_cues: List<Cue>,
  pub readonly rest: Mouth,
  pub readonly grid: Grid,
  pub readonly first_index: CueIndex,  // The cues before this one are over within the lead.
  edges: List<Drawing>,                // Where each cue starts, including the closing silence.
}
  claim @file_cues.size <= @edges.size <= @file_cues.size + 1
  claim @first_index < @edges.size and @edges[@first_index] == 0
  claim every edge in @edges { edge <= @grid.drawings() }
  claim every later in 0..@edges.size {
    every earlier in 0..later { @edges[earlier] <= @edges[later] }
  }

pub fn Rounding.new(take dialogue: Dialogue, grid: Grid, rest: Mouth) -> Rounding {
  proved require grid.ticks(dialogue.length) <= grid.end()
  claim result.file_cues == old dialogue.cues and result.grid == grid and result.rest == rest

  // With a lead, the last cue is a pause. With none, there's no closing silence.
  claim if grid.lead > 0 { result.mouth_of(result.cue_count() - 1) == rest }
  claim if grid.lead == 0 { result.cue_count() == result.file_cues.size }

  // The closing silence never splits a pause in two.
  claim if result.cue_count() > result.file_cues.size {
    result.file_cues[result.file_cues.size - 1].mouth != rest
  }

  // Each drawing shows the last cue to have started by the drawing's middle.
  claim every drawing in 0..grid.drawings() {
    every index in 0..result.cue_count() {
      (index <= result.index_at_drawing(drawing))
        == (onset(result.file_cues, index, grid) <= grid.middle(drawing))
    }
  }

  // A cue is too early exactly when it's over within the lead.
  claim every index in 0..result.cue_count() - 1 {
    result.is_too_early(index) == is_over_in_lead(result.file_cues, index, grid)
  }

  file_cues = dialogue.into_cues()
  has_closing_silence = grid.lead > 0 and file_cues[file_cues.size - 1].mouth != rest
  count = if has_closing_silence { file_cues.size + 1 } else { file_cues.size }

  var first_index: CueIndex = 0
  while first_index + 1 < count and is_over_in_lead(file_cues, first_index, grid) {
    invariant first_index < count
    invariant every index in 0..first_index { is_over_in_lead(file_cues, index, grid) }

    first_index += 1
  }

  edges = List.filled_by(count, index => grid.nearest_edge(onset(file_cues, index, grid)))
  Rounding { file_cues, rest, grid, first_index, edges }
}

// When a cue takes over, in ticks. The last sound is held to the end of its frame, so the closing
// silence waits until then.
fn onset(file_cues: [Cue], index: CueIndex, grid: Grid) -> i128 {
  if index < file_cues.size { grid.ticks(file_cues[index].start) } else { grid.end() }
}

fn is_over_in_lead(file_cues: [Cue], index: CueIndex, grid: Grid) -> Bool {
  grid.is_over_in_lead(file_cues[index].start, onset(file_cues, index + 1, grid))
}

// Counts the file's cues, and any closing silence.
pub fn Rounding.cue_count(self) -> Size { @edges.size }

pub fn Rounding.mouth_of(self, index: CueIndex) -> read Mouth {
  // A cue from the file is shown with its own mouth, even on a drawing that it borrowed.
  claim if index < @file_cues.size { result == @file_cues[index].mouth }

  if index < @file_cues.size { @file_cues[index].mouth } else { @rest }
}

pub fn Rounding.is_closure(self, index: CueIndex) -> Bool {
  index < @file_cues.size and @file_cues[index].mouth.lips == :closed
}

pub fn Rounding.is_opening(self, index: CueIndex) -> Bool {
  index < @file_cues.size and @file_cues[index].is_open()
}

// Returns the index of the cue that a drawing shows.
pub fn Rounding.index_at_drawing(self, drawing: Drawing) -> CueIndex {
  claim @first_index <= result < @cue_count()
  claim every index in 0..@cue_count() { (index <= result) == (@edge(index) <= drawing) }

  @edges.partition_point(edge => edge <= drawing) - 1
}

// Returns the change of drawing that's nearest to a cue's start.
pub fn Rounding.edge(self, index: CueIndex) -> Drawing { @edges[index] }

// Whether the lead puts a cue before frame 1, where it can't even borrow.
pub fn Rounding.is_too_early(self, index: CueIndex) -> Bool { index < @first_index }

pub fn Rounding.drops(self, index: CueIndex) -> Bool {
  claim result == every drawing in 0..@grid.drawings() { @index_at_drawing(drawing) != index }

  end = if index + 1 < @cue_count() { @edge(index + 1) } else { @grid.drawings() }
  @edge(index) == end
}

// Whether the lips are shut at both cues, for a closure or a pause, and open somewhere between.
pub fn Rounding.is_shut_around_opening(self, earlier: CueIndex, later: CueIndex) -> Bool {
  earlier < later
    and not @is_opening(earlier)
    and not @is_opening(later)
    and @file_cues[earlier..later].any(cue => cue.is_open())
}

// Returns the longest open cue between two others, or the earliest on a tie.
pub fn Rounding.longest_opening(self, earlier: CueIndex, later: CueIndex) -> CueIndex? {
  var openings = List<CueIndex>()
  for index in earlier + 1..later {
    if @is_opening(index) { openings.push(index) }
  }

  openings.max_by(index => @file_cues[index + 1].start.units - @file_cues[index].start.units)
}
