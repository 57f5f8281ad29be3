// A slow, plain model of all that the command prints, written from README.md and NOTES.md. It keeps
// a list of every frame, and shares no code with the program. Times are in microseconds.

pub type Kind = open | closed | silent

pub table Phone | group: Str | kind: Kind {
  aa            | "AI"       | :open
  ae            | "AI"       | :open
  ow            | "O"        | :open
  m             | "MBP"      | :closed
  p             | "MBP"      | :closed
  f             | "F"        | :closed
  sil           | ""         | :silent
}

// The shape for silence, which may be one that's used for speech too.
pub table Rest | shape: Str {
  own          | "X"
  like_closed  | "MBP"
  like_open    | "AI"
}

pub table Span | micros: Int {
  instant      | 0
  sliver       | 1
  two_slivers  | 2
  brief        | 5000
  short        | 20_000
  film_frame   | 41_667
  medium       | 50_000
  tenth        | 100_000
  long         | 230_000
}

pub table Rate | text: Str | thousandths: Int {
  animatic     | "10"      | 10_000
  half_pal     | "12.5"    | 12_500
  ntsc_film    | "23.976"  | 23_976
  film         | "24"      | 24_000
  pal          | "25"      | 25_000
  ntsc         | "29.97"   | 29_970
  double_film  | "48"      | 48_000
  double_ntsc  | "59.94"   | 59_940
  high         | "120"     | 120_000
}

pub type On = ones | twos | mixed

pub table Ahead | frames: Int {
  no_lead       | 0
  one           | 1
  two           | 2
  three         | 3
  eight         | 8
  most          | 100
}

pub data Said { phone: Phone, span: Span, pause: Span? = none, follows_comment: Bool = false }
pub data Take { said: List<Said>, rest: Rest, rate: Rate, on: On, lead: Ahead }

pub fn Take.table_file(self) -> Text {
  "{@rest.shape} (rest): sil\nMBP (closed): m p\nF (closed): f\nAI: aa ae\nO: ow\n"
}

pub fn Take.dialogue_file(self) -> Text {
  var text = ""
  for index, sound in @written() {
    if @said[index].follows_comment { text += "# a comment\n\n" }
    text += "{seconds(sound.start)} {seconds(sound.end)} {sound.phone.name}\n"
  }

  text
}

pub fn Take.options(self) -> Text {
  lead = if @lead == :no_lead { "" } else { " --lead {@lead.frames}" }
  "--fps {@rate.text} --on {@on.name}{lead}"
}

// The sheet has one space between its columns. A warning starts with its line in the dialogue.
pub data Printed { sheet: List<Text>, warnings: List<Text> }

// Returns none if the dialogue takes no time.
pub fn Take.printed(self) -> Printed? {
  length = @sounds().last()?.end else 0
  if length == 0 { return none }

  hold = if @on == :ones { 1 } else { 2 }
  var frames = 0
  while @time_of(2 * frames) < length { frames += 1 }
  (too_early, stretches) = @led_stretches(frames)
  middles = List.filled_by(frames.ceil_div(hold), drawing => {
    @time_of(drawing * hold + min(drawing * hold + hold, frames) + 2 * @lead.frames)
  })

  starts = stretches.map(stretch => stretch.start)
  heard = middles.map(middle => starts.count(start => start <= middle) - 1)
  edges = starts.map(start => middles.count(middle => middle < start))
  Borrowed { shown, replaced } = borrow(stretches.map(stretch => stretch.kind), heard, edges)

  held = List.filled_by(frames, frame => shown[frame / hold])
  seen = if @on == :mixed { mix(stretches, held, heard, edges) } else { held }

  count = if frames == 1 { "1 frame" } else { "{frames.with_commas()} frames" }
  var heading = "{count} at {@rate.text} fps, on {if hold == 1 { "ones" } else { "twos" }}"
  if @on == :mixed {
    pairs = seen.chunks(2).list().count(pair => pair.size == 2 and pair[0] != pair[1])
    heading += ", with {pairs.with_commas()} {if pairs == 1 { "pair" } else { "pairs" }} on ones"
  }

  if @lead != :no_lead {
    heading += ", {@lead.frames} {if @lead == :one { "frame" } else { "frames" }} ahead"
  }

  var sheet: List<Text> = [heading, "", "Frame Time Shape Sounds"]
  for frame in 0..frames {
    drawing = frame / hold
    (stretch, lender) = (stretches[seen[frame]], stretches[heard[drawing]])
    ms = (frame * 2_000_000 / @rate.thousandths + 1) / 2
    var row = "{frame + 1} {ms / 1000}.{(ms % 1000).zero_pad(3)} {stretch.shape}"
    if frame == 0 or seen[frame - 1] != seen[frame] {
      for name in stretch.names { row += " {name}" }
      if seen[frame] != held[frame] {
        if not heard.has(seen[frame]) { row += " (borrowed from {stretches[held[frame]].shape})" }
      } else if shown[drawing] != heard[drawing] {
        is_lost = replaced.has(drawing) and not seen.has(heard[drawing])
        how = if is_lost { "replaces" } else { "borrowed from" }
        row += " ({how} {lender.shape})"
      }
    }

    sheet.push(row)
  }

  var warnings = List<(Int, Text)>()
  for stretch in too_early.filter(stretch => stretch.kind == :closed) {
    closure = "{stretch.names.join(" ")} at {seconds(stretch.start)}s"
    outcome = "which the lead puts before frame 1, so it's left out"
    warnings.push((stretch.line, "no room for {closure}, {outcome}"))
  }

  for index, stretch in stretches {
    if stretch.kind != :closed or heard.has(index) { continue }
    no_room = "no room for {stretch.names.join(" ")} at {seconds(stretch.start)}s"
    frame = seen.find(index) else {
      warnings.push((stretch.line, "{no_room}, so it's left out"))
      continue
    }

    if shown.find(index) is some(drawing)
        and replaced.has(drawing)
        and not seen.has(heard[drawing]) {
      lender = stretches[heard[drawing]]
      outcome = "it replaces {lender.shape} at frame {frame + 1}"
      warnings.push((stretch.line, "{no_room}, so {outcome}"))
    }
  }

  openings = @sounds().filter(sound => sound.phone.kind == :open and sound.start < sound.end)
  for frame in 1..frames {
    (earlier, later) = (stretches[seen[frame - 1]], stretches[seen[frame]])
    if earlier.kind != :closed or later.kind != :closed { continue }
    if openings.any(sound => earlier.line < sound.line < later.line) {
      closure = "{later.names.join(" ")} at {seconds(later.start)}s"
      outcome = "two closures run together at frame {frame + 1}"
      warnings.push((later.line, "no room to open the lips before {closure}, so {outcome}"))
    }
  }

  for frame in 1..frames {
    sides = [stretches[seen[frame - 1]], stretches[seen[frame]]]
    if not sides.any(side => side.kind == :silent) { continue }
    if not sides.all(side => side.kind != :open and side.shape == @rest.shape) { continue }
    lost = stretches[seen[frame - 1]..seen[frame]].first_where(stretch => stretch.kind == :open)
      else continue
    no_room = "no room for {lost.names.join(" ")} at {seconds(lost.start)}s"
    warnings.push((lost.line, "{no_room}, so the lips don't open before frame {frame + 1}"))
  }

  for Sound { phone, start, end, line } in @sounds() {
    if phone.kind == :open and start == end {
      warnings.push((line, "{phone.name} at {seconds(start)}s takes no time, so it's left out"))
    }
  }

  Printed { sheet, warnings: warnings.sorted().map(((line, message)) => "{line}: {message}") }
}

// When this many halves of a frame have gone by, to the nearest microsecond.
fn Take.time_of(self, halves: Int) -> Int { (halves * 1_000_000_000 / @rate.thousandths + 1) / 2 }

fn seconds(micros: Int) -> Text { "{F64(micros) / 1e6}" }

data Sound { phone: Phone, start: Int, end: Int, line: Int }

// A sound that takes time, and is written as ending a microsecond from the next, meets it.
fn Take.sounds(self) -> List<Sound> {
  written = @written()
  List.filled_by(written.size, at => {
    sound = written[at]
    next = written.get(at + 1)?.start else sound.end
    meets = sound.start < sound.end and sound.end - 1 <= next <= sound.end + 1
    Sound { ..sound, end: if meets { next } else { sound.end } }
  })
}

fn Take.written(self) -> List<Sound> {
  var sounds = List<Sound>(), now = 0, line = 0
  for said in @said {
    start = now + (said.pause?.micros else 0)
    now = start + said.span.micros
    line += if said.follows_comment { 3 } else { 1 }
    sounds.push(Sound { phone: said.phone, start, end: now, line })
  }

  sounds
}

// A time in which the mouth stays the same.
data Stretch { start: Int, end: Int, line: Int, shape: Text, kind: Kind, names: List<Text> }

fn Take.stretches(self) -> List<Stretch> {
  var pieces = List<Stretch>(), now = 0
  for Sound { phone, start, end, line } in @sounds() {
    if now < start {
      pieces.push(Stretch {
        start: now,
        end: start,
        line,
        shape: @rest.shape,
        kind: :silent,
        names: [],
      })
    }

    if start < end or phone.kind == :closed {
      shape = if phone.kind == :silent { @rest.shape } else { phone.group }
      pieces.push(Stretch { start, end, line, shape, kind: phone.kind, names: [phone.name] })
    }

    now = end
  }

  pieces.chunks_by(piece => "{piece.shape} {piece.kind}").map(run => Stretch {
    ..run[0],
    end: run[run.size - 1].end,
    names: run.flat_map(piece => piece.names),
  })
}

// The stretches that the lead puts before frame 1, and the others, which end with silence.
fn Take.led_stretches(self, frames: Int) -> (List<Stretch>, List<Stretch>) {
  var stretches = @stretches()
  if @lead == :no_lead { return ([], stretches) }

  (start, end) = (@time_of(2 * frames), Int.max_value())
  last = stretches.size - 1
  if stretches[last].kind == :silent {
    stretches[last].end = end
  } else {
    stretches[last].end = start
    stretches.push(Stretch { start, end, line: 0, shape: @rest.shape, kind: :silent, names: [] })
  }

  frame_one = @time_of(2 * @lead.frames)
  over = stretches.count(stretch => stretch.start < frame_one and stretch.end <= frame_one)
  (copy stretches[..over], copy stretches[over..])
}

// The stretch that each drawing shows, and the drawings that were their stretch's last.
data Borrowed { shown: List<Int>, replaced: List<Int> }

// `heard` has the stretch at each drawing's middle, and `edges` has how many drawings come before
// each stretch.
fn borrow(kinds: [Kind], heard: [Int], edges: [Int]) -> Borrowed {
  var shown = copy heard, replaced = List<Int>()
  for may_replace in [false, true] {
    for closure, kind in kinds {
      if kind != :closed or shown.has(closure) { continue }
      beside = [edges[closure] - 1, edges[closure]].filter(drawing => 0 <= drawing < shown.size)
      choices = if may_replace {
        beside
          .filter(drawing => {
            shown[max(drawing - 1, 0)..min(drawing + 2, shown.size)].all(
              near => kinds[near] != :closed
            )
          })
          .sorted_by(drawing => kinds[shown[drawing]] != :silent)
      } else {
        beside.filter(drawing => shown.count(other => other == shown[drawing]) > 1)
      }

      drawing = choices.first() else continue
      shown[drawing] = closure
      if may_replace { replaced.push(drawing) }
    }
  }

  Borrowed { shown, replaced }
}

// The stretch that each frame shows on mixed, given those on twos.
fn mix(stretches: [Stretch], twos: [Int], heard: [Int], edges: [Int]) -> List<Int> {
  var seen = copy twos
  for closure, stretch in stretches {
    if stretch.kind != :closed or seen.has(closure) { continue }
    sides = [
      seen.find_last_where(other => other < closure),
      seen.find_where(other => other > closure),
    ]
    choices = sides
      .filter_map(frame => frame)
      .filter(frame => could_give(seen, frame, edges[closure]))
      .sorted_by(frame => stretches[seen[frame]].kind == :closed)
    if choices.first() is some(frame) { seen[frame] = closure }
  }

  for drawing, lost in heard {
    (first, second) = (2 * drawing, 2 * drawing + 1)
    if twos.has(lost) or seen.get(second) != twos[first] or seen[first] != twos[first] { continue }
    seen[if lost < twos[first] { first } else { second }] = lost
  }

  for later in 1..seen.size {
    (first, second) = (seen[later - 1], seen[later])
    if stretches[first].kind != :closed or stretches[second].kind != :closed { continue }
    opening = List
        .filled_by(stretches.size, index => index)
        .filter(index => first < index < second and stretches[index].kind == :open)
        .sorted_by(index => stretches[index].start - stretches[index].end)
        .first()
      else continue
    choices = [later - 1, later]
      .filter(frame => could_give(seen, frame, edges[opening]))
      .sorted_by(frame => -seen.count(other => other == seen[frame]))
    if choices.first() is some(frame) { seen[frame] = opening }
  }

  seen
}

// Whether a frame can go to a stretch that has `edge` drawings before it.
fn could_give(seen: [Int], frame: Int, edge: Int) -> Bool {
  edge - 1 <= frame / 2 <= edge and seen.count(other => other == seen[frame]) > 1
}
