fn mistake_in(text: Str) -> Text {
  _ = parse(text) catch e { return "{e.line else 0}: {e.message}" }
  "none"
}

test "each sound gets its line's shape and mark" {
  shapes = parse("X (rest): sil\nMBP (closed): M B P\nwide open : AA a:\nwide open: AE")
  expect shapes.mouth_for("B") == Mouth { shape: "MBP", lips: :closed }
  expect shapes.mouth_for("sil") == Mouth { shape: "X", lips: :resting }
  expect shapes.mouth_for(each("AA", "a:", "AE")) == Mouth { shape: "wide open", lips: :open }
  expect shapes.mouth_for("b") is none
  expect shapes.rest == Mouth { shape: "X", lips: :resting }
  expect shapes.has_closed_shape()
}

test "a table needs no marks" {
  shapes = parse("AI: AA")
  expect shapes.rest == Mouth { shape: "rest", lips: :resting }
  expect not shapes.has_closed_shape()
}

test "one drawing can be both the resting mouth and the closed one" {
  shapes = parse("A (rest):\nA (closed): M")
  expect shapes.rest == Mouth { shape: "A", lips: :resting }
  expect shapes.mouth_for("M") == Mouth { shape: "A", lips: :closed }
}

test "a resting shape doesn't count as a closed one" {
  expect not parse("X (rest): sil\nAI: AA").has_closed_shape()
}

test "a line may repeat what an earlier one said" {
  shapes = parse("X (rest): sil\nM (closed): m\nX (rest): sil sp\nM (closed): m p")
  expect shapes.mouth_for(each("sil", "sp")) == Mouth { shape: "X", lips: :resting }
  expect shapes.mouth_for(each("m", "p")) == Mouth { shape: "M", lips: :closed }
}

test "a sound can't be both a closure and a silence, even with one drawing for both" {
  expect mistake_in("A (closed): M\nA (rest): M") == "2: the sound M already has the shape A"
}

test "a mistake is reported with its line" {
  expect mistake_in("\nAI AA") == `2: expected a shape, a colon and its sounds, as in "AI: AA AE"`
  expect mistake_in("(closed): M") == "1: the shape has no name"
  expect mistake_in("MBP (shut): M") == "1: a shape can only be marked (closed) or (rest)"
  expect mistake_in("AI: AA\nO: AA") == "2: the sound AA already has the shape AI"
  expect mistake_in("X (rest):\nY (rest):") == "2: the resting shape is already X"
  expect mistake_in("A (closed): M\nA: P") == "2: A is marked (closed) on only some of its lines"
}

// Read as a sound, the mark would leave the shape open, and its closures lost with no warning.
test "a (closed) mark after the colon is refused" {
  line = each("MBP: (closed) M B P", "MBP: M B P(closed)")
  expect mistake_in("F (closed): F\n{line}")
    == `2: (closed) goes before the colon, written as in "MBP (closed): M B P"`
}

test "a mark takes effect or is refused, wherever and however it's written" {
  lips = each(Lips.closed, Lips.resting)
  word = if lips == :closed { each("closed", "Closed", "CLOSED") } else { each("rest", "Rest") }
  (left, right) = each(("(", ")"), ("[", "]"), ("（", "）"), ("(", ""), ("", ")"), ("(lips ", ")"))
  (inside, outside) = (each("", " ", "\u{a0}"), each("", " "))
  mark = "{outside}{left}{inside}{word}{inside}{right}{outside}"

  (line, at) = ("S : a b ", each(0, 2, 3, 6, 8))
  shapes = parse("{line[..at]}{mark}{line[at..]} c") catch _ { return }
  expect shapes.mouth_for("c")?.lips == lips
}

test "a (rest) mark after the colon is refused" {
  expect mistake_in(each("X: sil (rest)", "X (closed): M (rest)"))
    == `1: (rest) goes before the colon, written as in "X (rest): sil"`
}

test "a shape or a sound may be named like a mark" {
  shapes = parse("closed (rest): rest [rest]\nrest (closed): closed\nteeth closed: S (noise)")
  expect shapes.mouth_for(each("rest", "[rest]")) == Mouth { shape: "closed", lips: :resting }
  expect shapes.mouth_for("closed") == Mouth { shape: "rest", lips: :closed }
  expect shapes.mouth_for("(noise)") == Mouth { shape: "teeth closed", lips: :open }
}

test "each line with no mark is noted if its name has the word closed" {
  shapes = parse("A closed: a\nclosed (rest):\nS: closed\nA\tclosed: b\nB\u{a0}Closed:\nclosed:")
  expect shapes.unmarked.map(found => "{found.line} {found.shape}")
    == ["1 A closed", "4 A closed", "5 B\u{a0}Closed", "6 closed"]
}

test "a second colon with no space after the first is a line's first mistake" {
  line = each("O:o:", "O::", ":a: b", "A (shut):a: b", "m:MBP (closed): M", "O:AA a:", "O:o#:")
  expect mistake_in("AI: AA\n{line}")
    == "2: a shape's name can't have a colon; if this colon ends the name, put a space after it"
}

table NamePart | text: Str {
  word         | "mouth"
  other_word   | "AI"
  two_words    | "wide open"
  colon        | ":x"
  two_colons   | "::x"
  spaced_colon | " :x"
}

test "a shape keeps its whole name, or its line is refused" (parts: List<NamePart>) {
  name = "S{parts.map(part => part.text).join("")}"
  line = "{name}{each("", " (closed)", " (rest)")}:{each(" a", " a: b:", "\ta:", "a", "a # b: c")}"
  shapes = parse(line) catch _ {
    expect name.has(':')
    return
  }

  expect shapes.mouths.size > 0 and shapes.mouths.all((_, mouth) => mouth.shape == name)
}
