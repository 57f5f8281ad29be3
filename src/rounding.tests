import ./grid { Hold, Lead }
import ./shapes

fn drawings_for(text: Str, hold: Hold, lead: Lead = 0) -> Text {
  table = shapes.parse(". (rest):\nM (closed): m\nA: a\nO: o")
  spoken = Dialogue(dialogue.parse(text), table, ends_at_rest: lead > 0)
  rounding = Rounding(spoken, Grid.covering(spoken.length, 10, hold, lead) else panic("it's short"))
  List
    .filled_by(
      rounding.grid.drawings(),
      drawing => rounding.cues[rounding.index_at_drawing(drawing)].mouth.shape,
    )
    .join("")
}

test "each drawing shows what's spoken at its middle" {
  text = "0.16 0.44 a\n0.44 0.56 m\n0.8 1.1 o"
  expect drawings_for(text, :ones) == "..AAMM..OOO"
  expect drawings_for(text, :twos) == ".AM.OO"
}

test "a cue that falls between two middles gets no drawing" {
  expect drawings_for("0 0.16 a\n0.16 0.24 m\n0.24 0.4 o", :ones) == "AAOO"
}

test "the last sound is held to the end of its frame" {
  expect drawings_for("0 0.1 a\n0.1 0.21 o", :ones) == "AOO"
}

test "with a lead, the last sound is still held, and then silence fills the sheet" {
  text = "0 0.3 a\n0.3 0.51 o"
  expect drawings_for(text, :ones, 1) == "AAOOO."
  expect drawings_for(text, :ones, 4) == "OO...."
  expect drawings_for(text, :ones, each(6, 7, 100)) == "......"
}

test "that silence gets a drawing if it starts at its middle" {
  expect drawings_for("0 0.6 a", :twos, 1) == "AA."
  expect drawings_for("0 0.5 a", :twos, 1) == "AA."
  expect drawings_for("0 0.5 a", :twos, 2) == "A.."
}
