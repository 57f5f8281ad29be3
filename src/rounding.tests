import ./grid { Hold, Lead }
import ./shapes

fn rounded(text: Str, hold: Hold, lead: Lead) -> Rounding {
  table = shapes.parse(". (rest): sil\nM (closed): m\nA: a\nO: o")
  spoken = Dialogue(dialogue.parse(text), table)
  grid = Grid.covering(spoken.length, 10, hold, lead) else panic("it's short")
  Rounding(spoken, grid, table.rest)
}

fn drawings_for(text: Str, hold: Hold, lead: Lead = 0) -> Text {
  rounding = rounded(text, hold, lead)
  shown = List.filled_by(rounding.grid.drawings(), drawing => rounding.index_at_drawing(drawing))
  shown.map(index => rounding.mouth_of(index).shape).join("")
}

fn cues_with_lead(text: Str) -> List<Text> {
  rounding = rounded(text, :ones, 1)
  List.filled_by(rounding.cue_count(), index => {
    shape = rounding.mouth_of(index).shape
    cue = rounding.file_cues.get(index) else return "closing {shape}"
    "{dialogue.show(cue.start)} {shape}:{cue.sounds.join("+")}"
  })
}

test "each drawing shows what's spoken at its middle" {
  text = "0.16 0.44 a\n0.44 0.56 m\n0.8 1.1 o"
  expect drawings_for(text, :ones) == "..AAMM..OOO"
  expect drawings_for(text, :twos) == ".AM.OO"
}

test "a cue that falls between two middles gets no drawing" {
  expect drawings_for("0 0.16 a\n0.16 0.24 m\n0.24 0.4 o", :ones) == "AAOO"
}

test "the last sound is held to the end of its frame" {
  expect drawings_for("0 0.1 a\n0.1 0.21 o", :ones) == "AOO"
}

test "with a lead, the last sound is still held, and then silence fills the sheet" {
  text = "0 0.3 a\n0.3 0.51 o"
  expect drawings_for(text, :ones, 1) == "AAOOO."
  expect drawings_for(text, :ones, 4) == "OO...."
  expect drawings_for(text, :ones, each(6, 7, 100)) == "......"
}

test "the closing silence gets a drawing if it starts at its middle" {
  expect drawings_for("0 0.6 a", :twos, 1) == "AA."
  expect drawings_for("0 0.5 a", :twos, 1) == "AA."
  expect drawings_for("0 0.5 a", :twos, 2) == "A.."
}

test "the closing silence is one pause with any that's already there" {
  expect cues_with_lead("0 1 a") == ["0s A:a", "closing ."]
  expect cues_with_lead("0 1 a\n1 2 sil") == ["0s A:a", "1s .:sil"]
  expect cues_with_lead("0 1 a\n2 2 a") == ["0s A:a", "1s .:"]
}
