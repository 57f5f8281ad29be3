import ./dialogue { Dialogue }
import ./grid { Grid, Lead }
import ./shapes { Table }
import ./shorthand

// Makes a sheet on ones from sounds that are written as shorthand.tests says. Returns a letter for
// each drawing, and then the sounds that are warned about.
fn drawn(sounds: Str, lead: Lead = 0) -> Text { drawn_with(shorthand.table(), sounds, lead) }

fn p_shaped_as_m() -> Table { shapes.parse(". (rest): .\nM (closed): m p\nA: a\nO: o") }

fn drawn_with(table: Table, sounds: Str, lead: Lead = 0) -> Text {
  spoken = Dialogue(shorthand.sounds(sounds), table)
  grid = Grid.covering(spoken.length, 1, :ones, lead) else panic("it's short")
  sheet = Sheet(Rounding(spoken, grid, table.rest))

  var summary = ""
  for drawing in 0..sheet.rounding.grid.drawings() {
    summary += sheet.mouth_at_drawing(drawing).shape
  }

  for drawing in sheet.replaced {
    lost = sheet.rounding.index_at_drawing(drawing)
    sound = spoken.cues.get(lost)?.sounds.first()
    summary += ", replaced {sound else sheet.rounding.mouth_of(lost).shape}"
  }

  for closure in sheet.left_out { summary += ", no {spoken.cues[closure].sounds[0]}" }
  summary
}

test "a closure that rounding keeps borrows nothing" { expect drawn("a24 p2 o24") == "AAPOO" }

test "a brief open sound borrows nothing" { expect drawn("a20 e1 o19") == "AAOO" }

test "a dropped closure borrows from the earlier neighbor, or else from the later one" {
  expect drawn("a20 p1 o19") == "APOO"
  expect drawn("a20 p0 o20") == "APOO"
  expect drawn(".20 p1 o19") == ".POO"
  expect drawn("a10 p1 o19") == "APO"
}

test "a closure can borrow at either end of the sheet" {
  expect drawn("p1 a29") == "PAA"
  expect drawn("a29 p1") == "AAP"
  expect drawn("p1") == "P"
}

test "a neighbor is found past other sounds that were dropped" {
  expect drawn("a17 e1 p1 e1 o10") == "APO"
}

test "two closures in a row with one shape borrow once" {
  expect drawn_with(p_shaped_as_m(), "a20 m1 p1 o18") == "AMOO"
}

test "two closures between the same drawings take one each, in order" {
  expect drawn("a20 f1 p1 o18") == "AFPO"
}

test "a neighbor lends at both ends if it still keeps a drawing" {
  expect drawn("p1 a28 p1") == "PAP"
  expect drawn("p1 a18 p1") == "PA, no p"
}

test "a closure can lend a spare drawing, but never its last" {
  expect drawn("f20 p1") == "FFP"
  expect drawn("f19 p1") == "FP"
  expect drawn("f9 p1") == "F, no p"
}

test "with nothing to spare, a closure replaces a pause, or else the earlier neighbor" {
  expect drawn("a10 p1 o9") == "PO, replaced a"
  expect drawn("a10 p1 .9") == "AP, replaced ."
  expect drawn("p1 a9") == "P, replaced a"
}

test "the only opening between two closures is never replaced" {
  expect drawn("m10 a10 p1 o9") == "MAP, replaced o"
  expect drawn("m10 a10 p1 o9 m10") == "MAOM, no p"
  expect drawn("p1 a10 p1 o18") == "APO, no p"
  expect drawn("m1 a9 m1 a9 m1 a9 m1 a9") == "MAMA, replaced a, replaced a, no m, no m"
}

test "a closure that's over within the lead is left out, and borrows nothing" {
  expect drawn("p10 a30", lead: 1) == "AAA., no p"
  expect drawn("p0 a40", lead: 1) == "AAA., no p"
  expect drawn("m5 a5 f10 o20", lead: 2) == "OO.., no m, no f"
  expect drawn("a10 p5", lead: each(2, 3, 100)) == ".., no p"
}

test "a closure that reaches frame 1 is kept" {
  expect drawn("p11 a29", lead: 1) == "PAA."
  expect drawn_with(p_shaped_as_m(), "m10 p1 a29", lead: 1) == "MAA."
  expect drawn("o10 p0 a30", lead: 1) == "PAA."
  expect drawn("a20 p0", lead: 2) == "P."
}

test "the closing silence gives way like any other pause" {
  expect drawn("o20 a9 p1", lead: 2) == "AP."
  expect drawn("o10 a9 p1", lead: 1) == "AP, replaced ."
}

// The most closures that can be given a spare drawing, found by trying every way. Each of `gaps` is
// a dropped closure between that vowel and the one before it. To stay in sync, a vowel lends only
// its first and its last drawing, so `lent` has each (lender, gap) that's been used.
fn most_served(spare: [Int], gaps: [Int], lent: List<(Int, Int)> = []) -> Int {
  gap = gaps.first() else return 0
  var best = most_served(spare, gaps[1..], lent)
  for lender in [gap - 1, gap] {
    if not 0 <= lender < spare.size or spare[lender] == 0 or lent.has((lender, gap)) { continue }
    var remaining = copy spare
    remaining[lender] -= 1
    best = max(best, 1 + most_served(remaining, gaps[1..], lent + [(lender, gap)]))
  }

  best
}

test "no other choice of neighbors would need fewer warnings" {
  spare: List<Int> = [each(0..3), each(0..3), each(0..3)]
  var sounds = "", gaps = List<Int>()
  for gap in 0..=3 {
    for closure in ["f0 ", "p0 "][..each(0..3)] {
      sounds += closure
      gaps.push(gap)
    }

    if gap < 3 { sounds += "{["a", "e", "o"][gap]}{(spare[gap] + 1) * 10} " }
  }

  expect drawn(sounds).count(",") == gaps.size - most_served(spare, gaps)
}
