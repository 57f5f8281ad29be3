import ./grid { Lead }
import ./plan
import ./shorthand

// Makes a mixed sheet from sounds that are written as shorthand.tests says.
fn mixed(sounds: Str, lead: Lead = 0) -> Exposure {
  plan.exposure_for(shorthand.sounds(sounds), shorthand.table(), 1, :mixed, lead)
}

// Returns a letter for each frame, in lower case if it isn't as on twos.
fn drawn(sounds: Str, lead: Lead = 0) -> Text {
  exposure = mixed(sounds, lead)
  letters = List.filled_by(exposure.grid().frames, frame => {
    shape = exposure.mouth_at_frame(frame).shape
    if exposure.singles.has(frame) { shape.lower_ascii() } else { shape }
  })

  letters.join("")
}

test "a closure takes from a neighbor that isn't one, and otherwise from the earlier" {
  expect drawn("m20 p0 a20") == "MMpA"
  expect drawn("a20 p0 m20") == "ApMM"
  expect drawn("m20 p0 f20") == "MpFF"
  expect drawn("m20 a20 p0 o20 m20") == "MMApOOMM"
}

test "a closure can take a frame at either end of the sheet" {
  expect drawn("p0 m20") == "pM"
  expect drawn("m20 p0") == "Mp"
}

test "a sound never gives up its last frame" {
  expect drawn("p0 m20 f0") == "pM"
  expect drawn("m20 p0 a10") == "MpA"
  expect drawn("m10 p0") == "M"
}

test "a later closure sees the frames that earlier ones took" {
  expect drawn("m20 p0 f0 m20") == "MpfM"
  expect drawn("m20 p0 f0 a20") == "MMpA"
}

test "a replaced sound shares its drawing with the closure, in spoken order" {
  expect drawn("a20 p0 o20") == "aPOO"
  expect drawn("p0 a20 o20") == "PaOO"
}

test "a closure that was left out goes before a sound that was replaced" {
  expect drawn("p0 f0 a20 o20") == "PfOO"
  expect mixed("p0 f0 a20 o20").replaced().keys() == [0]
}

test "the closure with more frames gives one to the opening, or else the earlier" {
  expect drawn("m20 a1 f19") == "MaFF"
  expect drawn("m20 a1 f29") == "MMaFF"
  expect drawn("m60 a1 f49") == "MMMMMaFFFFF"
  expect drawn("m20 a1 f9") == "MaF"
}

test "frames that a closure has given up no longer count" {
  expect drawn("p20 a1 m39 a1 f39") == "PPaMMMaFFF"
  expect drawn("m20 a1 f29 p0") == "MaFFP"
}

test "the longest opening is brought back, or the earliest on a tie" {
  expect drawn("m12 a2 e3 o3 f20") == "MeFF"
  expect drawn("m12 .5 a1 e2 f20") == "MeFF"
}

test "other sounds that rounding dropped stay off the sheet" {
  expect drawn("a20 e1 o19") == "AAOO"
  expect drawn("m20 a1 o19") == "MMOO"
  expect drawn("m20 .1 f19") == "MMFF"
}

test "a closure that's over within the lead doesn't come back" {
  expect drawn("p20 a40", lead: 2) == "AAAA.."
  expect mixed("p20 a40", lead: 2).left_out() == [0]
  expect drawn("p21 m39", lead: 2) == "PPMM.."
  expect drawn("p21 m19", lead: 2) == "pM.."
}

test "the closing silence comes back like any other pause" {
  expect drawn("a39 p1", lead: 2) == "AAP."
  expect mixed("a39 p1", lead: 2).replaced().is_empty()
}
