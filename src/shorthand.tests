// A short way to write a dialogue for a sheet at 1 fps. Each word is a sound's letter and its
// length in tenths of a frame, so "a20 m1" is two frames of a vowel and then a brief closure.
import ./dialogue { Sound }
import ./shapes { Table }

// The sounds a, e and o are open, f, m and p are closed, and a dot is silence. Each has a shape of
// its own, which is its letter in upper case.
pub fn table() -> Table {
  shapes.parse(". (rest): .\nF (closed): f\nM (closed): m\nP (closed): p\nA: a\nE: e\nO: o")
}

pub fn sounds(written: Str) -> List<Sound> {
  var text = "", tenths = 0
  for word in written.words() {
    start = tenths
    tenths += word[1..].to_int() else panic("a length follows the letter")
    text += "{start}e-1 {tenths}e-1 {word[..1]}\n"
  }

  dialogue.parse(text)
}
