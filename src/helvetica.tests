import ./ruler
import ./viewer

test "Helvetica's widths are the ruler's, and a guessed width is never less" {
  (weight, is_bold) = each((400, false), (700, true))
  ascii = List.filled_by(95, at => Char(u8(32 + at)))
  for c in ascii + "·→←↑↓…éíЖЩюд道😀".char_list() {
    text = viewer.Element {
      tag: "text",
      attributes: " font-size=\"1\" font-weight=\"{weight}\"",
      words: "{c}",
    }

    expect ems("{c}", is_bold) >= ruler.width(text)
    if ascii.has(c) { expect ems("{c}", is_bold) == ruler.width(text) }
  }
}

test "characters that make up one letter or emoji don't add up without end" {
  expect ems("e{"\u{301}".repeat(500)}", false) <= 1.35
  expect ems("👨\u{200d}👩\u{200d}👧\u{200d}👦", false) <= 2.7
}
