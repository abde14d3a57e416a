// Measures the picture's text as a viewer that has Helvetica would set it.
import ./viewer { Element }

// The widths of the characters from the space to the tilde, in thousandths of the font's size.
const regular = [
  278, 278, 355, 556, 556, 889, 667, 191, 333, 333, 389, 584, 278, 333, 278, 278, 556, 556, 556,
  556, 556, 556, 556, 556, 556, 556, 278, 278, 584, 584, 584, 556, 1015, 667, 667, 722, 722, 667,
  611, 778, 722, 278, 500, 667, 556, 833, 722, 778, 667, 778, 722, 667, 611, 722, 667, 944, 667,
  667, 611, 278, 278, 278, 469, 556, 333, 556, 556, 500, 556, 556, 278, 556, 556, 222, 222, 500,
  222, 833, 556, 556, 556, 556, 333, 500, 278, 556, 500, 722, 500, 500, 500, 334, 260, 334, 584,
]

const bold = [
  278, 333, 474, 556, 556, 889, 722, 238, 333, 333, 389, 584, 278, 333, 278, 278, 556, 556, 556,
  556, 556, 556, 556, 556, 556, 556, 333, 333, 584, 584, 584, 611, 975, 722, 722, 722, 722, 667,
  611, 778, 722, 278, 556, 722, 611, 833, 722, 778, 667, 778, 722, 667, 611, 722, 667, 944, 667,
  667, 611, 333, 278, 333, 584, 556, 333, 556, 611, 556, 611, 556, 333, 611, 611, 278, 278, 556,
  278, 889, 611, 611, 611, 611, 389, 556, 333, 611, 556, 778, 556, 556, 500, 389, 280, 389, 584,
]

// The regular and bold widths of the other characters that the tests use.
table beyond_ascii(c: Char) -> (Int, Int) {
  '·'  => (278, 278)
  '→'  => (1000, 1000)
  '←'  => (1000, 1000)
  '↑'  => (500, 500)
  '↓'  => (500, 500)
  '…'  => (1000, 1000)
  'é'  => (556, 556)
  'í'  => (278, 278)
  'Ж'  => (923, 904)
  'Щ'  => (938, 1019)
  'ю'  => (750, 854)
  'д'  => (583, 635)
  '道' => (1000, 1000)
  '😀' => (1250, 1250)
  else => panic("the tests have no width for this character")
}

pub fn unescaped(words: Str) -> Text {
  words
    .replace("&#39;", "'")
    .replace("&quot;", "\"")
    .replace("&lt;", "<")
    .replace("&gt;", ">")
    .replace("&amp;", "&")
}

fn thousandths_of(c: Char, is_bold: Bool) -> Int {
  widths = if c is ' '..='~' { (regular[Int(c) - 32], bold[Int(c) - 32]) } else { beyond_ascii(c) }
  if is_bold { widths.1 } else { widths.0 }
}

// With `narrowest`, every character counts as at least as wide as that one.
pub fn width(text: Element, narrowest: Char? = none) -> F64 {
  is_bold = text.attribute("font-weight") == "700"
  least = if narrowest is some(c) { thousandths_of(c, is_bold) } else { 0 }
  thousandths = unescaped(text.words).char_list().sum(c => max(thousandths_of(c, is_bold), least))
  viewer.number(text.attribute("font-size")) * F64(thousandths) / 1000.0
}

pub fn left(text: Element) -> F64 {
  text.position().x - match text.attribute("text-anchor") {
    "start" => 0.0
    "middle" => width(text) / 2.0
    else => width(text)
  }
}

pub fn right(text: Element) -> F64 { left(text) + width(text) }
