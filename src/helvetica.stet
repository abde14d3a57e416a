// How wide words are in Helvetica, which the picture asks for. Arial has the same widths.
import unicode

// An emoji's width, in thousandths of the font's size.
const widest = 1350

// The width as a share of the font's size.
pub fn ems(words: Str, is_bold: Bool) -> F64 {
  var thousandths = 0
  for letter in unicode.graphemes(words) {
    parts = unicode.nfd(letter).char_list().sum(c => {
      (regular, bold) = widths(c) else (guess(c), guess(c))
      if is_bold { bold } else { regular }
    })

    // Any number of characters can make up one letter or emoji.
    thousandths += min(parts, widest * unicode.display_width(letter))
  }

  F64(thousandths) / 1000.0
}

// A character's regular and bold widths, in thousandths of the font's size.
fn widths(c: Char) -> (Int, Int)? {
  match c {
    '\'' => (191, 238)
    'i' | 'j' | 'l' | '‘' | '’' => (222, 278)
    '|' => (260, 280)
    ' ' | ',' | '.' | '/' | 'I' | '\\' | '·' => (278, 278)
    '!' | ':' | ';' | '[' | ']' | 'f' | 't' => (278, 333)
    '(' | ')' | '-' | '`' => (333, 333)
    'r' => (333, 389)
    '“' | '”' => (333, 500)
    '{' | '}' => (334, 389)
    '"' => (355, 474)
    '*' => (389, 389)
    '^' => (469, 584)
    'z' | '↑' | '↓' => (500, 500)
    'J' | 'c' | 'k' | 's' | 'v' | 'x' | 'y' => (500, 556)
    '0'..='9' | '#' | '$' | '_' | 'a' | 'e' | '–' => (556, 556)
    '?' | 'L' | 'b' | 'd' | 'g' | 'h' | 'n' | 'o' | 'p' | 'q' | 'u' => (556, 611)
    '+' | '<' | '=' | '>' | '~' => (584, 584)
    'F' | 'T' | 'Z' => (611, 611)
    'E' | 'P' | 'S' | 'V' | 'X' | 'Y' => (667, 667)
    '&' | 'A' | 'B' | 'K' => (667, 722)
    'C' | 'D' | 'H' | 'N' | 'R' | 'U' => (722, 722)
    'w' => (722, 778)
    'G' | 'O' | 'Q' => (778, 778)
    'M' => (833, 833)
    'm' => (833, 889)
    '%' => (889, 889)
    'W' => (944, 944)
    '—' | '…' | '→' | '←' => (1000, 1000)
    '@' => (1015, 975)
    else => none
  }
}

// The viewer may take any other character from another font, so these are generous.
fn guess(c: Char) -> Int {
  match c {
    // An accent can widen its letter, most of all in ť and ư.
    '\u{30c}' | '\u{31b}' => 150
    '\u{300}'..='\u{36f}' => 60
    _ if unicode.char_width(c) == 0 => 0
    _ if not unicode.is_letter(c) => widest
    _ if "æœπφψωжмфшщъыюљњÆŒЖФШЩЪЫЮЉЊЂЋ".chars.has(c) => 1100
    else => match unicode.script(c) {
      :latin | :greek | :cyrillic => if unicode.is_upper(c) { 850 } else { 700 }
      :hebrew | :arabic => 750
      else => 1000
    }
  }
}
