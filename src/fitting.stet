// Measures the picture's words, and fits them into the room that they have. SVG does neither.
//
// There are four measures. They give different answers, so one can't stand in for another.
// - `helvetica_width` is the usual one, and the nearest to what a viewer shows.
// - `generous_width` allows for a wider font. It's for sentences, which lose nothing if they wrap
//   early.
// - Columns, as a terminal counts them, limit a name's length whatever its font.
// - `place_box_width` is for the box around a place's name.
import unicode
import unicode/wrapping
import ./helvetica
import ./svg { Font }

// No place or road has a longer name in a panel.
pub const most_name_columns = 20

pub fn helvetica_width(words: Str, font: Font) -> F64 {
  F64(font.size) * helvetica.ems(words, font.is_bold)
}

fn generous_width(words: Str, font: Font) -> F64 {
  F64(font.size) * words.char_list().sum(c => generous_ems(c))
}

// A character's width as a share of the font's size, in whatever font the viewer picks.
fn generous_ems(c: Char) -> F64 {
  match c {
    'm' | 'w' => 1.0
    'a'..='z' | '0'..='9' | ' ' => 0.64
    '!'..='~' => 1.05
    else => if unicode.char_width(c) == 0 { 0.0 } else { 1.35 }
  }
}

// The box goes by the name's columns, and grows if its letters are wide ones.
pub fn place_box_width(name: Str, font: Font) -> F64 {
  max(7.2 * F64(unicode.display_width(name)) + 20.0, helvetica_width(name, font) + 12.0)
}

// Splits a sentence into lines at its spaces. A word that's wider than a line is split too.
pub fn wrap_sentence(sentence: Str, font: Font, room: F64) -> List<Text> {
  var lines = List<Text>()
  for row in wrapping.at_spaces(sentence, room, word => generous_width(word, font)) {
    var line = ""
    for letter in unicode.graphemes(row) {
      if generous_width(line + letter, font) > room { lines.push(replace(edit line, "")) }
      line.add(letter)
    }

    lines.push(line)
  }

  lines
}

// Joins phrases into lines, and never splits one.
pub fn join_into_lines(phrases: [Text], font: Font, room: F64) -> List<Text> {
  var lines: List<Text> = [phrases[0]]
  for phrase in phrases[1..] {
    longer = "{lines[lines.size - 1]} {phrase}"
    if helvetica_width(longer, font) <= room {
      lines[lines.size - 1] = longer
    } else {
      lines.push(phrase)
    }
  }

  lines
}

// Words that are too wide, such as a title, lose their end.
pub fn cut_end(words: Str, font: Font, room: F64) -> Text {
  if helvetica_width(words, font) <= room { return words }
  var kept = "", room_left = room - helvetica_width("…", font)
  for letter in unicode.graphemes(words) {
    room_left -= helvetica_width(letter, font)
    if room_left < 0.0 { break }
    kept.add(letter)
  }

  "{kept.trim_end()}…"
}

// A name that's too wide loses its middle, since its end often tells it from its neighbors.
pub fn cut_middle(name: Str, font: Font, room: F64) -> Text {
  var columns = most_name_columns
  while columns > 1 and helvetica_width(cut_middle_to_columns(name, columns), font) > room {
    columns -= 1
  }

  cut_middle_to_columns(name, columns)
}

pub fn cut_middle_to_columns(name: Str, columns: Int) -> Text {
  if unicode.display_width(name) <= columns { return name }
  end_columns = columns * 2 / 5
  unicode.truncate(name, columns - end_columns, "…") + unicode.truncate_start(name, end_columns, "")
}
