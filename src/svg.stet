// Small pieces of SVG, and the picture's colors.
import markup
import unicode
import unicode/wrapping
import ./geometry { Point }
import ./helvetica

pub const ink = "#1f2937"
pub const faint_ink = "#5b6472"
pub const rule = "#dfe3e8"
pub const warm = "#c2410c"
pub const cool = "#0f766e"

pub type Anchor = start | middle | end

pub data Font { size: Int, color: Str = ink, is_bold: Bool = false, anchor: Anchor = :start }

pub fn text(at: Point, font: Font, words: Str) -> Html {
  weight = if font.is_bold { 700 } else { 400 }
  """
    <text x="{number(at.x)}" y="{number(at.y)}" font-size="{font.size}" font-weight="{weight}" fill="{font.color}" text-anchor="{font.anchor.name}">{words}</text>
    """
}

// SVG doesn't wrap text, so this splits it into lines. A word that's wider than a line is split
// too.
pub fn wrapped(words: Str, font: Font, width: F64) -> List<Text> {
  var lines = List<Text>()
  for row in wrapping.at_spaces(words, width, word => font.most_width(word)) {
    var line = ""
    for letter in unicode.graphemes(row) {
      if font.most_width(line + letter) > width { lines.push(replace(edit line, "")) }
      line.add(letter)
    }

    lines.push(line)
  }

  lines
}

// Words that are too wide lose their end.
pub fn shortened(words: Str, font: Font, width: F64) -> Text {
  if font.width(words) <= width { return words }
  var kept = "", room = width - font.width("…")
  for letter in unicode.graphemes(words) {
    room -= font.width(letter)
    if room < 0.0 { break }
    kept.add(letter)
  }

  "{kept.trim_end()}…"
}

pub fn Font.width(self, words: Str) -> F64 { F64(@size) * helvetica.ems(words, @is_bold) }

// Wrapping a sentence early loses nothing, so it allows for a wider font than Helvetica.
fn Font.most_width(self, words: Str) -> F64 { F64(@size) * words.char_list().sum(c => ems(c)) }

// A character's width as a share of the font's size. The viewer picks the font, so these are
// generous.
fn ems(c: Char) -> F64 {
  match c {
    'm' | 'w' => 1.0
    'a'..='z' | '0'..='9' | ' ' => 0.64
    '!'..='~' => 1.05
    else => if unicode.char_width(c) == 0 { 0.0 } else { 1.35 }
  }
}

pub fn rect(corner: Point, size: Point, radius: Int, fill: Str, stroke: Str = "none") -> Html {
  """
    <rect x="{number(corner.x)}" y="{number(corner.y)}" width="{number(size.x)}" height="{number(size.y)}" rx="{radius}" fill="{fill}" stroke="{stroke}"/>
    """
}

pub fn line(points: [Point], color: Str, width: F64, dashes: Str = "none") -> Html {
  """
    <path d="{path_data(points)}" fill="none" stroke="{color}" stroke-width="{number(width)}" stroke-dasharray="{dashes}"/>
    """
}

pub fn placed(at: Point, parts: [Html], scale: F64 = 1.0) -> Html {
  """
    <g transform="translate({number(at.x)} {number(at.y)}) scale({scale.to_fixed(4)})">{parts}</g>
    """
}

pub fn path_data(points: [Point]) -> Text {
  "M" + points.map(point => "{number(point.x)} {number(point.y)}").join("L")
}

// A tenth of a pixel is as fine as anyone can see.
pub fn number(value: F64) -> Text { "{(value * 10.0).round() / 10.0}" }
