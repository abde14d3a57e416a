// Small pieces of SVG, and the picture's colors.
import markup
import ./geometry { Point }

pub const ink = "#1f2937"
pub const faint_ink = "#5b6472"
pub const rule = "#dfe3e8"
pub const warm = "#c2410c"
pub const cool = "#0f766e"

pub type Anchor = start | middle | end

pub data Font { size: Int, color: Str = ink, is_bold: Bool = false, anchor: Anchor = :start }

pub fn text(at: Point, font: Font, words: Str) -> Html {
  weight = if font.is_bold { 700 } else { 400 }
  """
    <text x="{number(at.x)}" y="{number(at.y)}" font-size="{font.size}" font-weight="{weight}" fill="{font.color}" text-anchor="{font.anchor.name}">{words}</text>
    """
}

pub fn rect(corner: Point, size: Point, radius: Int, fill: Str, stroke: Str = "none") -> Html {
  """
    <rect x="{number(corner.x)}" y="{number(corner.y)}" width="{number(size.x)}" height="{number(size.y)}" rx="{radius}" fill="{fill}" stroke="{stroke}"/>
    """
}

pub fn line(points: [Point], color: Str, width: F64, dashes: Str = "none") -> Html {
  """
    <path d="{path_data(points)}" fill="none" stroke="{color}" stroke-width="{number(width)}" stroke-dasharray="{dashes}"/>
    """
}

pub fn placed(at: Point, parts: [Html], scale: F64 = 1.0) -> Html {
  """
    <g transform="translate({number(at.x)} {number(at.y)}) scale({scale.to_fixed(4)})">{parts}</g>
    """
}

pub fn path_data(points: [Point]) -> Text {
  "M" + points.map(point => "{number(point.x)} {number(point.y)}").join("L")
}

// A tenth of a pixel is as fine as anyone can see.
pub fn number(value: F64) -> Text { "{(value * 10.0).round() / 10.0}" }
