// Where each place's box goes on the map.
import vectors { vec2 }
import ./fitting { place_box_width }
import ./geometry { Point, Rect }
import ./names { Names }
import ./svg { Font }
import ./town { Town }

pub const place_font = Font { size: 13, is_bold: true, anchor: :middle }

const margin = vec2(52.0, 36.0)
const box_height = 26.0

// Scales the teacher's positions to fill a map of this size, keeping their proportions.
pub fn fit_places(town: Town, names: Names, size: Point) -> List<Rect> {
  spots = town.places.map(place => vec2(place.x, -place.y))
  sizes = names.places.map(name => vec2(place_box_width(name, place_font), box_height))
  var low = spots[0], high = spots[0], border = margin
  for index, spot in spots {
    low = low.min(spot)
    high = high.max(spot)
    border = border.max(sizes[index] * 0.5 + vec2(8.0, 8.0))
  }

  // No two places share a spot, so at most one of these ratios is infinite.
  ratios = (size - border * 2.0).over(high - low)
  scale = min(ratios.x, ratios.y)
  List.filled_by(spots.size, index => {
    Rect { center: size * 0.5 + (spots[index] - low.mix(high, 0.5)) * scale, size: sizes[index] }
  })
}

// The places are drawn last, so they hide what's under their boxes or at their edges.
pub fn is_under_a_place(point: Point, places: [Rect]) -> Bool {
  places.any(place => place.distance_to(point) < 4.0)
}
