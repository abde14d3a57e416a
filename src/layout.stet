// Where a town's places, roads and labels go in its picture.
import unicode
import vectors { vec2 }
import ./geometry { Arc, Point, Rect }
import ./names { Names }
import ./svg { Font }
import ./town { Town }

// Everything lies in a box of `size`. A town with many roads gets a larger one, which is drawn at
// 1 / `zoom` of its size, so that its labels have room.
pub data Layout {
  size: Point,
  zoom: F64,
  names: Names,
  places: List<Rect>,
  roads: List<Arc>,
  lanes: List<Arc>,
  labels: List<Rect>,
}

pub const line_height = 14.0
pub const place_font = Font { size: 13, is_bold: true, anchor: :middle }
pub const road_font = Font { size: 12, is_bold: true, anchor: :middle }

const margin = vec2(52.0, 36.0)
const clearance = 26.0
const lane_offset = 6.0

pub fn Layout.of(town: Town, space: Point) -> Layout {
  zoom = max((F64(town.lanes.size) / 10.0).sqrt(), 1.0)
  size = space * zoom
  names = Names.of(town)
  var layout = Layout {
    size,
    zoom,
    names,
    places: fit_places(town, names, size),
    roads: [],
    lanes: [],
    labels: [],
  }

  for road in 0..town.roads.size {
    lanes = town.lanes_of(road)
    ends = town.lanes[lanes[0]]
    arc = layout.clearest_arc(ends.from, ends.to)
    layout.roads.push(arc)
    if lanes.size == 1 {
      layout.lanes.push(arc)
    } else {
      layout.lanes.extend([
        arc.shifted_right(lane_offset),
        arc.reversed().shifted_right(lane_offset),
      ])
    }
  }

  road_points = layout.roads.flat_map(arc => arc.samples(24))
  for index, name in names.roads {
    lines = 1 + town.lanes_of(index).size
    label_size = vec2(max(road_font.width(name), 126.0), F64(lines) * line_height)
    layout.labels.push(layout.clearest_label(layout.roads[index], label_size, road_points))
  }

  layout
}

// A place's box goes by its number of letters, and grows if they're wide ones.
fn box_width(name: Str) -> F64 {
  max(7.2 * F64(unicode.display_width(name)) + 20.0, place_font.width(name) + 12.0)
}

// Scales the teacher's positions to fill the box, keeping their proportions.
fn fit_places(town: Town, names: Names, size: Point) -> List<Rect> {
  spots = town.places.map(place => vec2(place.x, -place.y))
  sizes = names.places.map(name => vec2(box_width(name), 26.0))
  var low = spots[0], high = spots[0], border = margin
  for index, spot in spots {
    low = low.min(spot)
    high = high.max(spot)
    border = border.max(sizes[index] * 0.5 + vec2(8.0, 8.0))
  }

  // No two places share a spot, so at most one of these ratios is infinite.
  ratios = (size - border * 2.0).over(high - low)
  scale = min(ratios.x, ratios.y)
  List.filled_by(spots.size, index => {
    Rect { center: size * 0.5 + (spots[index] - low.mix(high, 0.5)) * scale, size: sizes[index] }
  })
}

// Bends a road as little as will keep it off other places, and off roads with the same ends.
fn Layout.clearest_arc(self, from: Size, to: Size) -> Arc {
  straight = Arc { from: @places[from].center, to: @places[to].center }
  if @crowding(straight) == 0.0 { return straight }
  arcs = [0.0, -1.0, 1.0, -2.0, 2.0, -3.0, 3.0, -0.5, 0.5, -1.5, 1.5, -2.5, 2.5].map(steps => Arc {
    ..straight,
    bend: steps * 56.0,
  })

  arcs.min_by(arc => 10.0 * @crowding(arc) + @brushing(arc) + arc.bend.abs() / 4.0)
    else panic("there are arcs to choose from")
}

fn Layout.crowding(self, arc: Arc) -> F64 {
  points = arc.samples(24)
  var crowding = points.sum(point => @bounds().distance_to(point))
  for place in @places {
    if place.center == arc.from or place.center == arc.to { continue }
    crowding += points.sum(point => max(clearance - place.distance_to(point), 0.0))
  }

  for other in @roads {
    if (other.from == arc.from and other.to == arc.to)
        or (other.from == arc.to and other.to == arc.from) {
      crowding += 10.0 * max(clearance - (other.at(0.5) - arc.at(0.5)).length(), 0.0)
    }
  }

  crowding
}

// How closely an arc's middle part runs by the roads so far. Roads may cross, but a bend shouldn't
// add a crossing if the other side is free.
fn Layout.brushing(self, arc: Arc) -> F64 {
  others = @roads.flat_map(other => other.samples(24))
  arc.samples(24)[5..20].sum(point => {
    others.sum(other => max(clearance - (other - point).length(), 0.0))
  })
}

// Finds the spot beside a road that hides least. It prefers the road's middle, and the side that
// faces away from the center of town.
fn Layout.clearest_label(self, road: Arc, size: Point, road_points: [Point]) -> Rect {
  right = road.right()
  reach = right.abs().dot(size) * 0.5 + 18.0
  outward = if right.dot(road.at(0.5) - @size * 0.5) > 1.0 { reach } else { -reach }
  spots = [0.5, 0.42, 0.58, 0.34, 0.66, 0.26, 0.74].flat_map(along => {
    [outward, -outward].map(side => Rect { center: road.at(along) + right * side, size })
  })

  spots.min_by(spot => @hidden_by(spot, road_points).round())
    else panic("there are spots to choose from")
}

fn Layout.hidden_by(self, label: Rect, road_points: [Point]) -> F64 {
  outside = label.area() - label.shared_area(@bounds())
  covered =
    @places.sum(place => label.shared_area(place)) + @labels.sum(other => label.shared_area(other))
  4.0 * (outside + covered) + 60.0 * F64(road_points.count(point => label.distance_to(point) < 8.0))
}

fn Layout.bounds(self) -> Rect { Rect { center: @size * 0.5, size: @size } }
