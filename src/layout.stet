// Where a town's places, roads and labels go in its picture.
import vectors { vec2 }
import ./fitting { helvetica_width, place_box_width }
import ./geometry { Arc, Point, Rect, distance_to_line }
import ./names { Names }
import ./svg { Font }
import ./town { Town }

// Everything lies in a box of `size`. A town with many roads gets a larger one, which is drawn at
// 1 / `zoom` of its size, so that its labels have room. If a label isn't clearly nearest to its own
// road, `anchors` has a point on that road to join it to.
pub data Layout {
  size: Point,
  zoom: F64,
  names: Names,
  places: List<Rect>,
  roads: List<Arc>,
  lanes: List<Arc>,
  labels: List<Rect>,
  anchors: List<Point?>,
}

pub const line_height = 14.0
pub const place_font = Font { size: 13, is_bold: true, anchor: :middle }
pub const road_font = Font { size: 12, is_bold: true, anchor: :middle }

const margin = vec2(52.0, 36.0)
const clearance = 26.0
const lane_offset = 6.0
const touching_lanes = 2.0 * lane_offset

// How much nearer a label or an anchor has to be to its own road than to any other.
const clearly_nearer = 8.0

// A label's words don't fill its box, so this much of its area can be covered.
const unseen_overlap = 100.0

// The room for an arrowhead or a no-entry sign, in the middle of a road.
const sign_size = vec2(20.0, 20.0)

// The ground that a road covers: up to `spread` on either side of its outline.
data Course { outline: List<Point>, spread: F64, samples: List<Point>, sign: Rect }

pub fn Layout.of(town: Town, space: Point) -> Layout {
  zoom = max((F64(town.lanes.size) / 10.0).sqrt(), 1.0)
  size = space * zoom
  names = Names.of(town)
  var layout = Layout {
    size,
    zoom,
    names,
    places: fit_places(town, names, size),
    roads: [],
    lanes: [],
    labels: [],
    anchors: [],
  }

  for road in 0..town.roads.size {
    lanes = town.lanes_of(road)
    ends = town.lanes[lanes[0]]
    arc = layout.clearest_arc(ends.from, ends.to)
    layout.roads.push(arc)
    if lanes.size == 1 {
      layout.lanes.push(arc)
    } else {
      layout.lanes.extend([
        arc.shifted_right(lane_offset),
        arc.reversed().shifted_right(lane_offset),
      ])
    }
  }

  courses = List.filled_by(town.roads.size, road => {
    arc = layout.roads[road]
    spread = if town.lanes_of(road).size == 1 { 0.0 } else { lane_offset }
    Course {
      outline: arc.outline(),
      spread,
      samples: arc.samples(24),
      sign: Rect { center: arc.at(0.5), size: sign_size },
    }
  })

  for road, name in names.roads {
    lines = 1 + town.lanes_of(road).size
    label_size = vec2(max(helvetica_width(name, road_font), 126.0), F64(lines) * line_height)
    layout.labels.push(layout.clearest_label(road, label_size, courses))
  }

  layout.anchors = List.filled_by(courses.size, road => layout.anchor(road, courses))
  layout
}

// Scales the teacher's positions to fill the box, keeping their proportions.
fn fit_places(town: Town, names: Names, size: Point) -> List<Rect> {
  spots = town.places.map(place => vec2(place.x, -place.y))
  sizes = names.places.map(name => vec2(place_box_width(name, place_font), 26.0))
  var low = spots[0], high = spots[0], border = margin
  for index, spot in spots {
    low = low.min(spot)
    high = high.max(spot)
    border = border.max(sizes[index] * 0.5 + vec2(8.0, 8.0))
  }

  // No two places share a spot, so at most one of these ratios is infinite.
  ratios = (size - border * 2.0).over(high - low)
  scale = min(ratios.x, ratios.y)
  List.filled_by(spots.size, index => {
    Rect { center: size * 0.5 + (spots[index] - low.mix(high, 0.5)) * scale, size: sizes[index] }
  })
}

// Bends a road as little as will keep it off other places, and off roads with the same ends.
fn Layout.clearest_arc(self, from: Size, to: Size) -> Arc {
  straight = Arc { from: @places[from].center, to: @places[to].center }
  if @crowding(straight) == 0.0 and not @merges(straight) { return straight }
  usual = [0.0, -1.0, 1.0, -2.0, 2.0, -3.0, 3.0, -0.5, 0.5, -1.5, 1.5, -2.5, 2.5]
  best = @least_crowded(usual.map(steps => Arc { ..straight, bend: steps * 56.0 }))
    else panic("there are arcs to choose from")

  // No label could be traced to a road that lies on another, so it tries more bends.
  if not @merges(best) { return best }
  finer = List.filled_by(25, step => Arc { ..straight, bend: F64(step - 12) * 14.0 })
  @least_crowded(finer.filter(arc => not @merges(arc))) else best
}

fn Layout.least_crowded(self, arcs: [Arc]) -> Arc? {
  arcs.min_by(arc => 10.0 * @crowding(arc) + @brushing(arc) + arc.bend.abs() / 4.0)
}

// Whether adding this arc would leave it, or a road so far, with no stretch of its own.
fn Layout.merges(self, arc: Arc) -> Bool {
  if @is_covered(arc, @roads) { return true }
  for road, other in @roads {
    if not are_close(arc, other) { continue }
    rest = @roads[..road] + @roads[road + 1..]
    if @is_covered(other, rest + [arc]) and not @is_covered(other, rest) { return true }
  }

  false
}

// Whether all that can be seen of a road is on these others, or between their lanes.
fn Layout.is_covered(self, arc: Arc, others: [Arc]) -> Bool {
  outlines = others.filter(other => are_close(arc, other)).map(other => other.outline())
  points = arc.samples(24)
  points.all(point => {
    outlines.any(outline => distance_to_line(point, outline) <= touching_lanes)
      or @is_at_place(point)
  }) and not points.all(point => @is_at_place(point))
}

// A quick test, which rules out most pairs of roads in a large town.
fn are_close(arc: Arc, other: Arc) -> Bool {
  (arc.at(0.5) - other.at(0.5)).length() <= arc.radius() + other.radius() + touching_lanes
}

fn Layout.is_at_place(self, point: Point) -> Bool {
  @places.any(place => place.distance_to(point) < 4.0)
}

fn Layout.crowding(self, arc: Arc) -> F64 {
  points = arc.samples(24)
  var crowding = points.sum(point => @bounds().distance_to(point))
  for place in @places {
    if place.center == arc.from or place.center == arc.to { continue }
    crowding += points.sum(point => max(clearance - place.distance_to(point), 0.0))
  }

  for other in @roads {
    if (other.from == arc.from and other.to == arc.to)
        or (other.from == arc.to and other.to == arc.from) {
      crowding += 10.0 * max(clearance - (other.at(0.5) - arc.at(0.5)).length(), 0.0)
    }
  }

  crowding
}

// How closely an arc's middle part runs by the roads so far. Roads may cross, but a bend shouldn't
// add a crossing if the other side is free.
fn Layout.brushing(self, arc: Arc) -> F64 {
  others = @roads.flat_map(other => other.samples(24))
  arc.samples(24)[5..20].sum(point => {
    others.sum(other => max(clearance - (other - point).length(), 0.0))
  })
}

// Finds the spot that hides least, and is clearly nearest to its own road if there's room. It
// prefers the road's middle, and the side that faces away from the center of town.
fn Layout.clearest_label(self, road: Size, size: Point, courses: [Course]) -> Rect {
  arc = @roads[road]
  touching = arc.right().abs().dot(size) * 0.5
  beside = @spots(arc, size, [touching + 18.0, touching + 10.0])
  free = beside.filter(spot => @overlap(spot, courses) < unseen_overlap)
  var choices = free.filter(spot => doubt(spot.center, road, courses) == 0.0)

  // A line to the road is better than a label on it, where the dots would drive over its figures.
  if choices.is_empty() {
    choices = free.filter(spot => road_points_under(spot, courses) == 0)
  }

  if choices.is_empty() {
    choices = @spots(arc, size, [0.0]).filter(spot => {
      @overlap(spot, courses) < unseen_overlap and doubt(spot.center, road, courses) == 0.0
    })
  }

  // In a crowd, it tries to leave its own road in sight, for a line to end on.
  if choices.is_empty() {
    choices = beside.filter(spot => {
      spot.area() - spot.shared_area(@bounds()) < unseen_overlap
        and road_points_under(spot, courses[road..=road]) == 0
    })
  }

  if choices.is_empty() { choices = beside }
  choices.min_by(
    spot => (4.0 * @overlap(spot, courses)).round() + 60.0 * F64(road_points_under(spot, courses))
  ) else panic("there are spots to choose from")
}

// Boxes whose middles are each of these distances from a road.
fn Layout.spots(self, road: Arc, size: Point, reaches: [F64]) -> List<Rect> {
  right = road.right()
  outward = if right.dot(road.at(0.5) - @size * 0.5) > 1.0 { right } else { -right }
  reaches.flat_map(reach => [0.5, 0.42, 0.58, 0.34, 0.66, 0.26, 0.74].flat_map(along => {
    [reach, -reach].map(side => Rect { center: road.at(along) + outward * side, size })
  }))
}

// The area of a label that's outside the picture, or over a place, a sign or another label.
fn Layout.overlap(self, label: Rect, courses: [Course]) -> F64 {
  label.area()
    - label.shared_area(@bounds())
    + @places.sum(place => label.shared_area(place))
    + courses.sum(course => label.shared_area(course.sign))
    + @labels.sum(other => label.shared_area(other))
}

fn road_points_under(label: Rect, courses: [Course]) -> Int {
  courses.sum(course => course.samples.count(point => label.distance_to(point) < 8.0))
}

// How far a point falls short of being clearly nearest to this road, or 0 if it doesn't.
fn doubt(point: Point, road: Size, courses: [Course]) -> F64 {
  needed =
    max(distance_to_line(point, courses[road].outline), courses[road].spread) + clearly_nearer
  var most = 0.0
  for other, course in courses {
    if other != road {
      most = max(most, needed - distance_to_line(point, course.outline) + course.spread)
    }
  }

  most
}

// The nearest point to the label that can be seen, and that can't be taken for another road's.
fn Layout.anchor(self, road: Size, courses: [Course]) -> Point? {
  label = @labels[road]
  if doubt(label.center, road, courses) == 0.0 { return none }
  @roads[road].samples(48).min_by(
    point => (
      @is_at_place(point),
      doubt(point, road, courses) >= clearly_nearer,
      label.distance_to(point) < 8.0,
      doubt(point, road, courses).ceil(),
      @overlap(Rect { center: point, size: vec2(6.0, 6.0) }, courses) > 0.1,
      (point - label.center).length(),
    )
  ) else panic("a road has points")
}

fn Layout.bounds(self) -> Rect { Rect { center: @size * 0.5, size: @size } }
