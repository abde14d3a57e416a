// Where a town's places, roads and labels go in its picture.
import vectors { vec2 }
import ./fitting { helvetica_width }
import ./geometry { Arc, Point, Rect, distance_to_line }
import ./names { Names }
import ./place_layout { fit_places, is_under_a_place }
import ./road_layout { bend_roads, lane_offset, lanes_along }
import ./svg { Font }
import ./town { Town }

// Everything lies in a box of `size`. A town with many roads gets a larger one, which is drawn at
// 1 / `zoom` of its size, so that its labels have room. If a label isn't clearly nearest to its own
// road, `anchors` has a point on that road to join it to.
pub data Layout {
  size: Point,
  zoom: F64,
  names: Names,
  places: List<Rect>,
  roads: List<Arc>,
  lanes: List<Arc>,
  labels: List<Rect>,
  anchors: List<Point?>,
}

pub const line_height = 14.0
pub const road_font = Font { size: 12, is_bold: true, anchor: :middle }

// How much nearer a label or an anchor has to be to its own road than to any other.
const clearly_nearer = 8.0

// A label's words don't fill its box, so this much of its area can be covered.
const unseen_overlap = 100.0

// The room for an arrowhead or a no-entry sign, in the middle of a road.
const sign_size = vec2(20.0, 20.0)

// The ground that a road covers: up to `spread` on either side of its outline.
data Course { outline: List<Point>, spread: F64, samples: List<Point>, sign: Rect }

pub fn Layout.of(town: Town, space: Point) -> Layout {
  zoom = max((F64(town.lanes.size) / 10.0).sqrt(), 1.0)
  size = space * zoom
  names = Names.of(town)
  places = fit_places(town, names, size)
  roads = bend_roads(town, places, Rect { center: size * 0.5, size })
  lanes = lanes_along(town, roads)
  var layout = Layout { size, zoom, names, places, roads, lanes, labels: [], anchors: [] }
  courses = List.filled_by(town.roads.size, road => {
    arc = layout.roads[road]
    spread = if town.lanes_of(road).size == 1 { 0.0 } else { lane_offset }
    Course {
      outline: arc.outline(),
      spread,
      samples: arc.samples(24),
      sign: Rect { center: arc.at(0.5), size: sign_size },
    }
  })

  for road, name in names.roads {
    lines = 1 + town.lanes_of(road).size
    label_size = vec2(max(helvetica_width(name, road_font), 126.0), F64(lines) * line_height)
    layout.labels.push(layout.clearest_label(road, label_size, courses))
  }

  layout.anchors = List.filled_by(courses.size, road => layout.anchor(road, courses))
  layout
}

// Finds the spot that hides least, and is clearly nearest to its own road if there's room. It
// prefers the road's middle, and the side that faces away from the center of town.
fn Layout.clearest_label(self, road: Size, size: Point, courses: [Course]) -> Rect {
  arc = @roads[road]
  touching = arc.right().abs().dot(size) * 0.5
  beside = @spots(arc, size, [touching + 18.0, touching + 10.0])
  free = beside.filter(spot => @overlap(spot, courses) < unseen_overlap)
  var choices = free.filter(spot => doubt(spot.center, road, courses) == 0.0)

  // A line to the road is better than a label on it, where the dots would drive over its figures.
  if choices.is_empty() {
    choices = free.filter(spot => road_points_under(spot, courses) == 0)
  }

  if choices.is_empty() {
    choices = @spots(arc, size, [0.0]).filter(spot => {
      @overlap(spot, courses) < unseen_overlap and doubt(spot.center, road, courses) == 0.0
    })
  }

  // In a crowd, it tries to leave its own road in sight, for a line to end on.
  if choices.is_empty() {
    choices = beside.filter(spot => {
      spot.area() - spot.shared_area(@bounds()) < unseen_overlap
        and road_points_under(spot, courses[road..=road]) == 0
    })
  }

  if choices.is_empty() { choices = beside }
  choices.min_by(
    spot => (4.0 * @overlap(spot, courses)).round() + 60.0 * F64(road_points_under(spot, courses))
  ) else panic("there are spots to choose from")
}

// Boxes whose middles are each of these distances from a road.
fn Layout.spots(self, road: Arc, size: Point, reaches: [F64]) -> List<Rect> {
  right = road.right()
  outward = if right.dot(road.at(0.5) - @size * 0.5) > 1.0 { right } else { -right }
  reaches.flat_map(reach => [0.5, 0.42, 0.58, 0.34, 0.66, 0.26, 0.74].flat_map(along => {
    [reach, -reach].map(side => Rect { center: road.at(along) + outward * side, size })
  }))
}

// The area of a label that's outside the picture, or over a place, a sign or another label.
fn Layout.overlap(self, label: Rect, courses: [Course]) -> F64 {
  label.area()
    - label.shared_area(@bounds())
    + @places.sum(place => label.shared_area(place))
    + courses.sum(course => label.shared_area(course.sign))
    + @labels.sum(other => label.shared_area(other))
}

fn road_points_under(label: Rect, courses: [Course]) -> Int {
  courses.sum(course => course.samples.count(point => label.distance_to(point) < 8.0))
}

// How far a point falls short of being clearly nearest to this road, or 0 if it doesn't.
fn doubt(point: Point, road: Size, courses: [Course]) -> F64 {
  needed =
    max(distance_to_line(point, courses[road].outline), courses[road].spread) + clearly_nearer
  var most = 0.0
  for other, course in courses {
    if other != road {
      most = max(most, needed - distance_to_line(point, course.outline) + course.spread)
    }
  }

  most
}

// The nearest point to the label that can be seen, and that can't be taken for another road's.
fn Layout.anchor(self, road: Size, courses: [Course]) -> Point? {
  label = @labels[road]
  if doubt(label.center, road, courses) == 0.0 { return none }
  @roads[road].samples(48).min_by(
    point => (
      is_under_a_place(point, @places),
      doubt(point, road, courses) >= clearly_nearer,
      label.distance_to(point) < 8.0,
      doubt(point, road, courses).ceil(),
      @overlap(Rect { center: point, size: vec2(6.0, 6.0) }, courses) > 0.1,
      (point - label.center).length(),
    )
  ) else panic("a road has points")
}

fn Layout.bounds(self) -> Rect { Rect { center: @size * 0.5, size: @size } }
