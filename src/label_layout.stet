// Where each road's label goes on the map. The labels take turns, and each keeps clear of those
// before it. One that isn't clearly nearest to its own road gets a leader, a thin line to the road.
import vectors { vec2 }
import ./fitting { helvetica_width }
import ./geometry { Arc, Point, Rect, distance_to_line }
import ./names { Names }
import ./place_layout { is_under_a_place }
import ./road_layout { lane_offset }
import ./svg { Font }
import ./town { Town }

// `leader_end` is the point on the road that the label's leader goes to, if it needs one.
pub data Label { box: Rect, leader_end: Point? }

pub const line_height = 14.0
pub const road_font = Font { size: 12, is_bold: true, anchor: :middle }

// The room for the figures under a road's name.
const figures_width = 126.0

// The room for an arrowhead or a no-entry sign, in the middle of a road.
const sign_size = vec2(20.0, 20.0)

// How much nearer a label or a leader's end has to be to its own road than to any other.
const clearly_nearer = 8.0

// A label hides the points of a road that are this near to its box.
const hiding_distance = 8.0

// A label's words don't fill its box, so this much of its area can be covered.
const unseen_overlap = 100.0

// What counts against a spot: each square pixel of overlap, and each point of a road that it hides.
const overlap_weight = 4.0
const hidden_point_weight = 60.0

// The ground that a road covers: up to `spread` on either side of its outline.
data Course { arc: Arc, outline: List<Point>, spread: F64, samples: List<Point>, sign: Rect }

// All that's on the map, with the labels so far.
data Sheet { bounds: Rect, places: [Rect], courses: List<Course>, labels: List<Rect> }

// A box that a label could take, and its `Sheet.overlap`.
data Spot { box: Rect, overlap: F64 }

// The kinds of spot, from best to worst. A label takes the first kind that there's room for.
type Placement =
  | beside              // It's clear, and clearly nearest to its own road.
  | beside_with_leader  // It's clear, and hides no road.
  | on_its_road         // This is worse than a leader, since the dots drive over its figures.
  | in_a_crowd          // It's on the map, and leaves its own road in sight for a leader to end on.
  | wherever_it_hides_least

pub fn place_labels(
  town: Town,
  names: Names,
  places: [Rect],
  roads: [Arc],
  bounds: Rect,
) -> List<Label> {
  courses = List.filled_by(roads.size, road => Course.of(roads[road], town.lanes_of(road).size))
  var sheet = Sheet { bounds, places, courses, labels: [] }
  for road, name in names.roads {
    lines = 1 + town.lanes_of(road).size
    size = vec2(max(helvetica_width(name, road_font), figures_width), F64(lines) * line_height)
    sheet.labels.push(sheet.best_box(road, size))
  }

  // A leader's end keeps clear of every label, so the leaders come last.
  List.filled_by(roads.size, road => Label {
    box: sheet.labels[road],
    leader_end: sheet.leader_end(road),
  })
}

fn Course.of(arc: Arc, lanes: Size) -> Course {
  Course {
    arc,
    outline: arc.outline(),
    spread: if lanes == 1 { 0.0 } else { lane_offset },
    samples: arc.samples(24),
    sign: Rect { center: arc.at(0.5), size: sign_size },
  }
}

fn Course.points_under(self, box: Rect) -> Int {
  @samples.count(point => box.distance_to(point) < hiding_distance)
}

fn Sheet.best_box(self, road: Size, size: Point) -> Rect {
  arc = @courses[road].arc

  // A box whose middle is this far from the road just touches it.
  touching = arc.right().abs().dot(size) * 0.5
  beside = @spots(arc, size, [touching + 18.0, touching + 10.0])
  for placement in Placement.all {
    best = if placement == :on_its_road {
      @best_spot(@spots(arc, size, [0.0]), placement, road)
    } else {
      @best_spot(beside, placement, road)
    }

    if best is some(spot) { return spot.box }
  }

  panic("the last placement allows every spot")
}

fn Sheet.best_spot(self, spots: [Spot], placement: Placement, road: Size) -> Spot? {
  spots.filter(spot => @allows(placement, spot, road)).min_by(spot => @cost(spot))
}

// The spots whose middles are each of these distances from a road. The first wins a tie, so they
// begin at the road's middle, on the side that faces away from the center of town.
fn Sheet.spots(self, road: Arc, size: Point, distances: [F64]) -> List<Spot> {
  right = road.right()
  outward = if right.dot(road.at(0.5) - @bounds.center) > 1.0 { right } else { -right }
  distances.flat_map(distance => [0.5, 0.42, 0.58, 0.34, 0.66, 0.26, 0.74].flat_map(along => {
    [distance, -distance].map(side => {
      box = Rect { center: road.at(along) + outward * side, size }
      Spot { box, overlap: @overlap(box) }
    })
  }))
}

fn Sheet.allows(self, placement: Placement, spot: Spot, road: Size) -> Bool {
  is_clear = spot.overlap < unseen_overlap
  match placement {
    :beside | :on_its_road => is_clear and @doubt(spot.box.center, road) == 0.0
    :beside_with_leader => is_clear and @road_points_under(spot.box) == 0
    :in_a_crowd =>
      @area_off_map(spot.box) < unseen_overlap and @courses[road].points_under(spot.box) == 0
    :wherever_it_hides_least => true
  }
}

// The overlap is rounded, so that a sliver of it doesn't break a tie.
fn Sheet.cost(self, spot: Spot) -> F64 {
  (overlap_weight * spot.overlap).round() + hidden_point_weight * F64(@road_points_under(spot.box))
}

// The area of a box that's off the map, or over a place, a sign or a label.
fn Sheet.overlap(self, box: Rect) -> F64 {
  @area_off_map(box)
    + @places.sum(place => box.shared_area(place))
    + @courses.sum(course => box.shared_area(course.sign))
    + @labels.sum(label => box.shared_area(label))
}

fn Sheet.area_off_map(self, box: Rect) -> F64 { box.area() - box.shared_area(@bounds) }

fn Sheet.road_points_under(self, box: Rect) -> Int {
  @courses.sum(course => course.points_under(box))
}

// How far a point falls short of being clearly nearest to this road, or 0 if it doesn't.
fn Sheet.doubt(self, point: Point, road: Size) -> F64 {
  own = @courses[road]
  needed = max(distance_to_line(point, own.outline), own.spread) + clearly_nearer
  var most = 0.0
  for other, course in @courses {
    if other != road {
      most = max(most, needed - distance_to_line(point, course.outline) + course.spread)
    }
  }

  most
}

// The point of its road that a label's leader goes to, or none if the label needs no leader.
fn Sheet.leader_end(self, road: Size) -> Point? {
  label = @labels[road]
  if @doubt(label.center, road) == 0.0 { return none }
  @courses[road].arc.samples(48).min_by(point => {
    doubt = @doubt(point, road)

    // These three would leave the label with no road. An end that can't be seen says nothing, and
    // one that's as near to another road could be that road's. One at the label's own edge is at
    // least on the right road, but its leader is too short to see.
    is_hidden = is_under_a_place(point, @places)
    is_on_another_road = doubt >= clearly_nearer
    is_at_label = label.distance_to(point) < hiding_distance

    // The rest only make a leader easier to follow. It matters most that its end is well away from
    // other roads, in whole pixels so that near ties go on. Then its dot should be clear of signs
    // and labels, and then the shortest leader wins.
    nearness_to_others = doubt.ceil()
    is_cluttered = @overlap(Rect { center: point, size: vec2(6.0, 6.0) }) > 0.1
    length = (point - label.center).length()
    (is_hidden, is_on_another_road, is_at_label, nearness_to_others, is_cluttered, length)
  }) else panic("a road has points")
}
