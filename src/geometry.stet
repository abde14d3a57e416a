// Points, boxes and lines in a picture, where y grows downward.
import vectors { Vec2, vec2 }

pub type Point = Vec2<F64>

pub data Rect { center: Point, size: Point }

pub fn Rect.corner(self) -> Point { @center - @size * 0.5 }

// How far a point is outside the box, or 0 if it's inside.
pub fn Rect.distance_to(self, point: Point) -> F64 {
  ((point - @center).abs() - @size * 0.5).max(vec2(0.0, 0.0)).length()
}

pub fn Rect.nearest_to(self, point: Point) -> Point { point.max(@corner()).min(@corner() + @size) }

pub fn Rect.area(self) -> F64 { @size.x * @size.y }

pub fn Rect.shared_area(self, other: Rect) -> F64 {
  far = (@corner() + @size).min(other.corner() + other.size)
  shared = (far - @corner().max(other.corner())).max(vec2(0.0, 0.0))
  shared.x * shared.y
}

// A parabola between two points. Its middle is `bend` to the right of the straight way.
pub data Arc { from: Point, to: Point, bend: F64 = 0.0 }

// The direction of a driver's right hand, at the middle of the arc.
pub fn Arc.right(self) -> Point { (@to - @from).normalize_or_zero().perpendicular() }

// `along` runs from 0 at the start to 1 at the end.
pub fn Arc.at(self, along: F64) -> Point {
  @from.mix(@to, along) + @right() * (4.0 * along * (1.0 - along) * @bend)
}

// No part of the arc is farther than this from its middle.
pub fn Arc.radius(self) -> F64 { (@from - @at(0.5)).length() }

pub fn Arc.reversed(self) -> Arc { Arc { from: @to, to: @from, bend: -@bend } }

pub fn Arc.shifted_right(self, distance: F64) -> Arc {
  shift = @right() * distance
  Arc { from: @from + shift, to: @to + shift, bend: @bend }
}

pub fn Arc.samples(self, steps: Size) -> List<Point> {
  List.filled_by(steps + 1, step => @at(F64(step) / F64(steps)))
}

// The corners of a line that's close enough to the arc to draw.
pub fn Arc.outline(self) -> List<Point> {
  @samples(if @bend == 0.0 { 1 } else { 20 })
}

// How far a point is from a line with these corners.
pub fn distance_to_line(point: Point, corners: [Point]) -> F64 {
  var least = F64.infinity()
  for at in 1..corners.size {
    way = corners[at] - corners[at - 1]
    heading = way.normalize_or_zero()
    along = (point - corners[at - 1]).dot(heading).clamp(0.0, way.length())
    least = min(least, (corners[at - 1] + heading * along - point).length())
  }

  least
}

test "an arc bends to the driver's right, and covers the same ground reversed" {
  eastward = Arc { from: vec2(0.0, 0.0), to: vec2(100.0, 0.0), bend: 20.0 }
  expect eastward.samples(2) == [vec2(0.0, 0.0), vec2(50.0, 20.0), vec2(100.0, 0.0)]
  expect eastward.reversed().at(0.25) == eastward.at(0.75)
}

test "distances and overlaps of boxes" {
  square = Rect { center: vec2(0.0, 0.0), size: vec2(4.0, 4.0) }
  expect square.distance_to(vec2(1.0, 1.0)) == 0.0 and square.distance_to(vec2(5.0, 6.0)) == 5.0
  expect square.shared_area(Rect { ..square, center: vec2(3.0, 2.0) }) == 2.0
  expect square.shared_area(Rect { ..square, center: vec2(5.0, 5.0) }) == 0.0
}

test "a line's nearest point may be along it or at an end, even if it has no length" {
  corners = [vec2(0.0, 0.0), vec2(10.0, 0.0), vec2(10.0, 0.0)]
  expect distance_to_line(vec2(4.0, 2.0), corners) == 2.0
  expect distance_to_line(vec2(13.0, 4.0), corners) == 5.0
}
