// Finds each label's road from the picture alone, as a class would.
import vectors { vec2 }
import ./geometry { Point, Rect }
import ./ruler
import ./screen { StreetMap }
import ./viewer { Element }

// How far a point is from a line with these corners.
pub fn distance(point: Point, corners: [Point]) -> F64 {
  var least = F64.infinity()
  for at in 1..corners.size {
    (start, way) = (corners[at - 1], corners[at] - corners[at - 1])
    along = ((point - start).dot(way) / way.dot(way)).clamp(0.0, 1.0)
    least = min(least, (start + way * along - point).length())
  }

  least
}

// The lines of each road on one morning's map. Each open lane is a line and an arrowhead, and has a
// line in its road's label. A closed road is drawn last.
fn lines_by_road(map: StreetMap) -> List<List<List<Point>>> {
  paths = map.paths.map(path => path.points())
  var roads = List<List<List<Point>>>(), drawn = 0
  for label in map.labels {
    figures = label.texts()[1..]
    if figures == ["closed"] {
      roads.push([paths[paths.size - 1]])
    } else {
      roads.push(List.filled_by(figures.size, lane => paths[2 * (drawn + lane)]))
      drawn += figures.size
    }
  }

  roads
}

// Whether a point is nearer to this road than to any other.
fn is_nearest(roads: [List<List<Point>>], road: Size, point: Point) -> Bool {
  gaps = roads.map(lines => lines.map(line => distance(point, line)).min() else panic("it's drawn"))
  gaps.count(gap => gap <= gaps[road]) == 1
}

fn box_of(text: Element) -> Rect {
  Rect { center: text.position() - vec2(0.0, 4.0), size: vec2(ruler.width(text), 12.0) }
}

// Each label's middle is nearest to its own road, or else a thin line leads from its words to a
// point that can be seen on that road. Returns how many have such a line.
pub fn check_labels(map: StreetMap) -> Int {
  roads = lines_by_road(map)
  for road, label in map.labels {
    boxes = label.all("text").map(text => box_of(text))
    leader = label.all("path").first() else {
      expect is_nearest(roads, road, boxes[0].center.mix(boxes[boxes.size - 1].center, 0.5))
      continue
    }

    [start, end] = leader.points() else panic("a label's line is straight")
    expect viewer.number(leader.attribute("stroke-width")) <= 1.0
    expect boxes.any(box => box.distance_to(start) < 5.0) and (end - start).length() > 3.0
    expect roads[road].any(line => distance(end, line) < 6.5) and is_nearest(roads, road, end)
    for place in map.boxes {
      size = vec2(viewer.number(place.attribute("width")), viewer.number(place.attribute("height")))
      expect Rect { center: place.position(), size }.distance_to(end) > 0.0
    }
  }

  map.labels.count(label => not label.all("path").is_empty())
}
