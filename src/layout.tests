import vectors { vec2 }
import ./samples { Sketch }

// How far a road should stay from other places and roads.
const clearance = 26.0
const space = vec2(600.0, 360.0)

fn layout_of(map: Str) -> Layout { Layout.of(samples.read(map), space) }

test "the textbook map has north at the top, straight roads and labels that hide nothing" {
  layout = layout_of(samples.shortcut_map)
  expect layout.places[1].center.y < layout.places[2].center.y
  expect layout.roads.all(arc => arc.bend == 0.0)
  labels = layout.labels.map(label => label.box)
  for index, label in labels {
    expect (layout.places + labels[..index]).all(other => label.shared_area(other) == 0.0)
  }
}

test "roads along one line bend around each other, and around the place between" {
  layout = layout_of("""
    place A: 0, 0
    place B: 1, 0
    place C: 2, 0
    road R: A -> B: 1
    road S: B -> A: 1
    road T: A -> C: 1
    commuters A -> C: 1
    """)
  expect (layout.roads[0].at(0.5) - layout.roads[1].at(0.5)).length() >= clearance
  expect layout.places[1].distance_to(layout.roads[2].at(0.5)) >= clearance
  expect (layout.roads[1].at(0.5) - layout.roads[2].at(0.25)).length() >= clearance
}

test "each lane joins its own two places, inside the picture" (sketch: Sketch) {
  map = samples.read(sketch.text())
  layout = Layout.of(map, space)
  bounds = Rect { center: space * layout.zoom * 0.5, size: space * layout.zoom }
  expect layout.places.all(place => bounds.distance_to(place.center) == 0.0)
  for index, lane in map.lanes {
    expect layout.places[lane.from].distance_to(layout.lanes[index].from) == 0.0
    expect layout.places[lane.to].distance_to(layout.lanes[index].to) == 0.0
  }
}
