// Where a town's places, roads and labels go in its picture. They're laid out in that order, and
// each step keeps clear of what the earlier ones chose.
import ./geometry { Arc, Point, Rect }
import ./label_layout { Label, place_labels }
import ./names { Names }
import ./place_layout { fit_places }
import ./road_layout { bend_roads, lanes_along }
import ./town { Town }

// A town with many roads is laid out `zoom` times as large as its space, so that its labels have
// room, and is scaled down when it's drawn.
pub data Layout {
  zoom: F64,
  names: Names,
  places: List<Rect>,
  roads: List<Arc>,
  lanes: List<Arc>,
  labels: List<Label>,
}

pub fn Layout.of(town: Town, space: Point) -> Layout {
  zoom = max((F64(town.lanes.size) / 10.0).sqrt(), 1.0)
  size = space * zoom
  bounds = Rect { center: size * 0.5, size }
  names = Names.of(town)
  places = fit_places(town, names, size)
  roads = bend_roads(town, places, bounds)
  lanes = lanes_along(town, roads)
  labels = place_labels(town, names, places, roads, bounds)
  Layout { zoom, names, places, roads, lanes, labels }
}
