import ./model { Spot }
import ./samples { Sketch, Small }

test "the quickest route avoids a closed road" {
  map = samples.read(samples.shortcut_map)
  times: List<Ticks> = [10, 45, 46, 10, 0]
  expect Network { town: map }.quickest(0, 3, times) == Way { route: [0, 4, 3], time: 20 }
  expect Network { town: map, closed: 4 }.quickest(0, 3, times) == Way { route: [0, 1], time: 55 }
  expect Network { town: map }.quickest(3, 0, times) is none
}

test "the search agrees with trying every route" (
  sketch: Sketch,
  from: Spot,
  to: Spot,
  closed: Small?,
  cars: Small,
) {
  closed_road = closed.map(road => Size(road))
  times = sketch.model().links().map(link => Ticks(Int(link.time(cars))))
  routes = sketch.model().routes(from, to, closed_road)
  network = Network { town: samples.read(sketch.text()), closed: closed_road }
  found = network.quickest(Int(from), Int(to), times)
  expect found?.time == routes.map(route => route.sum(lane => times[lane])).min()
  if found is some(way) { expect routes.has(way.route) }
}
