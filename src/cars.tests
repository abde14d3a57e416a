import vectors { vec2 }
import ./mornings { Habits, Run }
import ./routing { Network }
import ./samples

fn textbook(closed: Size?) -> Run {
  Run.until_settled(
    Network { town: samples.read(samples.shortcut_map), closed },
    Habits { pace: 80, seed: 1 },
  )
}

test "dots take each route as often as the commuters do, and never an empty one" {
  halves = copy textbook(4).settled()
  expect route_at(halves, each(0.0, 0.4999)) == [0, 1]
    and route_at(halves, each(0.5, 0.9999)) == [2, 3]
  expect route_at(textbook(none).settled(), 0.0) == [0, 4, 3]
}

test "a dot goes from home to work, and is slowest on the slowest road" {
  traffic = copy textbook(4).settled()
  plan = Layout.of(traffic.network.town, vec2(600.0, 350.0))
  seconds = seconds_on_lanes(traffic, [0, 1], 65)
  expect seconds.map(time => time.to_fixed(1)) == ["1.1", "2.1"]
  trip = waypoints([0, 1], plan, 10.0, seconds)
  expect trip.map(point => point.seconds.to_fixed(1)) == ["10.0", "11.1", "11.1", "13.2"]
  expect (trip[0].at - plan.places[0].center).length() < 0.001
  expect (trip[3].at - plan.places[3].center).length() < 0.001
}

test "a trip that's far slower than usual still ends" {
  expect seconds_on_lanes(textbook(4).settled(), [0, 1], 0.001).sum().to_fixed(1) == "6.0"
}
