import ./model { Link, four_places }
import ./samples { Sketch }

fn textbook(closed: Size? = none) -> Traffic {
  Traffic.first_morning(Network { town: samples.read(samples.shortcut_map), closed })
}

test "on the first morning, everyone takes a route with the fewest roads" {
  traffic = textbook()
  expect traffic.flows == [Flow { group: 0, route: [0, 1], drivers: 4000 }]
  expect traffic.cars == [4000, 4000, 0, 0, 0]
  expect traffic.average() == 85
  expect textbook(closed: 0).cars == [0, 0, 4000, 4000, 0]
}

test "groups share a road, and the average counts each commuter once" {
  map = samples.read(four_places("""
    road R: A -> B: n
    road S: B -> C: 10
    commuters A -> B: 3
    commuters A -> C: 1
    """))
  traffic = Traffic.first_morning(Network { town: map })
  expect traffic.cars == [4, 1]
  expect traffic.average() == 6.5
  expect Traffic.first_morning(Network { town: map, closed: 1 }) fails CutOff { group: 1 }
}

fn parallel_roads(first: Str, second: Str, commuters: Int) -> Traffic {
  lines = "road R: A -> B: {first}\nroad S: A -> B: {second}\ncommuters A -> B: {commuters}"
  Traffic.first_morning(Network { town: samples.read(four_places(lines)) })
}

test "a switcher isn't counted twice on the road that they stay on" {
  var traffic = textbook(), rng = random.new(1)
  expect traffic.switch_one(edit rng)
    == Switch { group: 0, left: [0, 1], joined: [0, 4, 3], before: 85, after: 40.01 }
  expect traffic.cars == [4000, 3999, 0, 1, 1]
}

test "nobody switches for a tie, or to a road that's only quicker without them" {
  var traffic = parallel_roads("0.1 n", each("0.3", "0.1 + 0.2 n", "n"), 3), rng = random.new(1)
  expect traffic.switch_one(edit rng) is none
}

test "the smallest gain is worth a switch" {
  var traffic = parallel_roads("0.1 n", "0.299999999", 3), rng = random.new(1)
  expect traffic.switch_one(edit rng)?.after == 0.299999999
  expect traffic.switch_one(edit rng) is none
}

test "each driver is as likely to be asked as any other" {
  var rng = random.new(1), draws = [0, 0, 0]
  for _ in 0..4000 {
    draws[draw([1, 0, 3], edit rng) else panic("there are drivers")] += 1
  }

  expect 900 < draws[0] < 1100 and draws[1] == 0
}

// The model keeps a route for each driver, and counts the cars afresh each time.
fn model_trip(links: [Link], drivers: [Route], driver: Int) -> Minutes {
  drivers[driver].sum(lane => links[lane].time(drivers.count(route => route.has(lane))))
}

fn each_drivers_route(traffic: Traffic) -> List<Route> {
  traffic.flows.flat_map(flow => List.filled(flow.drivers, flow.route))
}

test "every switch, and the end of switching, agree with a model" (sketch: Sketch, seed: u8) {
  plain = sketch.model()
  links = plain.links()
  var traffic = Traffic.first_morning(Network { town: samples.read(sketch.text()) })
  var rng = random.new(seed), drivers = each_drivers_route(traffic)
  expect drivers.size == plain.commuters.sum(line => line.size)

  while traffic.switch_one(edit rng) is some(switch) {
    driver = drivers.find(switch.left) else panic("nobody was on that route")
    expect model_trip(links, drivers, driver) == switch.before
    drivers[driver] = switch.joined
    expect model_trip(links, drivers, driver) == switch.after < switch.before
    expect each_drivers_route(traffic).sorted() == drivers.sorted()
    for lane, cars in traffic.cars { expect cars == drivers.count(route => route.has(lane)) }
  }

  var total: Minutes = 0
  for driver, route in drivers {
    trip = model_trip(links, drivers, driver)
    total += trip
    for other in plain.routes(links[route[0]].from, links[route[route.size - 1]].to, none) {
      var moved = copy drivers
      moved[driver] = other
      expect model_trip(links, moved, driver) >= trip
    }
  }

  expect traffic.average() == total.div(drivers.size, :down)
}
