import ./model { Link, Parts, as_parts, four_places, parts_per_minute }
import ./samples { Sketch, ticks }

fn textbook(closed: Size? = none) -> Traffic {
  Traffic.first_morning(Network { town: samples.read(samples.shortcut_map), closed })
}

test "on the first morning, everyone takes a route with the fewest roads" {
  traffic = textbook()
  expect traffic.flows == [Flow { group: 0, route: [0, 1], drivers: 4000 }]
  expect traffic.cars == [4000, 4000, 0, 0, 0]
  expect traffic.average() == 85
  expect textbook(closed: 0).cars == [0, 0, 4000, 4000, 0]
}

test "groups share a road, and the average counts each commuter once" {
  map = samples.read(four_places("""
    road R: A -> B: n
    road S: B -> C: 10
    commuters A -> B: 3
    commuters A -> C: 1
    """))
  traffic = Traffic.first_morning(Network { town: map })
  expect traffic.cars == [4, 1]
  expect traffic.average() == 6.5
  expect Traffic.first_morning(Network { town: map, closed: 1 }) fails CutOff { group: 1 }
}

fn parallel_roads(first: Str, second: Str, commuters: Int) -> Traffic {
  lines = "road R: A -> B: {first}\nroad S: A -> B: {second}\ncommuters A -> B: {commuters}"
  Traffic.first_morning(Network { town: samples.read(four_places(lines)) })
}

test "a switcher isn't counted twice on the road that they stay on" {
  var traffic = textbook(), rng = random.new(1)
  (before, after) = (ticks(traffic.network.town, 85), ticks(traffic.network.town, 40.01))
  expect traffic.switch_one(edit rng)
    == Switch { group: 0, left: [0, 1], joined: [0, 4, 3], before, after }
  expect traffic.cars == [4000, 3999, 0, 1, 1]
}

test "nobody switches for a tie, or to a road that's only quicker without them" {
  var traffic = parallel_roads("0.1 n", each("0.3", "0.1 + 0.2 n", "n"), 3), rng = random.new(1)
  expect traffic.switch_one(edit rng) is none
}

test "the smallest gain is worth a switch" {
  var traffic = parallel_roads("0.1 n", "0.299999999", 3), rng = random.new(1)
  expect traffic.switch_one(edit rng)?.after == ticks(traffic.network.town, 0.299999999)
  expect traffic.switch_one(edit rng) is none
}

test "thirds and sevenths tie exactly, though their decimals don't" {
  (first, second) =
    each(("n/3", "1"), ("1", "1/3 + 2n/3"), ("n/7", "1/21 + 8n/21"), ("2n/9", "2/3"))
  var traffic = parallel_roads(first, second, 3), rng = random.new(1)
  expect traffic.switch_one(edit rng) is none
}

test "a gain beyond the ninth decimal place is worth a switch" {
  (first, second) =
    each(("n/9", "0.333333333"), ("0.666666667", "2n/3"), ("1/100000000003", "1/100000000004"))
  var traffic = parallel_roads(first, second, 3), rng = random.new(1)
  expect traffic.switch_one(edit rng) is not none
}

test "each driver is as likely to be asked as any other" {
  var rng = random.new(1), draws = [0, 0, 0]
  for _ in 0..4000 {
    draws[draw([1, 0, 3], edit rng) else panic("there are drivers")] += 1
  }

  expect 900 < draws[0] < 1100 and draws[1] == 0
}

// The model keeps a route for each driver, and counts the cars afresh each time.
fn model_trip(links: [Link], drivers: [Route], driver: Int) -> Parts {
  drivers[driver].sum(lane => links[lane].time(drivers.count(route => route.has(lane))))
}

fn each_drivers_route(traffic: Traffic) -> List<Route> {
  traffic.flows.flat_map(flow => List.filled(flow.drivers, flow.route))
}

test "every switch, and the end of switching, agree with a model" (sketch: Sketch, seed: u8) {
  plain = sketch.model()
  links = plain.links()
  var traffic = Traffic.first_morning(Network { town: samples.read(sketch.text()) })
  var rng = random.new(seed), drivers = each_drivers_route(traffic)
  expect drivers.size == plain.commuters.sum(line => line.size)

  while traffic.switch_one(edit rng) is some(switch) {
    driver = drivers.find(switch.left) else panic("nobody was on that route")
    expect model_trip(links, drivers, driver) == as_parts(traffic.network.town, switch.before)
    drivers[driver] = switch.joined
    expect model_trip(links, drivers, driver) == as_parts(traffic.network.town, switch.after)
    expect switch.after < switch.before
    expect each_drivers_route(traffic).sorted() == drivers.sorted()
    for lane, cars in traffic.cars { expect cars == drivers.count(route => route.has(lane)) }
  }

  var total: Parts = 0
  for driver, route in drivers {
    trip = model_trip(links, drivers, driver)
    total += trip
    for other in plain.routes(links[route[0]].from, links[route[route.size - 1]].to, none) {
      var moved = copy drivers
      moved[driver] = other
      expect model_trip(links, moved, driver) >= trip
    }
  }

  expect traffic.average() == Minutes.from_ratio(Int(total), parts_per_minute * drivers.size, :down)
}

fn settled(map: Str, seed: Int = 1) -> Traffic {
  var traffic = Traffic.first_morning(Network { town: samples.read(map) }), rng = random.new(seed)
  while traffic.switch_one(edit rng) is not none {}
  traffic
}

test "diverted drivers go by yesterday's times, and don't count their own cars" {
  open = settled(four_places("""
    road R: A <-> B: 1
    road S: A <-> B: 2 + 100 n
    road T: A <-> B: 3
    commuters A -> B: 5
    commuters B -> A: 2
    """))
  expect open.drivers_using(0) == 7 and open.diverted(0).cars == [0, 0, 5, 2, 0, 0]
}

test "where routes tie, a group's diverted drivers join one of them together" {
  open = settled(four_places("""
    road R: A -> B: n
    road S: A -> B: n
    road T: A -> B: n
    commuters A -> B: 9
    """))
  expect open.cars == [3, 3, 3]
  expect open.diverted(0).flows.map(flow => flow.drivers).sorted() == [3, 6]
}

test "a diversion agrees with a model" (sketch: Sketch, seed: u8) {
  plain = sketch.model()
  links = plain.links()
  open = settled(sketch.text(), seed)
  before = each_drivers_route(open)
  times = List.filled_by(links.size, lane => links[lane].time(before.count(one => one.has(lane))))
  for road in 0..plain.roads.size {
    if plain.cut_off(road) is some(group) {
      expect open.diverted(road) fails CutOff { group }
      continue
    }

    // Take away everybody who has to stay, and those who are left were diverted.
    closed = open.diverted(road)
    var moved = each_drivers_route(closed)
    expect moved.size == before.size
    for lane, cars in closed.cars { expect cars == moved.count(route => route.has(lane)) }
    for route in before.filter(route => route.all(lane => links[lane].road != road)) {
      _ = moved.remove(moved.find(route) else panic("a driver moved who didn't use the road"))
    }

    expect moved.size == open.drivers_using(road)
    for index, group in plain.groups() {
      choices = plain.routes(group.home, group.work, road)
      expect closed.flows.filter(flow => flow.group == index).sum(flow => flow.drivers)
        == group.size
      taken = choices.filter(route => moved.has(route))
      expect taken.size <= 1
      for route in taken {
        expect choices.all(
          other => route.sum(lane => times[lane]) <= other.sum(lane => times[lane])
        )
        moved.retain(one => one != route)
      }
    }

    expect moved.is_empty()
    expect Set.of(closed.flows.map(flow => flow.route)).size == closed.flows.size
  }
}
