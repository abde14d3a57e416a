// What a route is, and how to find the quickest one.
import ./minutes { Ticks }
import ./town { Town }

// The lanes that a driver follows, in order.
pub type Route = List<Size>

// A town, perhaps with one of its roads closed in both directions.
pub data Network { town: Frozen<Town>, closed: Size? = none }

pub fn Network.is_open(self, lane: Int) -> Bool {
  // Only the closed road's lanes are ever shut, so no way to gain is hidden from a driver.
  claim if 0 <= lane < @town.lanes.size and not result {
    @closed is some(road) and @town.lanes[lane].road == road
  }

  0 <= lane < @town.lanes.size and @closed != @town.lanes[lane].road
}

// Whether these lanes are all open, and lead end to end from one place to the other.
pub spec fn Network.leads(self, lanes: [Size], from: Int, to: Int) -> Bool {
  last = lanes.last() else return from == to
  @is_open(last)
    and @town.lanes[last].to == to
    and @leads(lanes[..lanes.size - 1], from, @town.lanes[last].from)
}

// A route is connected, and uses no lane twice.
pub spec fn Network.is_route(self, lanes: [Size], from: Int, to: Int) -> Bool {
  @leads(lanes, from, to) and every lane in lanes { lanes.count_of(lane) == 1 }
}

// How long a route takes, given each lane's time.
pub spec fn length(route: [Size], times: [Ticks]) -> Int {
  route.sum(lane => times.get(lane) else 0)
}

// The best way to a place that the search has found so far.
pub data Way { route: Route, time: Ticks }

// Finds the quickest route, given each lane's time. It's the Bellman-Ford algorithm, which is fast
// enough for a small map, and whose last pass shows that no route is quicker.
pub fn Network.quickest(self, from: Size, to: Size, times: [Ticks]) -> Way? {
  require from < @town.places.size, to < @town.places.size, times.size == @town.lanes.size
  proved require every time in times { time >= 0 }
  claim terminates
  claim if result is some(way) {
    @is_route(way.route, from, to) and way.time == length(way.route, times)
  }

  claim every other: Route {
    if @leads(other, from, to) { result is some(way) and way.time <= length(other, times) }
  }

  var ways = List<Way?>.filled(@town.places.size, none)
  ways[from] = Way { route: [], time: 0 }
  loop {
    // Every way is a real route at all times, so the search only has to show that none is quicker.
    invariant @are_real(ways, from, times)
    decreases (unreached(ways), time_sum(ways))

    spec start = ways

    var has_improved = false
    for lane in 0..times.size {
      invariant has_improved or every done in 0..lane { not @improves(done, ways, times) }
      invariant if has_improved { is_better(ways, start) } else { ways == start }

      if @extend(edit ways, lane, times, from) { has_improved = true }
    }

    if not has_improved {
      prove every other: Route {
        if @leads(other, from, to) { ways[to] is some(way) and way.time <= length(other, times) }
      } by {
        nothing_is_quicker(self, ways, times, other, from, to)
      }

      return ways[to]
    }
  }
}

// Takes the way through this lane to the place at its end, if that's the best so far.
fn Network.extend(self, edit ways: List<Way?>, lane: Size, times: [Ticks], from: Size) -> Bool {
  proved require times.size == @town.lanes.size, lane < times.size
  proved require every time in times { time >= 0 }
  proved require @are_real(ways, from, times)
  claim @are_real(ways, from, times)
  claim if result { is_better(ways, old ways) }
  claim result or (ways == old ways and not @improves(lane, ways, times))

  if not @is_open(lane) { return false }
  ends = @town.lanes[lane]
  way = ways[ends.from] else return false
  time = way.time + times[lane]
  if ways[ends.to] is some(known) and known.time <= time { return false }

  // This allocates once, where `way.route + [lane]` would copy the route and then grow it.
  var route = Route()
  route.reserve(way.route.size + 1)
  route.extend(way.route)
  route.push(lane)
  ways[ends.to] = Way { route, time }
  true
}

// Whether going through this lane beats the best known way to the place at its end.
spec fn Network.improves(self, lane: Int, ways: [Way?], times: [Ticks]) -> Bool {
  if not @is_open(lane) { return false }
  ends = @town.lanes[lane]
  way = time_to(ways, ends.from) else return false
  known = time_to(ways, ends.to) else return true
  way + (times.get(lane) else 0) < known
}

// The search ends, because each change reaches a new place or reaches one sooner.
spec fn is_better(ways: [Way?], earlier: [Way?]) -> Bool {
  unreached(ways) < unreached(earlier)
    or (unreached(ways) == unreached(earlier) and time_sum(ways) < time_sum(earlier))
}

spec fn unreached(ways: [Way?]) -> Int { ways.count(found => found is none) }

spec fn time_sum(ways: [Way?]) -> Int {
  claim result >= 0

  ways.sum(found => if found is some(way) { max(way.time, 0) } else { 0 })
}

spec fn time_to(ways: [Way?], place: Int) -> Int? {
  if 0 <= place < ways.size and ways[place] is some(way) { way.time } else { none }
}

// Each way is a route to its place that takes the time it says. The places along it are reached no
// later, which is why a better way never uses a lane twice.
spec fn Network.are_real(self, ways: [Way?], from: Int, times: [Ticks]) -> Bool {
  ways.size == @town.places.size
    and time_to(ways, from) is some(start)
    and start <= 0
    and every place, found in ways {
      if found is some(way) {
        @is_route(way.route, from, place)
          and way.time == length(way.route, times)
          and every lane in way.route {
            @is_open(lane)
              and time_to(ways, @town.lanes[lane].to) is some(time)
              and time <= way.time
          }
      }
    }
}

// Once no lane improves anything, no route beats the best known way.
proof fn nothing_is_quicker(
  network: Network,
  ways: [Way?],
  times: [Ticks],
  route: [Size],
  from: Int,
  to: Int,
) {
  require time_to(ways, from) is some(start) and start <= 0
  require every lane in 0..network.town.lanes.size { not network.improves(lane, ways, times) }
  claim if network.leads(route, from, to) {
    time_to(ways, to) is some(time) and time <= length(route, times)
  }

  if route.last() is some(last) and network.is_open(last) {
    nothing_is_quicker(
      network,
      ways,
      times,
      route[..route.size - 1],
      from,
      network.town.lanes[last].from,
    )
  }
}

// What `leads` means, lane by lane.
pub proof fn lanes_join(network: Network, route: [Size], from: Int, to: Int) {
  require network.leads(route, from, to)

  spec lanes = network.town.lanes
  claim every lane in route { network.is_open(lane) }
  claim if route.size > 0 {
    lanes[route[0]].from == from and lanes[route[route.size - 1]].to == to
  }

  claim every at in 1..route.size { lanes[route[at - 1]].to == lanes[route[at]].from }

  if route.last() is some(last) {
    lanes_join(network, route[..route.size - 1], from, lanes[last].from)
  }
}

// Whether any of these lanes belongs to the closed road.
pub spec fn Network.takes_closed_road(self, lanes: [Size]) -> Bool {
  any lane in lanes {
    lane < @town.lanes.size and @closed == @town.lanes[lane].road
  }
}

pub fn Network.bars(self, route: [Size]) -> Bool {
  claim result == @takes_closed_road(route)

  route.any(lane => @closed == @town.lanes[lane].road)
}

// A closure takes away the routes that use its road, and changes no others.
pub proof fn closure_only_bars_its_road(network: Network, route: [Size], from: Int, to: Int) {
  spec open = Network { town: network.town }
  claim network.leads(route, from, to)
    == (open.leads(route, from, to) and not network.takes_closed_road(route))

  if route.last() is some(last) and open.is_open(last) {
    closure_only_bars_its_road(network, route[..route.size - 1], from, open.town.lanes[last].from)
  }
}
