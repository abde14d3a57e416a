// Why switching can't go on forever. Add up, for each lane, its times with 1, 2 and so on up to all
// of its cars. That sum (Rosenthal's potential) is never negative, and each switch lowers it by the
// switcher's gain.
part of traffic

// It's in ticks.
pub spec fn Traffic.potential(self) -> Int {
  claim result >= 0

  range_list(0, @cars.size).sum(lane => stacked(@network.town, lane, @cars.get(lane) else 0))
}

spec fn stacked(town: Town, lane: Int, cars: Int) -> Int {
  claim result >= 0

  if cars <= 0 { 0 } else { stacked(town, lane, cars - 1) + town.exact_time(lane, cars) }
}

proof fn potential_falls(before: Traffic, flow: Flow, switch: Switch, after: Traffic) {
  require serves(before.network, flow.group, flow.route) and before.is_gain(flow, switch)
  require identical(after.network, before.network)
  require every lane, cars in after.cars {
    cars == before.cars[lane] - one_if(switch.left.has(lane)) + one_if(switch.joined.has(lane))
  }

  claim after.potential() == before.potential() - switch.before + switch.after

  group = before.network.town.groups[flow.group]
  routing.lanes_join(before.network, switch.left, group.home, group.work)
  routing.lanes_join(before.network, switch.joined, group.home, group.work)
  sum_by_lane(before, switch.left, switch.left)
  sum_by_lane(before, switch.left, switch.joined)
  prove every lane in switch.left {
    before.exact_lane_time(lane, 0)
      == before.exact_lane_time(lane, if switch.left.has(lane) { 0 } else { 1 })
  }

  prove before.exact_trip(switch.left) == before.trip_if_moved(switch.left, switch.left)
  sums_balance(
    range_list(0, before.cars.size),
    lane => stacked(after.network.town, lane, after.cars.get(lane) else 0),
    lane => stacked(before.network.town, lane, before.cars.get(lane) else 0),
    lane => before.share(switch.left, switch.left, lane),
    lane => before.share(switch.left, switch.joined, lane),
  )
}

proof fn sums_balance(
  lanes: [Int],
  now: fn(Int) -> Int,
  was: fn(Int) -> Int,
  lost: fn(Int) -> Int,
  gained: fn(Int) -> Int,
) {
  require every lane in lanes { now(lane) == was(lane) - lost(lane) + gained(lane) }
  claim lanes.sum(now) == lanes.sum(was) - lanes.sum(lost) + lanes.sum(gained)

  if lanes.size > 0 {
    sums_balance(lanes[..lanes.size - 1], now, was, lost, gained)
  }
}

// What one lane adds to the trip of a driver who moves from `route` to `other`.
spec fn Traffic.share(self, route: [Size], other: [Size], lane: Int) -> Int {
  if not (0 <= lane < @cars.size and other.has(lane)) { return 0 }
  @exact_lane_time(lane, if route.has(lane) { 0 } else { 1 })
}

// A route uses no lane twice, so a sum along it is a sum over the town's lanes.
proof fn sum_by_lane(traffic: Traffic, route: [Size], other: [Size]) {
  require every lane in other { lane < traffic.cars.size and other.count_of(lane) == 1 }
  claim traffic.trip_if_moved(route, other)
    == range_list(0, traffic.cars.size).sum(lane => traffic.share(route, other, lane))

  if other.last() is some(last) {
    rest = other[..other.size - 1]
    prove other == rest + [last]
    prove not rest.has(last)
    sum_by_lane(traffic, route, rest)
    prove traffic.trip_if_moved(route, other)
      == traffic.trip_if_moved(route, rest) + traffic.share(route, other, last)
    sum_differs_at(
      range_list(0, traffic.cars.size),
      last,
      lane => traffic.share(route, other, lane),
      lane => traffic.share(route, rest, lane),
    )
  }
}
