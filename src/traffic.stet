// Who takes which route on one morning.
import ./minutes { Minutes }
import ./routing { Network, Route }

// The commuters of one group who share a route. They're interchangeable, so they're only counted.
pub data Flow { group: Size, route: Route, drivers: Size }

// `cars` has the count for each lane. A flow stays in the list when its last driver leaves.
pub type Traffic {
  pub readonly network: Network,
  pub readonly flows: List<Flow>,
  pub readonly cars: List<Size>,
}
  // Every commuter is in exactly one flow, whose route is connected, from their home to their work.
  claim every flow in @flows { serves(@network, flow.group, flow.route) }
  claim every index, group in @network.town.groups { members(@flows, index) == group.size }
  // The cars on a lane are the commuters whose routes use it.
  claim @cars.size == @network.town.lanes.size
  claim every lane, cars in @cars { cars == users(@flows, lane) }

// This group has no way to get to work.
pub data CutOff { group: Size }

pub spec fn serves(network: Network, group: Int, route: [Size]) -> Bool {
  groups = network.town.groups
  0 <= group < groups.size and network.is_route(route, groups[group].home, groups[group].work)
}

pub spec fn members(flows: [Flow], group: Int) -> Int {
  flows.sum(flow => if flow.group == group { flow.drivers } else { 0 })
}

pub spec fn users(flows: [Flow], lane: Int) -> Int {
  flows.sum(flow => if flow.route.has(lane) { flow.drivers } else { 0 })
}

// Nobody knows the traffic yet, so each group takes a route with the fewest roads.
pub fn Traffic.first_morning(take network: Network) -> Traffic {
  claim if succeeds { identical(result.network, old network) }

  // It only fails for a group that really has no route.
  claim if fails CutOff(cut_off) {
    every route: Route { not serves(old network, cut_off.group, route) }
  }

  one_each = List<Minutes>.filled(network.town.lanes.size, 1)
  var flows = List<Flow>()
  for index, group in network.town.groups {
    invariant every flow in flows {
      flow.group < index and serves(network, flow.group, flow.route)
    }

    invariant every done in 0..index { members(flows, done) == network.town.groups[done].size }

    way = network.quickest(group.home, group.work, one_each) else fail CutOff { group: index }
    flows.push(Flow { group: index, route: way.route, drivers: group.size })
  }

  cars = List.filled_by(network.town.lanes.size, lane => count_users(flows, lane))
  Traffic { network, flows, cars }
}

fn count_users(flows: [Flow], lane: Size) -> Size {
  claim result == users(flows, lane)

  flows.sum(flow => if flow.route.has(lane) { flow.drivers } else { 0 })
}

// What a lane takes, by the teacher's formula, if this many more cars join it.
spec fn Traffic.exact_lane_time(self, lane: Int, more: Int) -> Minutes {
  @network.town.exact_time(lane, (@cars.get(lane) else 0) + more)
}

pub spec fn Traffic.exact_trip(self, route: [Size]) -> Minutes {
  route.sum(lane => @exact_lane_time(lane, 0))
}

// All the commuters' trips added up, in the units of Minutes.
pub spec fn Traffic.exact_total(self) -> Int {
  @flows.sum(flow => flow.drivers * @exact_trip(flow.route).units)
}

pub fn Traffic.lane_time(self, lane: Size) -> Minutes {
  claim result == @exact_lane_time(lane, 0)

  @network.town.lane_time(lane, @cars[lane])
}

pub fn Traffic.trip(self, route: [Size]) -> Minutes {
  claim result == @exact_trip(route)

  var time: Minutes = 0
  for at, lane in route {
    invariant time == @exact_trip(route[..at])

    time += @lane_time(lane)
  }

  time
}

// Runs are compared by this, since an average would have to be rounded.
pub fn Traffic.total(self) -> i128 {
  claim result == @exact_total()

  var total: i128 = 0
  for at, flow in @flows {
    invariant total == @flows[..at].sum(done => done.drivers * @exact_trip(done.route).units)

    total += i128(flow.drivers) * @trip(flow.route).units
  }

  total
}

pub fn Traffic.average(self) -> Minutes { Minutes.units(Int(@total() / @network.town.commuters())) }
