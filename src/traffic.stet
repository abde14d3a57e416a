// Who takes which route on one morning.
part diversion, potential

import random
import ./minutes { Minutes, Ticks }
import ./routing { Network, Route }
import ./town { Town }

// The commuters of one group who share a route. They're interchangeable, so they're only counted.
pub data Flow { group: Size, route: Route, drivers: Size }

// `cars` has the count for each lane. A flow stays in the list when its last driver leaves.
pub type Traffic {
  pub readonly network: Network,
  pub readonly flows: List<Flow>,
  pub readonly cars: List<Size>,
}
  // Every commuter is in exactly one flow, whose route is connected, from their home to their work.
  claim every flow in @flows { serves(@network, flow.group, flow.route) }
  claim every index, group in @network.town.groups { members(@flows, index) == group.size }
  // The cars on a lane are the commuters whose routes use it.
  claim @cars.size == @network.town.lanes.size
  claim every lane, cars in @cars { cars == users(@flows, lane) }

// This group has no way to get to work.
pub data CutOff { group: Size }

pub spec fn serves(network: Network, group: Int, route: [Size]) -> Bool {
  groups = network.town.groups
  0 <= group < groups.size and network.is_route(route, groups[group].home, groups[group].work)
}

// This is one of the town's groups, and no route serves it.
pub spec fn is_cut_off(network: Network, group: Int) -> Bool {
  0 <= group < network.town.groups.size and every route: Route { not serves(network, group, route) }
}

pub spec fn members(flows: [Flow], group: Int) -> Int {
  flows.sum(flow => if flow.group == group { flow.drivers } else { 0 })
}

pub spec fn users(flows: [Flow], lane: Int) -> Int {
  flows.sum(flow => if flow.route.has(lane) { flow.drivers } else { 0 })
}

// What a class would notice, said without the helpers that define a route: nobody starts in the
// wrong place, jumps between roads, stops short of work or drives on a closed road.
pub proof fn every_trip_can_be_driven(traffic: Traffic, index: Size) {
  require index < traffic.flows.size

  spec town = traffic.network.town
  spec route = traffic.flows[index].route
  spec group = town.groups[traffic.flows[index].group]
  claim route.size > 0 and every lane in route { lane < town.lanes.size }
  claim town.lanes[route[0]].from == group.home
  claim town.lanes[route[route.size - 1]].to == group.work
  claim every at in 1..route.size { town.lanes[route[at - 1]].to == town.lanes[route[at]].from }
  claim if traffic.network.closed is some(road) {
    every lane in route { town.lanes[lane].road != road }
  }

  routing.lanes_join(traffic.network, route, group.home, group.work)
}

// No commuter could get to work by fewer roads.
pub spec fn Traffic.takes_fewest_roads(self) -> Bool {
  every flow in @flows { has_fewest_roads(@network, flow) }
}

spec fn has_fewest_roads(network: Network, flow: Flow) -> Bool {
  every other: Route {
    if serves(network, flow.group, other) { flow.route.size <= other.size }
  }
}

// Nobody knows the traffic yet, so each group takes a route with the fewest roads.
pub fn Traffic.first_morning(take network: Network) -> Traffic {
  claim if succeeds {
    identical(result.network, old network) and result.takes_fewest_roads()
  }

  // It only fails for a group that really has no route.
  claim if fails {
    fails CutOff(cut_off) and is_cut_off(old network, cut_off.group)
  }

  one_each = List<Ticks>.filled(network.town.lanes.size, 1)
  var flows = List<Flow>()
  for index, group in network.town.groups {
    invariant every flow in flows {
      flow.group < index
        and serves(network, flow.group, flow.route)
        and has_fewest_roads(network, flow)
    }

    way = network.quickest(group.home, group.work, one_each) else fail CutOff { group: index }
    prove every other: Route {
      if serves(network, index, other) { routing.length(other, one_each) == other.size }
    } by {
      routing.lanes_join(network, other, group.home, group.work)
    }

    flows.push(Flow { group: index, route: way.route, drivers: group.size })
  }

  cars = List.filled_by(network.town.lanes.size, lane => count_users(flows, lane))
  Traffic { network, flows, cars }
}

fn count_users(flows: [Flow], lane: Size) -> Size {
  claim result == users(flows, lane)

  flows.sum(flow => if flow.route.has(lane) { flow.drivers } else { 0 })
}

// What a lane takes, by the teacher's formula, if this many more cars join it.
spec fn Traffic.exact_lane_time(self, lane: Int, more: Int) -> Int {
  @network.town.exact_time(lane, (@cars.get(lane) else 0) + more)
}

pub spec fn Traffic.exact_trip(self, route: [Size]) -> Int {
  route.sum(lane => @exact_lane_time(lane, 0))
}

// All the commuters' trips added up, in ticks.
pub spec fn Traffic.exact_total(self) -> Int {
  @flows.sum(flow => flow.drivers * @exact_trip(flow.route))
}

pub fn Traffic.lane_time(self, lane: Size) -> Ticks {
  claim result == @exact_lane_time(lane, 0)

  @network.town.lane_time(lane, @cars[lane])
}

// What a lane takes its drivers, or if it has none, what it would take one.
pub fn Traffic.driven_time(self, lane: Size) -> Ticks {
  claim result == @exact_lane_time(lane, if @cars[lane] == 0 { 1 } else { 0 })

  @network.town.lane_time(lane, max(@cars[lane], 1))
}

pub fn Traffic.driven_minutes(self, lane: Size) -> Minutes { @in_minutes(@driven_time(lane)) }

pub fn Traffic.trip(self, route: [Size]) -> Ticks {
  claim result == @exact_trip(route)

  var time: Ticks = 0
  for lane in route { time += @lane_time(lane) }

  time
}

// Runs are compared by this, since an average would have to be rounded.
pub fn Traffic.total(self) -> Ticks {
  claim result == @exact_total()

  var total: Ticks = 0
  for flow in @flows { total += flow.drivers * @trip(flow.route) }

  total
}

// The same for one group's trips.
pub fn Traffic.journey_total(self, group: Size) -> Ticks {
  var total: Ticks = 0
  for flow in @flows {
    if flow.group == group { total += flow.drivers * @trip(flow.route) }
  }

  total
}

pub fn Traffic.average_ticks(self) -> Ticks {
  claim result == @exact_total() / @network.town.groups.sum(group => group.size)

  @total() / @network.town.commuters()
}

pub fn Traffic.average(self) -> Minutes {
  claim result.units
    == @exact_total() / @network.town.groups.sum(group => group.size) / @network.town.scale

  @in_minutes(@average_ticks())
}

pub fn Traffic.in_minutes(self, time: Ticks) -> Minutes { @network.town.in_minutes(time) }

// One driver's change of route, with their trip before and after it.
pub data Switch { group: Size, left: Route, joined: Route, before: Ticks, after: Ticks }

// What a driver's trip would take if they alone moved to another route. They'd be one more car on
// each lane that they don't use already.
pub spec fn Traffic.trip_if_moved(self, route: [Size], other: [Size]) -> Int {
  other.sum(lane => @exact_lane_time(lane, if route.has(lane) { 0 } else { 1 }))
}

pub spec fn Traffic.is_content(self, flow: Flow) -> Bool {
  every other: Route {
    if serves(@network, flow.group, other) {
      @exact_trip(flow.route) <= @trip_if_moved(flow.route, other)
    }
  }
}

// No driver can gain by switching alone.
pub spec fn Traffic.is_settled(self) -> Bool {
  every flow in @flows { flow.drivers == 0 or @is_content(flow) }
}

// Whether any driver has a strictly quicker route. Nobody moves.
pub fn Traffic.can_anyone_gain(self) -> Bool {
  claim result == not @is_settled()

  @flows.any(flow => flow.drivers > 0 and @best_switch(flow) is not none)
}

// The same drivers on the same routes, with every road open.
pub fn Traffic.reopened(self) -> Traffic {
  claim identical(result.network, Network { town: @network.town })
  claim identical(result.flows, @flows) and identical(result.cars, @cars)

  network = Network { town: @network.town }
  prove every flow in @flows { serves(network, flow.group, flow.route) } by {
    group = network.town.groups[flow.group]
    routing.closure_only_bars_its_road(@network, flow.route, group.home, group.work)
  }

  Traffic { network, flows: @flows, cars: @cars }
}

// The time to show for one of a group's routes if nobody takes it: what it would take a driver who
// moved there alone. That depends on the roads that they're on already, so this is the longest.
pub fn Traffic.untaken_trip(self, group: Size, route: [Size]) -> Ticks {
  // The harm would be to call traffic settled, beside an empty route that looks quicker.
  claim if @is_settled() and serves(@network, group, route) {
    every flow in @flows {
      if flow.group == group and flow.drivers > 0 { @exact_trip(flow.route) <= result }
    }
  }

  var longest: Ticks = 0
  for flow in @flows {
    if flow.group != group or flow.drivers == 0 { continue }
    longest = max(longest, route.sum(lane => @lane_time_for(flow, lane)))
  }

  longest
}

// What a lane would take one of this flow's drivers, counting their own car.
fn Traffic.lane_time_for(self, flow: Flow, lane: Size) -> Ticks {
  claim result == @exact_lane_time(lane, if flow.route.has(lane) { 0 } else { 1 }) and result >= 0

  @network.town.lane_time(lane, if flow.route.has(lane) { @cars[lane] } else { @cars[lane] + 1 })
}

pub spec fn drivers_on(flows: [Flow], group: Int, route: [Size]) -> Int {
  flows.sum(flow => if flow.group == group and flow.route == route { flow.drivers } else { 0 })
}

// The one change from `before` to `after` is this switch.
pub spec fn is_switch(before: Traffic, switch: Switch, after: Traffic) -> Bool {
  // The switcher's trip is strictly shorter, in the traffic as it is after the switch.
  gains = switch.before == before.exact_trip(switch.left)
    and switch.after == after.exact_trip(switch.joined)
    and switch.after < switch.before

  // No other route would have been quicker for them.
  is_quickest = every other: Route {
    if serves(before.network, switch.group, other) {
      switch.after <= before.trip_if_moved(switch.left, other)
    }
  }

  // Nobody else moves.
  is_alone = every group: Size {
    every route: Route {
      left = one_if(group == switch.group and route == switch.left)
      joined = one_if(group == switch.group and route == switch.joined)
      drivers_on(after.flows, group, route)
        == drivers_on(before.flows, group, route) - left + joined
    }
  }

  identical(after.network, before.network) and gains and is_quickest and is_alone
}

// No lane has gained or lost more than this many cars.
pub spec fn is_within(before: Traffic, most: Int, after: Traffic) -> Bool {
  after.cars.size == before.cars.size
    and every lane, cars in after.cars { -most <= cars - before.cars[lane] <= most }
}

// Moves one driver, drawn from all those who can gain, to their quickest route. Returns none if
// there's no such driver.
pub fn Traffic.switch_one(edit self, edit rng: random.Rng) -> Switch? {
  claim identical(@network, old @network)
  claim terminates
  claim (result is none) == (old self).is_settled()
  claim if result is none { identical(self, old self) }
  claim if result is some(switch) { is_switch(old self, switch, self) }
  claim if result is not none { @potential() < (old self).potential() }
  claim is_within(old self, 1, self)

  (index, switch) = try @find_switch(edit rng)
  spec earlier = self
  @move_driver(index, switch.joined)
  proof potential_falls(earlier, earlier.flows[index], switch, self)
  prove every lane in switch.joined {
    @exact_lane_time(lane, 0)
      == earlier.exact_lane_time(lane, if switch.left.has(lane) { 0 } else { 1 })
  }

  switch
}

// Asks drivers at random until one can gain, and returns their flow's index too. One driver answers
// for a whole flow.
fn Traffic.find_switch(self, edit rng: random.Rng) -> (Size, Switch)? {
  claim if result is none { @is_settled() }
  claim if result is some((index, switch)) {
    index < @flows.size and @flows[index].drivers > 0 and @is_gain(@flows[index], switch)
  }

  var unasked = @flows.map(flow => flow.drivers)
  while draw(unasked, edit rng) is some(index) {
    decreases unasked.sum()
    invariant every at, flow in @flows {
      unasked[at] == flow.drivers or (unasked[at] == 0 and @is_content(flow))
    }

    if @best_switch(@flows[index]) is some(switch) { return (index, switch) }
    unasked[index] = 0
  }

  none
}

// Draws an index with odds in proportion to its count, or none if every count is 0.
fn draw(counts: [Size], edit rng: random.Rng) -> Size? {
  claim if result is some(index) { index < counts.size and counts[index] > 0 }
  claim if result is none {
    every count in counts { count == 0 }
  }

  if counts.all(count => count == 0) { return none }
  var ticket = rng.below(counts.sum())
  for index, count in counts {
    if ticket < count { return index }
    ticket -= count
  }

  panic("the ticket is below the sum of the counts")
}

spec fn Traffic.is_gain(self, flow: Flow, switch: Switch) -> Bool {
  switch.group == flow.group
    and switch.left == flow.route
    and serves(@network, flow.group, switch.joined)
    and switch.before == @exact_trip(flow.route)
    and switch.after == @trip_if_moved(flow.route, switch.joined)
    and switch.after < switch.before
    and every other: Route {
      if serves(@network, flow.group, other) { switch.after <= @trip_if_moved(flow.route, other) }
    }
}

// The best that one driver of this flow can do alone, or none if no route is strictly quicker.
fn Traffic.best_switch(self, flow: Flow) -> Switch? {
  proved require serves(@network, flow.group, flow.route)
  claim if result is some(switch) { @is_gain(flow, switch) } else { @is_content(flow) }

  times = List.filled_by(@cars.size, lane => @lane_time_for(flow, lane))
  prove every other: Route {
    if serves(@network, flow.group, other) {
      routing.length(other, times) == @trip_if_moved(flow.route, other)
    }
  }

  group = @network.town.groups[flow.group]
  way = @network.quickest(group.home, group.work, times) else panic("the driver has a route")
  before = @trip(flow.route)
  if way.time >= before { return none }
  Switch { group: flow.group, left: flow.route, joined: way.route, before, after: way.time }
}

fn Traffic.move_driver(edit self, from: Size, route: [Size]) {
  proved require from < @flows.size and @flows[from].drivers > 0
  proved require serves(@network, @flows[from].group, route)
  spec mover = (old @flows)[from]
  claim identical(@network, old @network)
  claim every lane, cars in @cars {
    cars == (old @cars)[lane] - one_if(mover.route.has(lane)) + one_if(route.has(lane))
  }

  claim every group: Size {
    every other: Route {
      drivers_on(@flows, group, other)
        == drivers_on(old @flows, group, other)
          - one_if(group == mover.group and other == mover.route)
          + one_if(group == mover.group and other == route)
    }
  }

  for lane, edit cars in @cars {
    if @flows[from].route.has(lane) { cars -= 1 }
    if route.has(lane) { cars += 1 }
  }

  group = @flows[from].group
  @flows[from].drivers -= 1
  add_drivers(edit @flows, group, route, 1)
}

fn add_drivers(edit flows: List<Flow>, group: Size, route: [Size], drivers: Size) {
  claim every flow in flows {
    (flow.group == group and flow.route == route)
      or any earlier in old flows { earlier.group == flow.group and earlier.route == flow.route }
  }

  claim every other: Size {
    members(flows, other) == members(old flows, other) + if other == group { drivers } else { 0 }
  }

  claim every other: Size {
    every way: Route {
      drivers_on(flows, other, way)
        == drivers_on(old flows, other, way)
          + if other == group and way == route { drivers } else { 0 }
    }
  }

  if flows.find_where(flow => flow.group == group and flow.route == route) is some(to) {
    flows[to].drivers += drivers
  } else {
    flows.push(Flow { group, route, drivers })
  }
}

spec fn one_if(condition: Bool) -> Int {
  if condition { 1 } else { 0 }
}
