// What drivers do on the morning when their road closes.
part of traffic

// No driver's route takes the road that's closed in this network.
pub spec fn Traffic.avoids_closed_road(self, network: Network) -> Bool {
  every flow in @flows {
    flow.drivers == 0 or not network.takes_closed_road(flow.route)
  }
}

// How many drivers take a road, in either direction.
pub fn Traffic.drivers_using(self, road: Size) -> Int {
  claim (result == 0) == @avoids_closed_road(Network { town: @network.town, closed: road })

  without = Network { town: @network.town, closed: road }
  @flows.sum(flow => if without.bars(flow.route) { flow.drivers } else { 0 })
}

// How many of a group's drivers have a route that takes the closed road.
spec fn displaced(flows: [Flow], network: Network, group: Int) -> Int {
  flows.sum(flow => {
    if flow.group == group and network.takes_closed_road(flow.route) { flow.drivers } else { 0 }
  })
}

// How many of a group's drivers have this route, and can keep it.
spec fn staying(flows: [Flow], network: Network, group: Int, route: [Size]) -> Int {
  if network.takes_closed_road(route) { 0 } else { drivers_on(flows, group, route) }
}

// No open route is quicker for this group, by this morning's times and with no cars added.
spec fn Traffic.is_detour(self, network: Network, group: Int, detour: [Size]) -> Bool {
  serves(network, group, detour) and every other: Route {
    if serves(network, group, other) { @exact_trip(detour) <= @exact_trip(other) }
  }
}

// Each group's displaced drivers have all moved to one detour, and nobody else has moved.
pub spec fn is_diversion(before: Traffic, after: Traffic) -> Bool {
  any detours: List<Route> {
    detours.size == before.network.town.groups.size
      and before.has_taken(detours, after.network, after.flows)
  }
}

// `detours` has a route for each group that has been diverted so far.
spec fn Traffic.has_taken(self, detours: [Route], network: Network, flows: [Flow]) -> Bool {
  are_quickest = every group, detour in detours { @is_detour(network, group, detour) }
  are_alone = every group: Size {
    every route: Route {
      is_joined = group < detours.size and route == detours[group]
      drivers_on(flows, group, route)
        == staying(@flows, network, group, route)
          + if is_joined { displaced(@flows, network, group) } else { 0 }
    }
  }

  are_quickest and are_alone
}

// The traffic once this road has closed. Its drivers all go by this morning's times, so a group's
// take the same detour, however full that makes it.
pub fn Traffic.diverted(self, road: Size) -> Traffic {
  proved require @network.closed is none
  spec without = Network { town: @network.town, closed: road }
  claim terminates
  claim if succeeds {
    identical(result.network, without) and is_diversion(self, result)
  }

  // The harm would be for traffic to stir because an empty road has closed.
  claim if succeeds and @avoids_closed_road(without) {
    identical(result.cars, @cars) and if @is_settled() { result.is_settled() }
  }

  // It fails just when some group has no route, and names the first.
  claim fails == any group in 0..@network.town.groups.size { is_cut_off(without, group) }
  claim if fails {
    fails CutOff(cut_off)
      and is_cut_off(without, cut_off.group)
      and every group in 0..cut_off.group { not is_cut_off(without, group) }
  }

  network = Network { town: @network.town, closed: road }
  var flows = @undisturbed(network)
  spec kept = flows
  spec var detours = List<Route>()
  for index in 0..network.town.groups.size {
    invariant detours.size == index and @has_taken(detours, network, flows)
    invariant if @avoids_closed_road(network) { identical(flows, kept) }
    invariant every other: Size {
      members(flows, other)
        == members(@flows, other)
          - if other < index { 0 } else { displaced(@flows, network, other) }
    }

    detour = @detour(network, index) else fail CutOff { group: index }
    drivers = @flows.sum(flow => {
      if flow.group == index and network.bars(flow.route) { flow.drivers } else { 0 }
    })

    if drivers > 0 { add_drivers(edit flows, index, detour, drivers) }
    spec detours = detours + [detour]
  }

  cars = List.filled_by(network.town.lanes.size, lane => count_users(flows, lane))
  closed = Traffic { network, flows, cars }
  prove if @avoids_closed_road(without) and @is_settled() { closed.is_settled() } by {
    fewer_choices_stay_settled(self, closed)
  }

  closed
}

// The flows whose routes are still open in this network.
fn Traffic.undisturbed(self, network: Network) -> List<Flow> {
  proved require identical(@network, Network { town: network.town })
  claim every flow in result { @flows.has(flow) and serves(network, flow.group, flow.route) }
  claim every group: Size {
    every route: Route {
      drivers_on(result, group, route) == staying(@flows, network, group, route)
    }
  }

  claim every group: Size {
    members(result, group) == members(@flows, group) - displaced(@flows, network, group)
  }

  claim if @avoids_closed_road(network) {
    every lane: Size { users(result, lane) == users(@flows, lane) }
  }

  prove every flow in @flows {
    network.takes_closed_road(flow.route) or serves(network, flow.group, flow.route)
  } by {
    group = network.town.groups[flow.group]
    routing.closure_only_bars_its_road(network, flow.route, group.home, group.work)
  }

  @flows.filter(flow => not network.bars(flow.route))
}

// Returns none if the group has no route in this network.
fn Traffic.detour(self, network: Network, group: Size) -> Route? {
  proved require identical(network.town, @network.town), group < network.town.groups.size
  claim terminates
  claim if result is some(route) {
    @is_detour(network, group, route)
  } else {
    is_cut_off(network, group)
  }

  ends = network.town.groups[group]
  times = List.filled_by(@cars.size, lane => @lane_time(lane))
  prove every other: Route {
    if serves(network, group, other) { routing.length(other, times) == @exact_trip(other) }
  }

  network.quickest(ends.home, ends.work, times)?.route
}

// If the same cars are on the same roads, a closure only takes away routes that nobody wanted.
proof fn fewer_choices_stay_settled(open: Traffic, closed: Traffic) {
  require identical(open.network, Network { town: closed.network.town }), open.is_settled()
  require identical(closed.cars, open.cars), every flow in closed.flows { open.flows.has(flow) }
  claim closed.is_settled()

  prove every group in closed.network.town.groups {
    every other: Route {
      if closed.network.leads(other, group.home, group.work) {
        open.network.leads(other, group.home, group.work)
      }
    }
  } by {
    routing.closure_only_bars_its_road(closed.network, other, group.home, group.work)
  }
}
