// What drivers do on the morning when their road closes.
part of traffic

// How many drivers take a road, in either direction.
pub fn Traffic.drivers_using(self, road: Size) -> Int {
  without = Network { town: @network.town, closed: road }
  @flows.sum(flow => if without.bars(flow.route) { flow.drivers } else { 0 })
}

// The traffic once this road has closed. Its drivers all go by this morning's times, so a group's
// take the same detour, however full that makes it.
pub fn Traffic.diverted(self, road: Size) -> Traffic {
  network = Network { town: @network.town, closed: road }
  times = List.filled_by(@cars.size, lane => @lane_time(lane))
  var flows = @flows.filter(flow => not network.bars(flow.route))
  for index, group in network.town.groups {
    way = network.quickest(group.home, group.work, times) else fail CutOff { group: index }
    drivers = @flows.sum(flow => {
      if flow.group == index and network.bars(flow.route) { flow.drivers } else { 0 }
    })

    if drivers > 0 { add_drivers(edit flows, index, way.route, drivers) }
  }

  cars = List.filled_by(network.town.lanes.size, lane => count_users(flows, lane))
  Traffic { network, flows, cars }
}
