// Closes each road in turn, and finds the one that does most harm by being open.
import ./mornings { Habits, Run }
import ./routing { Network, Route }
import ./town { Town }
import ./traffic { CutOff, Flow, Traffic, drivers_on, is_cut_off, members, serves }

// What closing a road leads to. `in_use` is whether anybody takes the road in settled traffic while
// it's open.
pub data Closure { in_use: Bool, outcome: Outcome }

pub type Outcome = cuts_off(group: Size) | settles(traffic: Traffic, morning: Size)

// Which road is worth showing, and why.
pub type Verdict = harmful(road: Size) | least_missed(road: Size) | none_can_close

// `closures` has an item for each road.
pub data Study { open: Run, closures: List<Closure>, verdict: Verdict }

pub fn Study.of(town: Frozen<Town>, habits: Habits) -> Study {
  claim terminates

  // A map is refused just when some group has no route with every road open, and that group is
  // named.
  claim fails == any group in 0..town.groups.size { is_cut_off(Network { town }, group) }
  claim if fails {
    fails CutOff(cut_off) and is_cut_off(Network { town }, cut_off.group)
  }

  claim if succeeds {
    identical(result.open.settled().network, Network { town })
      and result.open.pace == habits.pace
      and result.open.mornings[0].traffic.takes_fewest_roads()
      and result.closures.size == town.roads.size
      and every road, closure in result.closures {
        is_outcome(closure.outcome, town, road, habits)
          and closure.in_use == is_in_use(result.open.settled(), road)
      }
      and is_fair(result.verdict, result.open.settled(), result.closures)
  }

  open = Run.until_settled(Network { town }, habits)
  var closures = List<Closure>()
  for road in 0..town.roads.size {
    invariant closures.size == road

    closures.push(Closure {
      in_use: is_in_use(open.settled(), road),
      outcome: close(town, road, habits),
    })
  }

  verdict = judge(open.settled(), closures)
  Study { open, closures, verdict }
}

// The road that the verdict names, and the settled traffic without it.
pub fn Study.compared(self) -> (Size, Traffic)? {
  :harmful(road) | :least_missed(road) = @verdict else return none
  :settles(closed, _) = @closures[road].outcome else panic("a verdict's road can be closed")
  (road, closed)
}

// The blamed road, if the traffic without it would stay settled with it open. The open town then
// has a quicker way to be settled than the one that its run found.
pub fn Study.blamed_by_luck(self) -> Size? {
  claim result
    == if @verdict is :harmful(road)
        and @closures[road].outcome is :settles(closed, _)
        and stays_settled(closed) {
          some(road)
        } else {
          none
        }

  (road, closed) = try @compared()
  if @verdict is :harmful(_) and not closed.reopened().can_anyone_gain() { road } else { none }
}

// No driver could gain alone by any route, even with every road open.
pub spec fn stays_settled(closed: Traffic) -> Bool {
  every flow in closed.flows {
    every other: Route {
      if flow.drivers > 0 and serves(Network { town: closed.network.town }, flow.group, other) {
        closed.exact_trip(flow.route) <= closed.trip_if_moved(flow.route, other)
      }
    }
  }
}

// The harm would be to blame a road with no warning, though nobody would go back to it.
pub proof fn somebody_would_go_back(closed: Traffic) {
  require closed.is_settled(), not stays_settled(closed)
  claim any flow in closed.flows {
    flow.drivers > 0 and any other: Route {
      serves(Network { town: closed.network.town }, flow.group, other)
        and closed.network.takes_closed_road(other)
        and closed.trip_if_moved(flow.route, other) < closed.exact_trip(flow.route)
    }
  }

  prove every group in closed.network.town.groups {
    every other: Route {
      if Network { town: closed.network.town }.leads(other, group.home, group.work) {
        closed.network.leads(other, group.home, group.work)
          or closed.network.takes_closed_road(other)
      }
    }
  } by {
    // Any route that avoids the road was there all along, and nobody could gain by it then.
    routing.closure_only_bars_its_road(closed.network, other, group.home, group.work)
  }
}

// A closure has a trip time only if everyone got to work without the road, in the settled traffic
// that a whole run ended with. It's ruled out only if somebody really has no route.
pub spec fn is_outcome(outcome: Outcome, town: Frozen<Town>, road: Size, habits: Habits) -> Bool {
  network = Network { town, closed: road }
  match outcome {
    :cuts_off(group) => is_cut_off(network, group)
    :settles(settled, morning) => identical(settled.network, network)
      and settled.is_settled()
      and any run: Run {
        run.pace == habits.pace
          and run.mornings[0].traffic.takes_fewest_roads()
          and ends_with(run, settled, morning)
      }
  }
}

// A run's mornings are counted from 1 here, as the report counts them.
spec fn ends_with(run: Run, traffic: Traffic, morning: Int) -> Bool {
  run.mornings.size == morning and identical(run.mornings[morning - 1].traffic, traffic)
}

fn close(town: Frozen<Town>, road: Size, habits: Habits) -> Outcome {
  claim is_outcome(result, town, road, habits)

  run = Run.until_settled(Network { town, closed: road }, habits) catch cut_off {
    return :cuts_off(cut_off.group)
  }

  :settles(run.settled(), run.mornings.size)
}

fn is_in_use(open: Traffic, road: Int) -> Bool {
  claim result
    == any lane, cars in open.cars { cars > 0 and open.network.town.lanes[lane].road == road }

  for lane, cars in open.cars {
    if cars > 0 and open.network.town.lanes[lane].road == road { return true }
  }

  false
}

// The total of all trips without a road, if that road could be blamed. One that nobody uses can't
// be: its closure may settle differently, but the traffic with it open has settled without it too.
spec fn rival_total(closures: [Closure], road: Int) -> Int? {
  if not (0 <= road < closures.size and closures[road].in_use) { return none }
  if closures[road].outcome is :settles(settled, _) { settled.exact_total() } else { none }
}

pub spec fn is_fair(verdict: Verdict, open: Traffic, closures: [Closure]) -> Bool {
  match verdict {
    :harmful(road) => best_total(closures, road) is some(total) and total < open.exact_total()
    :least_missed(road) => best_total(closures, road) is some(total) and total >= open.exact_total()
    :none_can_close => every road in 0..closures.size { rival_total(closures, road) is none }
  }
}

// The total without this road, unless another closure beats it, or an earlier one ties.
spec fn best_total(closures: [Closure], road: Int) -> Int? {
  total = try rival_total(closures, road)
  is_beaten = any other in 0..closures.size {
    rival_total(closures, other) is some(rival)
      and (rival < total or (rival == total and other < road))
  }

  if is_beaten { none } else { total }
}

// Of roads that tie, the first in the map is chosen.
fn judge(open: Traffic, closures: [Closure]) -> Verdict {
  claim is_fair(result, open, closures)

  var best: (Size, i128)? = none
  for road, closure in closures {
    invariant if best is some((chosen, least)) {
      rival_total(closures, chosen) is some(total) and total == least and chosen < road
    }

    invariant every done in 0..road {
      if rival_total(closures, done) is some(total) {
        best is some((chosen, least)) and (least < total or (least == total and chosen <= done))
      }
    }

    if closure.in_use and closure.outcome is :settles(settled, _) {
      total = settled.total()
      if best is some((_, least)) and least <= total { continue }
      best = (road, total)
    }
  }

  (road, total) = best else return :none_can_close
  if total < open.total() { :harmful(road) } else { :least_missed(road) }
}

// Whichever route a driver of a group has in `open`, and whichever they'd have in `closed`, the
// first takes longer. A group's drivers are interchangeable, so its luckiest in the one has to lose
// to its unluckiest in the other.
pub spec fn is_everyone_slower(open: Traffic, closed: Traffic) -> Bool {
  every group: Size {
    every with_road: Route {
      every without: Route {
        if drivers_on(open.flows, group, with_road) > 0
            and drivers_on(closed.flows, group, without) > 0 {
          open.exact_trip(with_road) > closed.exact_trip(without)
        }
      }
    }
  }
}

// Whether every single commuter's trip is longer in `open` than in `closed`.
pub fn slows_everyone(open: Traffic, closed: Traffic) -> Bool {
  claim result == is_everyone_slower(open, closed)

  open.flows.all(with_road => closed.flows.all(without => {
    with_road.group != without.group
      or with_road.drivers == 0
      or without.drivers == 0
      or open.trip(with_road.route) > closed.trip(without.route)
  }))
}

// The time that one group's drivers spend on their trips between them, in ticks.
pub spec fn group_total(traffic: Traffic, flows: [Flow], group: Int) -> Int {
  flows.sum(flow => {
    if flow.group == group { flow.drivers * traffic.exact_trip(flow.route) } else { 0 }
  })
}

// The harm would be to tell a class that a road slows everyone, while some group is no worse off.
pub proof fn every_group_loses(open: Traffic, closed: Traffic, group: Size) {
  require identical(open.network.town, closed.network.town), group < open.network.town.groups.size
  require is_everyone_slower(open, closed)
  claim group_total(open, open.flows, group) > group_total(closed, closed.flows, group)

  // Each trip without the road is below all of those with it, and so it's below their average.
  size = open.network.town.groups[group].size
  average = group_total(open, open.flows, group) / size
  prove every without in closed.flows {
    if without.group == group and without.drivers > 0 { closed.exact_trip(without.route) < average }
  } by {
    trip = closed.exact_trip(without.route)
    prove drivers_on(closed.flows, group, without.route) > 0
    group_total_is_bounded(open, open.flows, group, trip + 1)
  }

  group_total_is_bounded(closed, closed.flows, group, average - 1)
}

// A bound on each of a group's trips is a bound on their total.
proof fn group_total_is_bounded(traffic: Traffic, flows: [Flow], group: Int, bound: Int) {
  spec is_floor = every flow in flows {
    if flow.group == group and flow.drivers > 0 { traffic.exact_trip(flow.route) >= bound }
  }

  spec is_ceiling = every flow in flows {
    if flow.group == group and flow.drivers > 0 { traffic.exact_trip(flow.route) <= bound }
  }

  claim if is_floor {
    group_total(traffic, flows, group) >= bound * members(flows, group)
  }

  claim if is_ceiling {
    group_total(traffic, flows, group) <= bound * members(flows, group)
  }

  if flows.size > 0 {
    group_total_is_bounded(traffic, flows[..flows.size - 1], group, bound)
  }
}
