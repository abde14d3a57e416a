// Opens or closes one road on settled traffic, and lets it settle again.
import ./mornings { Habits, Run }
import ./routing { Network, Route }
import ./study { stays_settled }
import ./town { Town }
import ./traffic { CutOff, is_cut_off, is_diversion }

pub table Action | verb: Str | gerund: Str | otherwise: Str {
  open           | "opens"   | "Opening"   | "stays closed"
  close          | "closes"  | "Closing"   | "stays open"
}

// The first morning of `after` is the morning of the change.
pub data Change { action: Action, road: Size, before: Run, after: Run }

pub fn Change.of(town: Frozen<Town>, action: Action, road: Size, habits: Habits) -> Change {
  spec open = Network { town }
  spec without = Network { town, closed: road }
  claim terminates

  // It's refused just when some group has no route without the road, and that group is named.
  claim fails == any group in 0..town.groups.size { is_cut_off(without, group) }
  claim if fails { fails CutOff(cut_off) and is_cut_off(without, cut_off.group) }

  claim if succeeds {
    result.action == action
      and result.road == road
      and result.before.pace == habits.pace
      and result.after.pace == habits.pace
      and result.before.mornings[0].traffic.takes_fewest_roads()
  }

  // When a road opens, everybody keeps their route. Nobody ever moves unless somebody can gain.
  claim if succeeds and action == :open {
    identical(result.before.settled().network, without)
      and every morning in result.after.mornings { identical(morning.traffic.network, open) }
      and identical(result.after.mornings[0].traffic.flows, result.before.settled().flows)
      and (result.after.mornings.size == 1) == stays_settled(result.before.settled())
  }

  // When it closes, its drivers are diverted. If it had none, nobody ever moves.
  claim if succeeds and action == :close {
    identical(result.before.settled().network, open)
      and every morning in result.after.mornings { identical(morning.traffic.network, without) }
      and is_diversion(result.before.settled(), result.after.mornings[0].traffic)
      and if result.before.settled().avoids_closed_road(without) { result.after.mornings.size == 1 }
  }

  // Whoever has no route with every road open has none without this one.
  prove every group in town.groups {
    every route: Route {
      if without.leads(route, group.home, group.work) { open.leads(route, group.home, group.work) }
    }
  } by {
    routing.closure_only_bars_its_road(without, route, group.home, group.work)
  }

  closed: Size? = if action == :open { road } else { none }
  before = Run.until_settled(Network { town, closed }, habits)
  start = match action {
    :open => before.settled().reopened()
    :close => before.settled().diverted(road)
  }

  prove if action == :open { start.is_settled() == stays_settled(before.settled()) }

  Change { action, road, before, after: Run.starting_with(start, habits) }
}

// What the report calls the morning of the change. Numbers count from 1, and indexes from 0.
pub fn Change.morning_number(self) -> Size { @before.mornings.size + 1 }

pub fn Change.diverted_drivers(self) -> Int { @before.settled().drivers_using(@road) }
