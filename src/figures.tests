// Works out the figures that the report and the picture should show. Only who takes which route
// comes from the program, and the counts, times, rounding and choice of road are the model's own.
import ./model { Model, Parts, parts_per_minute }
import ./mornings { Habits, Run }
import ./routing { Network, Route }
import ./samples
import ./traffic { Flow, Switch }

// One morning of a model's run. Each of its flows has drivers.
pub data Day { plain: Model, closed: Size?, flows: List<Flow>, switches: Int, last_switch: Switch? }

pub fn days(plain: Model, closed: Size?, habits: Habits) -> List<Day> {
  run = Run.until_settled(Network { town: samples.read(plain.text()), closed }, habits)
  days_of(run, plain, closed)
}

pub fn days_of(run: Run, plain: Model, closed: Size?) -> List<Day> {
  run.mornings.map(morning => Day {
    plain,
    closed,
    flows: morning.traffic.flows.filter(flow => flow.drivers > 0),
    switches: morning.switches,
    last_switch: morning.last_switch,
  })
}

pub fn settled(plain: Model, closed: Size?, habits: Habits) -> Day {
  days(plain, closed, habits).last() else panic("a run has a first morning")
}

pub fn Day.cars(self, lane: Size) -> Int {
  @flows.filter(flow => flow.route.has(lane)).sum(flow => flow.drivers)
}

pub fn Day.drivers(self, route: Route) -> Int {
  @flows.filter(flow => flow.route == route).sum(flow => flow.drivers)
}

pub fn Day.lane_time(self, lane: Size) -> Parts { @plain.links()[lane].time(@cars(lane)) }

pub fn Day.trip(self, route: Route) -> Parts { route.sum(lane => @lane_time(lane)) }

// Moves one driver of a flow onto this route, and counts the cars again.
pub fn Day.trip_after_move(self, index: Size, route: Route) -> Parts {
  var moved = copy self
  moved.flows[index].drivers -= 1
  moved.flows.push(Flow { group: @flows[index].group, route, drivers: 1 })
  moved.trip(route)
}

// Tries this route with one driver of each flow that makes its journey.
pub fn Day.longest_if_joined(self, route: Route) -> Parts {
  links = @plain.links()
  var trips = List<Parts>()
  for index, flow in @flows {
    ends = @plain.groups()[flow.group]
    if (ends.home, ends.work) != (links[route[0]].from, links[route[route.size - 1]].to) {
      continue
    }

    trips.push(@trip_after_move(index, route))
  }

  trips.max() else panic("somebody makes that journey")
}

pub fn Day.commuters(self) -> Int { @plain.commuters.sum(line => line.size) }

// This goes lane by lane, where the program goes route by route.
pub fn Day.total(self) -> Parts {
  List.filled_by(@plain.links().size, lane => @lane_time(lane) * @cars(lane)).sum()
}

pub fn Day.average(self) -> Text { shown(@total(), among: @commuters()) }

pub fn Day.uses(self, road: Size) -> Bool {
  links = @plain.links()
  @flows.any(flow => flow.route.any(lane => links[lane].road == road))
}

// Of the roads in use that can be closed, the first of those that leave the least total.
pub fn chosen_road(plain: Model, habits: Habits) -> Size? {
  open = settled(plain, none, habits)
  List<Size>
    .filled_by(plain.roads.size, road => road)
    .filter(road => open.uses(road) and plain.cut_off(road) is none)
    .min_by(road => (settled(plain, road, habits).total(), road))
}

// A time, or an equal share of it, to the nearest hundredth. A half goes up.
pub fn shown(time: Parts, among: Int = 1) -> Text {
  hundredths = (Int(time) + parts_per_minute / 200 * among) / (parts_per_minute / 100 * among)
  "{(hundredths / 100).with_commas()}.{(hundredths % 100).zero_pad(2)}"
}

pub fn shown_gap(first: Parts, second: Parts, among: Int = 1) -> Text {
  gap = shown(max(first - second, second - first), among)
  if gap == "0.00" { "under 0.01" } else { gap }
}

fn finding(plain: Model, habits: Habits) -> Text {
  road = chosen_road(plain, habits)
    else return "No road is to blame: each one in use is somebody's only way to work."

  open = settled(plain, none, habits)
  closed = settled(plain, road, habits)
  gap = shown_gap(open.total(), closed.total(), open.commuters())
  if open.total() > closed.total() {
    who = if is_everyone_slower(open, closed) {
      "slows everyone"
    } else {
      "does more harm than good"
    }

    return "R{road} {who}: the average trip is {gap} minutes longer while it's open."
  }

  effect = if open.total() == closed.total() {
    "leaves the average trip the same"
  } else {
    "adds {gap} minutes to the average trip"
  }

  "No road is to blame. R{road} is missed least: closing it {effect}."
}

pub fn blamed_road(plain: Model, habits: Habits) -> Size? {
  road = try chosen_road(plain, habits)
  if settled(plain, road, habits).total() < settled(plain, none, habits).total() {
    road
  } else {
    none
  }
}

// The finding, and the warning under it if there is one. That goes by the warning's own words: it
// tries each driver on each route that takes the road.
pub fn conclusion(plain: Model, habits: Habits) -> List<Text> {
  lines: List<Text> = [finding(plain, habits)]
  road = blamed_road(plain, habits) else return lines
  closed = settled(plain, road, habits)
  links = plain.links()
  for index, flow in closed.flows {
    ends = plain.groups()[flow.group]
    for route in plain.routes(ends.home, ends.work, none) {
      if route.all(lane => links[lane].road != road) { continue }
      if closed.trip_after_move(index, route) < closed.trip(flow.route) { return lines }
    }
  }

  lines + ["That may be luck: if R{road} opened again, no driver could gain by taking it."]
}

// A town of a few drivers in which a road is blamed, with the warning or without it.
pub fn blaming_hamlet(seed: Int, habits: Habits, is_luck: Bool) -> Model {
  samples.hamlet_where(seed, plain => {
    blamed_road(plain, habits) is not none and (conclusion(plain, habits).size == 2) == is_luck
  })
}

pub fn is_everyone_slower(open: Day, closed: Day) -> Bool {
  for group in 0..open.plain.groups().size {
    luckiest = open.trips(group).min() else panic("a group has drivers")
    unluckiest = closed.trips(group).max() else panic("a group has drivers")
    if luckiest <= unluckiest { return false }
  }

  true
}

fn Day.trips(self, group: Size) -> List<Parts> {
  @flows.filter(flow => flow.group == group).map(flow => @trip(flow.route))
}

// A report's lines, with " | " between the cells of a table.
pub fn cells(report: Str) -> List<Text> {
  report.lines().map(line => {
    line.split_text("  ").map(cell => cell.trim()).filter(cell => not cell.is_empty()).join(" | ")
  })
}

pub fn journey(plain: Model, group: Size) -> Text {
  ends = plain.groups()[group]
  "{ends.home.letter} → {ends.work.letter}"
}

pub fn expected_routes(day: Day) -> List<Text> {
  links = day.plain.links()
  var lines: List<Text> = ["Journey | Drivers | Trip | Route"]
  for flow in day.flows.sorted_by(flow => (flow.group, -flow.drivers)) {
    roads = flow.route.map(lane => "R{links[lane].road}").join(", ")
    trip = shown(day.trip(flow.route))
    lines.push("{journey(day.plain, flow.group)} | {flow.drivers.with_commas()} | {trip} | {roads}")
  }

  lines + ["Average | {day.average()}", ""]
}
