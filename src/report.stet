// The study's findings, in words and tables.
import unicode
import ./minutes { difference, rounded }
import ./mornings { Habits, Pace }
import ./study { Closure, Study }
import ./town { Town }
import ./traffic { Traffic }

pub fn text(found: Study, habits: Habits) -> Text {
  open = found.open.settled()
  town = open.network.town
  var sections: List<Text> = [
    heading(town, habits.pace),
    "With every road open, traffic settles on morning {found.open.mornings.size.with_commas()}:\n{routes_table(open)}",
    "With each road closed in turn:\n{closures_table(found)}",
  ]

  if found.compared() is some((road, closed)) {
    sections.push("With {town.roads[road].name} closed:\n{routes_table(closed)}")
  }

  sections.push("{finding(found)}\n")
  body = sections.join("\n")
  if warning(found) is some(sentence) { "{body}{sentence}\n" } else { body }
}

pub fn heading(town: Town, pace: Pace) -> Text {
  "{town.title}\n{town.commuters().with_noun("commuter", "commuters")}, with up to {pace.with_noun("switch", "switches")} a morning. Times are in minutes.\n"
}

// The study's conclusion in a sentence, for the report and the picture.
pub fn finding(found: Study) -> Text {
  (road, closed) = found.compared()
    else return "No road is to blame: each one in use is somebody's only way to work."

  open = found.open.settled()
  name = open.network.town.roads[road].name
  gap = average_gap(open, closed)
  if found.verdict is :harmful(_) {
    who = if study.slows_everyone(open, closed) {
      "slows everyone"
    } else {
      "does more harm than good"
    }

    "{name} {who}: the average trip is {gap} minutes longer while it's open."
  } else if closed.total() == open.total() {
    "No road is to blame. {name} is missed least: closing it leaves the average trip the same."
  } else {
    "No road is to blame. {name} is missed least: closing it adds {gap} minutes to the average trip."
  }
}

// The sentence that goes under a finding that may be luck, for the report and the picture.
pub fn warning(found: Study) -> Text? {
  road = try found.blamed_by_luck()
  name = found.open.settled().network.town.roads[road].name
  "That may be luck: if {name} opened again, no driver could gain by taking it."
}

pub fn routes_table(traffic: Traffic) -> Text {
  town = traffic.network.town
  var rows: List<List<Text>> = [["Journey", "Drivers", "Trip", "Route"]]
  for flow in traffic.flows.sorted_by(flow => (flow.group, -flow.drivers)) {
    if flow.drivers == 0 { continue }
    trip = rounded(traffic.in_minutes(traffic.trip(flow.route)))
    rows.push([
      town.journey(flow.group),
      flow.drivers.with_commas(),
      trip,
      town.road_names(flow.route),
    ])
  }

  rows.push(["Average", "", rounded(traffic.average())])
  indented_table(rows, [:left, :right, :right])
}

fn closures_table(found: Study) -> Text {
  open = found.open.settled()
  var rows: List<List<Text>> = [["Road", "Average", "Change", "Settled on"]]
  for road, closure in found.closures {
    rows.push([open.network.town.roads[road].name] + closure_cells(closure, open))
  }

  indented_table(rows, [:left, :right, :right])
}

fn closure_cells(closure: Closure, open: Traffic) -> List<Text> {
  match closure.outcome {
    :cuts_off(group) => ["-", "-", "-", "cuts off {open.network.town.journey(group)}"]
    :settles(closed, morning) => [
      rounded(closed.average()),
      change(open, closed),
      "morning {morning.with_commas()}",
      if closure.in_use { "" } else { unused_note(open, closed) },
    ]
  }
}

// Closing a road that nobody uses takes nothing from anybody, so any change only means that the two
// runs settled differently.
fn unused_note(open: Traffic, closed: Traffic) -> Text {
  if closed.total() == open.total() { return "unused when open" }
  "unused when open, so the change is luck"
}

fn change(open: Traffic, closed: Traffic) -> Text {
  if closed.total() == open.total() { return "none" }
  direction = if closed.total() < open.total() { "shorter" } else { "longer" }
  "{average_gap(open, closed)} {direction}"
}

fn average_gap(open: Traffic, closed: Traffic) -> Text {
  difference(open.in_minutes(closed.average_ticks() - open.average_ticks()))
}

pub fn indented_table(rows: [List<Text>], alignments: [unicode.Align]) -> Text {
  unicode.format_table(rows, alignments).lines().map(line => "  {line.trim_end()}\n").join("")
}
