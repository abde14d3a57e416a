// What opening or closing a road does to settled traffic, in words and tables.
import ./change { Change }
import ./minutes { Minutes, Ticks, difference, rounded }
import ./report { heading, indented_table, routes_table }
import ./study { slows_everyone }
import ./town { Town }
import ./traffic { Traffic }

pub fn text(changed: Change) -> Text {
  before = changed.before.settled()
  after = changed.after.settled()
  name = road_name(changed)
  start = match changed.action {
    :open => "{name} closed"
    :close => "every road open"
  }

  last = changed.morning_number() + changed.after.last_morning()
  sections: List<Text> = [
    heading(before.network.town, changed.before.pace),
    "With {start}, traffic settles on morning {changed.before.mornings.size.with_commas()}:\n{routes_table(before)}",
    "{name} {changed.action.verb} on morning {changed.morning_number().with_commas()}, and traffic settles on morning {last.with_commas()}:\n{routes_table(after)}",
    "Each journey's average trip:\n{journeys_table(before, after)}",
    "{conclusion(changed).join("\n")}\n",
  ]

  sections.join("\n")
}

// The report's last two lines, which the picture has too.
pub fn conclusion(changed: Change) -> List<Text> { [first_effect(changed), finding(changed)] }

fn road_name(changed: Change) -> Str {
  changed.before.settled().network.town.roads[changed.road].name
}

fn first_effect(changed: Change) -> Text {
  match changed.action {
    // Traffic had settled without the road, so the first switch can only be to a route that has it.
    :open => {
      first = changed.after.first_switch else return "No driver can gain by taking it."
      saving = changed.after.settled().in_minutes(first.before - first.after)
      "The first driver to take it saves {difference(saving)} minutes."
    }
    :close => {
      drivers = changed.diverted_drivers()
      if drivers == 0 { return "Nobody was using it." }
      average = rounded(changed.after.traffic_on(0).average())
      "It diverts {drivers.with_noun("driver", "drivers")}, and that morning's average trip is {average} minutes."
    }
  }
}

fn finding(changed: Change) -> Text {
  before = changed.before.settled()
  after = changed.after.settled()
  subject = "{changed.action.gerund} {road_name(changed)}"
  town = before.network.town
  (gap, direction) = shift(town, before.total(), after.total(), town.commuters())
    else return "{subject} leaves the average trip the same."

  everyone = if slows_everyone(after, before) {
    " Everyone is slower."
  } else if slows_everyone(before, after) {
    " Everyone is quicker."
  } else {
    ""
  }

  "{subject} makes the average trip {gap} minutes {direction}.{everyone}"
}

fn journeys_table(before: Traffic, after: Traffic) -> Text {
  town = before.network.town
  var rows: List<List<Text>> = [["Journey", "Before", "After", "Change"]]
  for index, group in town.groups {
    (earlier, later) = (before.journey_total(index), after.journey_total(index))
    rows.push([
      town.journey(index),
      rounded(per_driver(town, earlier, group.size)),
      rounded(per_driver(town, later, group.size)),
      if shift(town, earlier, later, group.size) is some((gap, direction)) {
        "{gap} {direction}"
      } else {
        "none"
      },
    ])
  }

  indented_table(rows, [:left, :right, :right, :right])
}

// How far these drivers' average trip has moved and which way, given the totals of their trips.
fn shift(town: Town, before: Ticks, after: Ticks, drivers: Int) -> (Text, Text)? {
  if after == before { return none }
  direction: Text = if after > before { "longer" } else { "shorter" }
  (difference(per_driver(town, after - before, drivers)), direction)
}

fn per_driver(town: Town, total: Ticks, drivers: Int) -> Minutes {
  town.in_minutes(total / drivers)
}
