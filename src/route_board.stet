// The list below each map: the main routes, each with a color, its drivers and its trip time.
import markup
import unicode
import vectors { vec2 }
import ./layout { short_name }
import ./minutes { rounded }
import ./routing { Route }
import ./svg { Font }
import ./town { Town }
import ./traffic { Traffic }

// None of these is a red or an amber, which are for delays.
const colors: List<Text> = [
  "#2563eb", "#059669", "#9333ea", "#0f172a", "#ec4899", "#22b8e6", "#84b316",
]

const other_color = "#78716c"
const row_height = 22.0

// A route keeps its row and its color on every morning, in both panels.
pub data Board { routes: List<Route>, has_others: Bool }

// Lists the routes that matter most: the busiest in settled traffic, and then on the way there.
pub fn Board.of(settled: [Traffic], shown: [Traffic]) -> Board {
  var ranks = Map<Route, (Int, Int)>()
  for traffic in shown {
    for flow in traffic.flows {
      if flow.drivers == 0 { continue }
      edit rank = ranks.get_or_insert(flow.route, (0, 0))
      rank = (settled.sum(end => drivers_on(end, flow.route)), max(rank.1, flow.drivers))
    }
  }

  ranked = ranks.entry_list().sorted_by(entry => (-entry.value.0, -entry.value.1))
  Board {
    routes: ranked.first_items(colors.size).map(entry => entry.key),
    has_others: ranked.size > colors.size,
  }
}

fn drivers_on(traffic: Traffic, route: Route) -> Int {
  traffic.flows.sum(flow => if flow.route == route { flow.drivers } else { 0 })
}

pub fn Board.color(self, route: Route) -> Text {
  if @routes.find(route) is some(row) { colors[row] } else { other_color }
}

pub fn Board.height(self) -> F64 {
  row_height * F64(@routes.size + if @has_others { 1 } else { 0 })
}

pub fn Board.draw(self, traffic: Traffic, width: F64) -> Html {
  town = traffic.network.town
  var rows = @routes.map(route => Row {
    name: route_name(town, route),
    color: @color(route),
    drivers: drivers_on(traffic, route),
    trip: trip_words(traffic, route),
  })

  if @has_others {
    drivers = town.commuters() - rows.sum(row => row.drivers)
    rows.push(Row { name: "Other routes", color: other_color, drivers, trip: "" })
  }

  Html.join(List.filled_by(rows.size, index => {
    svg.placed(vec2(0.0, row_height * F64(index)), rows[index].draw(width, town.commuters()))
  }))
}

fn trip_words(traffic: Traffic, route: Route) -> Text {
  if not route.all(lane => traffic.network.is_open(lane)) { return "closed" }
  time = if drivers_on(traffic, route) > 0 {
    traffic.trip(route)
  } else {
    traffic.untaken_trip(traffic.network.town.group_on(route), route)
  }

  "{rounded(time)} min"
}

data Row { name: Text, color: Text, drivers: Int, trip: Text }

// The bar behind a row is its share of all the commuters.
fn Row.draw(self, width: F64, commuters: Int) -> List<Html> {
  font = Font { size: 13, color: if @drivers == 0 { "#8b93a0" } else { svg.ink } }
  bar = svg.rect(vec2(0.0, 0.0), vec2(width * F64(@drivers) / F64(commuters), 20.0), 4, @color)
  [
    "<g opacity=\"0.16\">{bar}</g>",
    svg.rect(vec2(6.0, 5.0), vec2(10.0, 10.0), 5, @color),
    svg.text(vec2(24.0, 14.5), font, unicode.truncate(@name, 52, "…")),
    svg.text(
      vec2(width - 96.0, 14.5),
      Font { ..font, anchor: :end },
      @drivers.with_noun("driver", "drivers"),
    ),
    svg.text(vec2(width - 6.0, 14.5), Font { ..font, is_bold: true, anchor: :end }, @trip),
  ]
}

// Names a route by its places, and by a road only where there's a choice of them.
fn route_name(town: Town, route: Route) -> Text {
  var name = short_name(town.places[town.lanes[route[0]].from].name)
  for id in route {
    lane = town.lanes[id]
    name.add(" → {short_name(town.places[lane.to].name)}")
    if town.lanes.count(other => other.from == lane.from and other.to == lane.to) > 1 {
      name.add(" by {town.roads[lane.road].name}")
    }
  }

  name
}
