// The list below each map: the main routes, each with a color, its drivers and its trip time.
import markup
import vectors { vec2 }
import ./fitting { helvetica_width, join_into_lines }
import ./minutes { rounded }
import ./names { Names }
import ./routing { Route }
import ./svg { Font }
import ./town { Town }
import ./traffic { Traffic }

// None of these is a red or an amber, which are for delays.
const colors: List<Text> = [
  "#2563eb", "#059669", "#9333ea", "#0f172a", "#ec4899", "#22b8e6", "#84b316",
]

const other_color = "#78716c"
const line_height = 22.0
const row_font = Font { size: 13 }

// How far a row's name begins from its left edge, and its number of drivers ends from the right.
const name_indent = 24.0
const drivers_indent = 96.0
const name_gap = 10.0

// A route keeps its row and its color on every morning, in both panels. `names` has the lines of
// each route's name.
pub data Board { routes: List<Route>, names: List<List<Text>>, has_others: Bool, width: F64 }

// Lists the routes that matter most: the busiest in settled traffic, and then on the way there.
pub fn Board.of(settled: [Traffic], shown: [Traffic], width: F64) -> Board {
  var ranks = Map<Route, (Int, Int)>()
  for traffic in shown {
    for flow in traffic.flows {
      if flow.drivers == 0 { continue }
      edit rank = ranks.get_or_insert(flow.route, (0, 0))
      rank = (settled.sum(end => drivers_on(end, flow.route)), max(rank.1, flow.drivers))
    }
  }

  ranked = ranks.entry_list().sorted_by(entry => (-entry.value.0, -entry.value.1))
  routes = ranked.first_items(colors.size).map(entry => entry.key)
  town = settled[0].network.town

  // No row can have more drivers than the town has, and all digits are as wide.
  room = width
    - name_indent
    - name_gap
    - helvetica_width("{town.commuters().with_commas()} drivers", row_font)
    - drivers_indent
  prefix_width = max(helvetica_width("→ ", row_font), helvetica_width("by ", row_font))
  short = Names.of(town).cut_to_width(row_font, room - prefix_width)
  Board {
    routes,
    names: routes.map(route => join_into_lines(steps(town, short, route, room), row_font, room)),
    has_others: ranked.size > colors.size,
    width,
  }
}

fn drivers_on(traffic: Traffic, route: Route) -> Int {
  traffic.flows.sum(flow => if flow.route == route { flow.drivers } else { 0 })
}

pub fn Board.color(self, route: Route) -> Text {
  if @routes.find(route) is some(row) { colors[row] } else { other_color }
}

pub fn Board.height(self) -> F64 {
  line_height * F64(@names.sum(lines => lines.size) + if @has_others { 1 } else { 0 })
}

pub fn Board.draw(self, traffic: Traffic) -> Html {
  town = traffic.network.town
  var rows = List.filled_by(@routes.size, row => Row {
    name: @names[row],
    color: colors[row],
    drivers: drivers_on(traffic, @routes[row]),
    trip: trip_words(traffic, @routes[row]),
  })

  if @has_others {
    drivers = town.commuters() - rows.sum(row => row.drivers)
    rows.push(Row { name: ["Other routes"], color: other_color, drivers, trip: "" })
  }

  var parts = List<Html>(), top = 0.0
  for row in rows {
    parts.push(svg.placed(vec2(0.0, top), row.draw(@width, town.commuters())))
    top += row.height()
  }

  Html.join(parts)
}

fn trip_words(traffic: Traffic, route: Route) -> Text {
  if not route.all(lane => traffic.network.is_open(lane)) { return "closed" }
  time = if drivers_on(traffic, route) > 0 {
    traffic.trip(route)
  } else {
    traffic.untaken_trip(traffic.network.town.group_on(route), route)
  }

  "{rounded(traffic.in_minutes(time))} min"
}

data Row { name: List<Text>, color: Text, drivers: Int, trip: Text }

fn Row.height(self) -> F64 { line_height * F64(@name.size) }

// The bar behind a row is its share of all the commuters.
fn Row.draw(self, width: F64, commuters: Int) -> List<Html> {
  font = Font { ..row_font, color: if @drivers == 0 { "#8b93a0" } else { svg.ink } }
  bar_size = vec2(width * F64(@drivers) / F64(commuters), @height() - 2.0)
  bar = svg.rect(vec2(0.0, 0.0), bar_size, 4, @color)
  lines = List.filled_by(@name.size, line => {
    svg.text(vec2(name_indent, 14.5 + line_height * F64(line)), font, @name[line])
  })

  [
    "<g opacity=\"0.16\">{bar}</g>",
    svg.rect(vec2(6.0, 5.0), vec2(10.0, 10.0), 5, @color),
    Html.join(lines),
    svg.text(
      vec2(width - drivers_indent, 14.5),
      Font { ..font, anchor: :end },
      @drivers.with_noun("driver", "drivers"),
    ),
    svg.text(vec2(width - 6.0, 14.5), Font { ..font, is_bold: true, anchor: :end }, @trip),
  ]
}

// Names a route by its places, and by a road only where there's a choice of them. No step is
// left out, since any may be the one that tells it from another route. Each part fits in `room`.
fn steps(town: Town, short: Names, route: Route, room: F64) -> List<Text> {
  var found: List<Text> = [isolated(short.places[town.lanes[route[0]].from])]
  for id in route {
    lane = town.lanes[id]
    var step: List<Text> = ["→ {isolated(short.places[lane.to])}"]
    if town.lanes.count(other => other.from == lane.from and other.to == lane.to) > 1 {
      step.push("by {isolated(short.roads[lane.road])}")
    }

    found.append(join_into_lines(step, row_font, room))
  }

  found
}

// A viewer would read right-to-left names as one phrase, and turn the route around. Between these
// invisible marks, a name has its own direction and no effect on its neighbors. A map can't have
// such marks of its own.
fn isolated(name: Str) -> Text {
  if name.chars.any(c => is_right_to_left(c)) { "\u{2068}{name}\u{2069}" } else { name }
}

// Unicode keeps these blocks for right-to-left alphabets and their digits.
fn is_right_to_left(c: Char) -> Bool {
  c is '\u{590}'..='\u{8ff}' | '\u{fb1d}'..='\u{fdff}' | '\u{fe70}'..='\u{fefc}'
    | '\u{10800}'..='\u{10fff}' | '\u{1e800}'..='\u{1efff}'
}
