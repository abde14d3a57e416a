// Rule 7 in NOTES.md. These tests play the picture, and compare all that it shows with the model
// that the report is compared with.
import ./change { Action }
import ./change_figures { Trial }
import ./figures { Day, shown }
import ./geometry { Point }
import ./model { Journey, Link, Model, ModelRoad, Parts, Spot, as_parts, parts_per_minute }
import ./mornings { Habits }
import ./picture
import ./routing { Route }
import ./samples { Paradox, Sketch, SmallHabits }
import ./screen { Panel, Row, Screen, dots_of, plots_of }
import ./study { Study }
import ./tracing
import ./viewer { Element }
import ./minutes { Minutes }

// What one panel should show. The report calls its first morning `first`, and `change` is the
// caption of its second, if a road changes then.
data Story { heading: Text, days: List<Day>, first: Size = 1, change: Text? = none }

fn stories(plain: Model, habits: Habits) -> List<Story> {
  open = figures.days(plain, none, habits)
  road = figures.chosen_road(plain, habits)
    else return [Story { heading: "Every road open", days: open }]

  [
    Story { heading: "R{road} open", days: open },
    Story { heading: "R{road} closed", days: figures.days(plain, road, habits) },
  ]
}

fn Story.day(self, morning: Size) -> read Day { @days[min(morning, @days.size - 1)] }

// The morning that the caption names, counted from the one that's called `first`.
fn Panel.morning(self, first: Size) -> Size {
  (_, some(rest)) = @caption().cut_text("orning ") else panic("it names no morning")
  Size((rest.cut(':').0.replace(",", "").to_int() else panic("it's not a number")) - first)
}

// Returns the mornings that the film shows.
fn check_film(plain: Model, habits: Habits) -> List<Size> {
  film = viewer.read(picture.draw(Study.of(samples.read(plain.text()), habits), habits))
  told = stories(plain, habits)
  conclusion = figures.conclusion(plain, habits)
  still = Screen.at(film, none)
  check_conclusion(still, conclusion)
  for moment in film.moments() { check_conclusion(Screen.at(film, moment), conclusion) }
  check_positions(still.panels, told)
  mornings = check_frames(film, told)
  longest = told.map(story => story.days.size).max() else panic("there's a panel")
  expect min(longest, 61) <= mornings.size <= min(longest, 62)
  mornings
}

// Checks the panels and the chart at every moment, and returns the mornings that they show.
fn check_frames(film: Element, told: [Story]) -> List<Size> {
  // A viewer that can't animate shows the settled traffic.
  still = Screen.at(film, none)
  expect still.chart == Screen.at(film, 0.99999).chart
  listed = listed_routes(still.panels[0], told[0].days[0].plain)
  check_busiest(listed, told)
  for index, story in told {
    check_panel(still.panels[index], story, story.days.size - 1, listed)
    check_looks_settled(still.panels[index].rows)
    check_map_looks_settled(still.panels[index].map.labels, story.day(story.days.size))
  }

  moments = film.moments()
  dots = List.filled_by(told.size, panel => dots_of(film, panel))
  var mornings = List<Size>(), strokes = List<Stroke>()
  for page, moment in moments {
    now = Screen.at(film, moment)
    panels = now.panels
    expect panels.size == told.size
    today = panels.map(panel => panel.morning(told[0].first)).max() else panic("there's a panel")
    expect mornings.all(earlier => earlier < today)
    mornings.push(today)
    for index, panel in panels {
      day = told[index].day(today)
      check_panel(panel, told[index], today, listed)
      lanes = drawn_lanes(panel, day)
      for _, stroke in lanes { strokes.push_unique(Stroke { ..stroke, points: [] }) }
      for dot in dots[index] {
        if moment < dot.changes[1].0 < (moments.get(page + 1) else 1.0) {
          check_dot(dot, lanes, panel, day, listed)
        }
      }
    }

    check_chart(now.chart, panels, told, mornings)
  }

  check_key(strokes)
  expect dots.all(in_panel => not in_panel.is_empty())
  expect mornings[0] == 0 and told.all(story => mornings.has(story.days.size - 1))
  mornings
}

// The left panel's story, and the right one's.
fn change_stories(trial: Trial) -> List<Story> {
  (before, after, first) = (trial.before(), trial.days_after(), trial.days_before().size)
  diverted = trial.diverted()
  event: Text = if trial.action == :close {
    "closes, and {diverted.with_commas()} {if diverted == 1 { "driver is" } else { "drivers are" }} diverted"
  } else if after.size == 1 {
    "opens, and no driver can gain alone"
  } else {
    "opens, and everybody keeps their route"
  }

  lead = if after.size == 1 { "Settled on morning" } else { "Morning" }
  change = "{lead} {(first + 1).with_commas()}: the road {event}."
  (left, right) = if trial.action == :open {
    ("opens", "stays closed")
  } else {
    ("closes", "stays open")
  }

  [
    Story { heading: "R{trial.road} {left}", days: [before] + after, first, change },
    Story { heading: "R{trial.road} {right}", days: [before], first },
  ]
}

// Returns the mornings that the film shows, counted from the last before the change.
fn check_change_film(trial: Trial) -> List<Size> {
  var film = viewer.read(picture.draw_change(trial.run()))
  told = change_stories(trial)

  // Without the chart's mark, its panels and its chart are like any other film's.
  edit chart = film.children[film.children.size - 1]
  check_mark(edit chart, "{told[0].heading} on morning {(told[0].first + 1).with_commas()}")
  mornings = check_frames(film, told)
  expect mornings[..2] == [0, 1]
  expect min(told[0].days.size, 61) <= mornings.size <= min(told[0].days.size, 62)

  still = Screen.at(film, none).panels
  if trial.action == :open {
    check_positions(still, told)
  } else {
    check_positions(still.reversed(), told.reversed())
    check_dots_keep_off(film, told[0].days[1])
  }

  // Nothing stands under the title until the last morning.
  moments = film.moments()
  for moment in moments[..moments.size - 1] { expect Screen.at(film, moment).conclusion.is_empty() }
  conclusion = trial.conclusion()
  endings: List<F64?> = [none, moments[moments.size - 1], 0.99999]
  for moment in endings { check_conclusion(Screen.at(film, moment), conclusion) }

  // It lingers before the change, on it and at the end.
  duration = viewer.number(dots_of(film, 0)[0].children[0].attribute("dur").trim_suffix("s"))
  ends = moments + [1.0]
  expect [0, 1, moments.size - 1].all(page => (ends[page + 1] - ends[page]) * duration > 3.4)
  expect duration <= 32.5
  mornings
}

// The mark is an upright line through the second point of the chart's. This takes it off the chart.
fn check_mark(edit chart: Element, words: Str) {
  at = chart.children.find_where(child => child.words == words) else panic("the chart has no mark")
  label = chart.children.remove(at)
  [top, bottom] = chart.children.remove(at - 1).points() else panic("a mark is straight")
  point = plots_of(chart.at(none))[0].line.points()[1]
  expect top.x == point.x and bottom.x == point.x and top.y < point.y <= bottom.y
  expect (label.position() - top).length() < 12.0
  expect label.attribute("text-anchor") == if point.x < 616.0 { "start" } else { "end" }
}

// Once a road has closed, every dot that's seen in the left panel is on a route that's still open.
fn check_dots_keep_off(film: Element, day: Day) {
  closing = film.moments()[1]
  lanes = drawn_lanes(Screen.at(film, closing).panels[0], day)
  ways = day.plain.groups()
    .flat_map(group => day.plain.routes(group.home, group.work, day.closed))
    .map(route => route.flat_map(lane => copy lanes[lane].points))

  dots = dots_of(film, 0)
  for dot in dots.filter(dot => dot.changes[2].0 > closing) { expect ways.has(path_of(dot)) }
  expect dots.any(dot => dot.changes[1].0 < closing)
}

// The conclusion is all that stands under the title. It's also what a screen reader says.
fn check_conclusion(shown: Screen, conclusion: [Text]) {
  expect shown.conclusion_words() == conclusion
  expect shown.description == conclusion.join(" ")
}

fn check_panel(panel: Panel, story: Story, today: Size, listed: [Route]) {
  day = story.day(today)
  expect panel.heading.words == story.heading
  expect panel.readout.texts() == [caption(story, today), "{day.average()} min", "average trip"]
  check_labels(panel.map.labels, day)
  check_rows(panel.rows, day, listed)
}

fn caption(story: Story, today: Size) -> Text {
  if today == 1 and story.change is some(words) { return words }
  if today >= story.days.size - 1 or (today == 0 and story.change is not none) {
    number = story.first + min(today, story.days.size - 1)
    return "Settled on morning {number.with_commas()}: no driver can gain alone."
  }

  if today == 0 {
    return "Morning 1: everyone takes a route with the fewest roads."
  }

  day = story.days[today]
  switch = day.last_switch else panic("a later morning has a switch")
  before = as_parts(samples.read(day.plain.text()), switch.before)
  saving = figures.shown_gap(before, day.trip(switch.joined))
  who = if day.switches == 1 {
    "one driver switches, and"
  } else {
    "{day.switches.with_commas()} switches, and the last"
  }

  "Morning {(story.first + today).with_commas()}: {who} saves {saving} min."
}

// A label has its road's name, and then a line for each direction. An empty one has the time that
// one driver would take.
fn check_labels(labels: [Element], day: Day) {
  expect labels.size == day.plain.roads.size
  for road, label in labels {
    lines = label.texts()
    if day.closed == road {
      expect lines == ["R{road}", "closed"]
      continue
    }

    var expected: List<Text> = ["R{road}"]
    for lane, link in day.plain.links() {
      if link.road != road { continue }
      time = if day.cars(lane) == 0 { link.time(1) } else { day.lane_time(lane) }
      load = "{day.cars(lane).with_noun("car", "cars")} · {shown(time)} min"
      if day.plain.roads[road].is_two_way {
        arrow = lines[expected.size].cut(' ').0
        expect arrows(link).has(arrow)
        expected.push("{arrow} {load}")
      } else {
        expected.push(load)
      }
    }

    expect lines == expected
  }
}

// The arrows that point a link's way. A diagonal has two, and shares neither with the way back.
fn arrows(link: Link) -> List<Text> {
  east = link.to.x - link.from.x
  north = link.to.y - link.from.y
  [("→", east), ("←", -east), ("↑", north), ("↓", -north)]
    .filter(way => way.1 > 0)
    .map(way => Text(way.0))
}

// How a lane is drawn, and the traffic that this stands for. A redder color has less blue.
data Stroke { points: List<Point>, width: F64, blue: F64, cars: Int, delay: Parts }

// Finds each open lane's line, and checks that it and its arrowhead go the lane's way.
fn drawn_lanes(panel: Panel, day: Day) -> Map<Size, Stroke> {
  places = panel.map.boxes.map(place => place.position())
  paths = panel.map.paths
  var lanes = Map<Size, Stroke>()
  for lane, link in day.plain.links() {
    if day.closed is some(road) and road == link.road { continue }
    line = paths[2 * lanes.size]
    points = line.points()
    (from, to) = (places[Int(link.from)], places[Int(link.to)])

    // The lanes of a two-way road are 6 pixels to either side.
    expect (points[0] - from).length() < 6.5 and (points[points.size - 1] - to).length() < 6.5
    [tip, left, right] = paths[2 * lanes.size + 1].points() else panic("an arrowhead is a triangle")
    expect (tip - left.mix(right, 0.5)).dot(to - from) > 0.0
    lanes[lane] = Stroke {
      points,
      width: viewer.number(line.attribute("stroke-width")),
      blue: viewer.number(line.attribute("stroke").trim_suffix(")").split(',').list()[2]),
      cars: day.cars(lane),
      delay: day.lane_time(lane) - link.fixed,
    }
  }

  // A closed road is just a dashed line.
  expect paths.size == 2 * lanes.size + if day.closed is none { 0 } else { 1 }
  lanes
}

// Right figures would still mislead if they stood by the wrong road, or the wrong road were marked.
fn check_positions(panels: [Panel], told: [Story]) {
  [open, closed] = [told[0], told[told.size - 1]].map(story => copy story.day(story.days.size))
    else panic("there are two")

  lanes = drawn_lanes(panels[0], open)
  for index, panel in panels {
    expect panel.map.names.map(name => name.words) == Spot.all.map(spot => Text(spot.letter))
    for spot, name in panel.map.names {
      expect (name.position() - panel.map.boxes[spot].position()).length() < 5.0
    }

    // A label is 126 pixels wide and up to 42 high, with a gap of 18 between it and its road.
    labels = panel.map.labels
    for lane, link in open.plain.links() {
      expect tracing.distance(labels[link.road].all("text")[1].position(), lanes[lane].points)
        < 100.0
    }

    _ = tracing.check_labels(panel.map)

    // The chosen road glows in both panels, and is the dashed line in the second.
    var marks = copy panel.map.glows
    if index == 1 { marks.extend(panel.map.paths.last_items(1)) }
    expect marks.size == told.size - 1 + index
    for mark in marks {
      lane = open.plain.links().find_where(link => closed.closed == Size(link.road))
        else panic("the second panel has a closed road")

      expect mark.points().size == lanes[lane].points.size
      for at, point in mark.points() { expect (point - lanes[lane].points[at]).length() < 6.5 }
    }
  }
}

// The picture says that a wider road has more cars, and that a redder one is slowed more by them.
// That has to hold across all its mornings and both panels.
fn check_key(strokes: [Stroke]) {
  widths = strokes.sorted_by(stroke => (stroke.cars, -stroke.width))
  reds = strokes.sorted_by(stroke => (stroke.delay, stroke.blue))
  for at in 1..strokes.size {
    expect widths[at - 1].width <= widths[at].width and reds[at - 1].blue >= reds[at].blue
  }

  last = strokes.size - 1
  expect (widths[0].cars < widths[last].cars) == (widths[0].width < widths[last].width)
  expect (reds[0].delay < reds[last].delay) == (reds[0].blue > reds[last].blue)
}

fn path_of(dot: Element) -> List<Point> {
  stops = dot.children[0].attribute("values").split(';').map(stop => viewer.point(stop, ','))
  stops[1..stops.size - 1]
}

// A dot drives along a route that somebody takes on the morning when it leaves, in its row's color.
fn check_dot(dot: Element, lanes: Map<Size, Stroke>, panel: Panel, day: Day, listed: [Route]) {
  path = path_of(dot)
  flow = day.flows.first_where(flow => {
    flow.route.flat_map(lane => copy lanes[lane].points) == path
  }) else panic("nobody takes the dot's route")

  row = panel.rows[listed.find(flow.route) else listed.size]
  expect dot.attribute("fill") == row.swatch.attribute("fill")
}

fn route_name(plain: Model, route: Route) -> Text {
  links = plain.links()
  steps = route.map(lane => {
    link = links[lane]
    has_rival =
      links.any(other => other.road != link.road and (other.from, other.to) == (link.from, link.to))
    if has_rival { " → {link.to.letter} by R{link.road}" } else { " → {link.to.letter}" }
  })

  "{links[route[0]].from.letter}{steps.join("")}"
}

// The routes that a panel's rows name.
fn listed_routes(panel: Panel, plain: Model) -> List<Route> {
  routes = plain.groups().flat_map(group => plain.routes(group.home, group.work, none))
  panel.rows.map(row => row.name()).filter(name => name != "Other routes").map(name => {
    [route] =
      routes.filter(one => route_name(plain, one) == name) else panic("a row should name one route")
    route
  })
}

// The list runs from the busiest route in settled traffic, and leaves out none that's busier.
fn check_busiest(listed: [Route], told: [Story]) {
  ends = told.map(story => story.days[story.days.size - 1])
  drivers = listed.map(route => ends.sum(day => day.drivers(route)))
  expect listed.size <= 7 and Set.of(listed).size == listed.size and drivers.reversed().is_sorted()
  for flow in ends.flat_map(day => day.flows) {
    if listed.has(flow.route) { continue }
    expect listed.size == 7 and ends.sum(day => day.drivers(flow.route)) <= drivers[6]
  }
}

// Every morning lists the same routes in the same order, and its rows account for every commuter.
fn check_rows(rows: [Row], day: Day, listed: [Route]) {
  links = day.plain.links()
  var expected: List<(Text, Int, Text)> = listed.map(route => {
    is_closed = day.closed is some(road) and route.any(lane => links[lane].road == road)
    time = if day.drivers(route) > 0 { day.trip(route) } else { day.longest_if_joined(route) }
    trip = if is_closed { "closed" } else { "{shown(time)} min" }
    (route_name(day.plain, route), day.drivers(route), trip)
  })

  others = day.flows.filter(flow => not listed.has(flow.route)).sum(flow => flow.drivers)
  if others > 0 or rows.size > listed.size {
    expect listed.size == 7
    expected.push(("Other routes", others, ""))
  }

  expect rows.size == expected.size
  for index, (name, drivers, trip) in expected {
    expect rows[index].texts() == [name, drivers.with_noun("driver", "drivers"), trip]

    // The bar is the row's share of the panel's 568 pixels, to a tenth of one.
    bar = viewer.number(rows[index].bar.attribute("width"))
    expect (bar - 568.0 * F64(drivers) / F64(day.commuters())).abs() <= 0.051
  }
}

// Where no driver can gain, no empty route looks quicker than one that's taken for the same
// journey.
fn check_looks_settled(rows: [Row]) {
  timed = rows.map(row => row.texts()).filter(cells => cells[2].ends_with(" min"))
  for empty in timed.filter(cells => cells[1] == "0 drivers") {
    for taken in timed.filter(cells => cells[1] != "0 drivers") {
      if journey_of(empty[0]) != journey_of(taken[0]) { continue }
      expect viewer.number(empty[2].cut(' ').0) >= viewer.number(taken[2].cut(' ').0)
    }
  }
}

// Nor does a way along empty roads, to somebody who adds up its labels on the map.
fn check_map_looks_settled(labels: [Element], day: Day) {
  links = day.plain.links()
  for flow in day.flows.filter(flow => flow.drivers > 0) {
    group = day.plain.groups()[flow.group]
    for route in day.plain.routes(group.home, group.work, day.closed) {
      if route.any(lane => day.cars(lane) > 0) { continue }

      // A label is rounded to a hundredth.
      most = route.sum(lane => labeled_minutes(labels, links, lane) + 0.0051)
      expect most >= F64(day.trip(flow.route)) / F64(parts_per_minute)
    }
  }
}

fn labeled_minutes(labels: [Element], links: [Link], lane: Size) -> F64 {
  road = links[lane].road
  line = labels[road].texts()[links[..=lane].count(link => link.road == road)]
  viewer.number(line.trim_suffix(" min").cut_last(' ').1 else panic("it ends with a time"))
}

// The first and last places in a route's name.
fn journey_of(name: Str) -> (Text, Text) {
  places = name.split_text(" → ").map(step => Text(step.cut(' ').0))
  (places[0], places[places.size - 1])
}

// An axis of the chart, as its labels tell it: pairs of a value and the pixel where it lies.
data Axis { ticks: List<(F64, F64)> }

fn Axis.pixel(self, value: F64) -> F64 {
  (first, start) = @ticks[0]
  (last, end) = @ticks[@ticks.size - 1]
  if value == first { start } else { start + (end - start) * (value - first) / (last - first) }
}

// Pixels are rounded to tenths, both for the point and for the ticks that it's read against.
fn Axis.has(self, value: F64, pixel: F64) -> Bool { (@pixel(value) - pixel).abs() <= 0.15 }

// Reads each line against the axes' labels. It has a point for each morning shown so far.
fn check_chart(chart: Element, panels: [Panel], told: [Story], mornings: [Size]) {
  grid = chart.all("path")
  labels = chart.all("text")[2..]
  var up = Axis { ticks: [] }, across = Axis { ticks: [] }
  for index, label in labels {
    if index < grid.size {
      height = grid[index].points()[0].y
      expect (label.position().y - height).abs() < 5.0
      up.ticks.push((viewer.number(label.words), height))
    } else {
      across.ticks.push((viewer.number(label.words), label.position().x))
    }
  }

  expect up.ticks.size >= 2 and up.ticks[0].0 < up.ticks[1].0 and up.ticks[0].1 > up.ticks[1].1
  expect [up, across].all(axis => axis.ticks.all(tick => axis.has(tick.0, tick.1)))

  plots = plots_of(chart)
  expect plots.size == told.size
  for index, plot in plots {
    expect plot.line.attribute("stroke") == panels[index].heading.attribute("fill")
    points = plot.line.points()
    expect points.size == mornings.size
    expect (plot.tip.position() - points[points.size - 1]).length() <= 0.15
    for at, morning in mornings {
      day = told[index].day(morning)
      expect across.has(F64(told[index].first + morning), points[at].x)
      expect up.has(F64(day.total()) / F64(parts_per_minute * day.commuters()), points[at].y)
      expect up.ticks[up.ticks.size - 1].1 <= points[at].y <= up.ticks[0].1
      expect points[at].x <= grid[0].points()[1].x
    }
  }

  expect Set.of(panels.map(panel => Text(panel.heading.attribute("fill")))).size == panels.size
}

test "every moment of a film agrees with the model" (sketch: Sketch, small: SmallHabits) {
  set_time_limit(120s)
  _ = check_film(sketch.model(), small.habits())
}

test "the film of a town with a paradox agrees with the model" (
  paradox: Paradox,
  small: SmallHabits,
) {
  set_time_limit(120s)
  _ = check_film(paradox.model(), small.habits())
}

test "the film of a hamlet with a road to blame agrees with the model, luck or not" (
  seed: u16,
  small: SmallHabits,
  is_luck: Bool,
) {
  set_time_limit(120s)
  _ = check_film(figures.blaming_hamlet(seed, small.habits(), is_luck), small.habits())
}

test "a sampled film shows each of its mornings under its own number" {
  mornings =
    check_film(samples.braess(8000, highway: 9000, shortcut: 0), Habits { pace: 7, seed: 1 })
  expect mornings.size == 62 and mornings.last() == 1143
}

test "a film is only sampled beyond 61 mornings" {
  commuters = each(60, 61)
  mornings =
    check_film(samples.braess(commuters, highway: 70, shortcut: 0), Habits { pace: 1, seed: 1 })
  expect mornings.last() == commuters and (mornings.size == commuters + 1) == (commuters == 60)
}

test "each direction of a two-way road has its own figures, whichever way the road runs" {
  (from, to) = (each(Spot.all), each(Spot.all))
  if from == to { return }
  plain = Model {
    roads: [ModelRoad { from, to, fixed: 1, per_car: 1, is_two_way: true }],
    commuters: [
      Journey { home: from, work: to, size: 1 },
      Journey { home: to, work: from, size: 3 },
    ],
  }

  expect check_film(plain, Habits { pace: 1, seed: 1 }) == [0]
}

test "with more routes than rows, the quietest are counted together" (small: SmallHabits) {
  set_time_limit(120s)
  plain = Model {
    roads: List.filled_by(10, road => ModelRoad {
      from: :a,
      to: :d,
      fixed: Minutes(9 - road),
      per_car: 1,
    }),
    commuters: [Journey { home: :a, work: :d, size: 60 }],
  }

  expect figures.settled(plain, none, small.habits()).flows.size == 10
  _ = check_film(plain, small.habits())
}

test "every moment of a change's film agrees with the model" (
  sketch: Sketch,
  action: Action,
  choice: u8,
  small: SmallHabits,
) {
  set_time_limit(120s)
  if Trial.pick(sketch.model(), action, choice, small.habits()) is some(trial) {
    _ = check_change_film(trial)
  }
}

test "the film of a shortcut's change agrees with the model" (
  paradox: Paradox,
  action: Action,
  small: SmallHabits,
) {
  set_time_limit(120s)
  _ = check_change_film(Trial { plain: paradox.model(), action, road: 4, habits: small.habits() })
}

test "a sampled film still shows the change, under the report's numbers" {
  set_time_limit(120s)
  plain = samples.braess(8000, highway: 9000, shortcut: 0)
  (action, last) = each((Action.open, 1144), (Action.close, 573))
  mornings =
    check_change_film(Trial { plain, action, road: 4, habits: Habits { pace: 7, seed: 1 } })
  expect mornings.size == 62 and mornings.last() == last
}
