// Draws a town's roads as they are on one morning, and its places.
import markup
import vectors { vec2, vec3 }
import ./fitting { helvetica_width }
import ./geometry { Arc, Point, Rect }
import ./label_layout { line_height, road_font }
import ./layout { Layout }
import ./minutes { Minutes, rounded }
import ./place_layout { place_font }
import ./svg { Font }
import ./town { Town }
import ./traffic { Traffic }

// The most cars and the worst delay on any lane that's shown, so that a width or a color means the
// same on every morning and in both panels.
pub data Peaks { cars: Size, delay: Minutes }

pub fn Peaks.of(shown: [Traffic]) -> Peaks {
  var peaks = Peaks { cars: 0, delay: 0 }
  for traffic in shown {
    for lane, cars in traffic.cars {
      peaks = Peaks { cars: max(peaks.cars, cars), delay: max(peaks.delay, delay(traffic, lane)) }
    }
  }

  peaks
}

// How much longer a lane takes than it would empty.
fn delay(traffic: Traffic, lane: Size) -> Minutes {
  traffic.in_minutes(traffic.lane_time(lane) - traffic.network.town.lane_time(lane, 0))
}

pub fn roads(traffic: Traffic, plan: Layout, peaks: Peaks) -> Html {
  var parts = List<Html>()
  for lane, arc in plan.lanes {
    if traffic.network.is_open(lane) { parts.push(open_lane(traffic, lane, arc, peaks)) }
  }

  if traffic.network.closed is some(road) { parts.push(closed_road(plan.roads[road])) }
  for road in 0..plan.roads.size { parts.push(label(traffic, plan, road)) }
  Html.join(parts)
}

fn open_lane(traffic: Traffic, lane: Size, arc: Arc, peaks: Peaks) -> Html {
  cars = traffic.cars[lane]
  width = if cars == 0 { 1.5 } else { 3.0 + 8.0 * F64(cars) / F64(peaks.cars) }
  jam = if peaks.delay == 0 { 0.0 } else { F64(delay(traffic, lane)) / F64(peaks.delay) }
  color = jam_color(jam)
  middle = arc.at(0.5)
  back = arc.right().perpendicular() * 8.0
  wing = arc.right() * (width * 0.5 + 4.0)
  arrow = svg.path_data([middle - back, middle + back + wing, middle + back - wing])
  Html.join([svg.line(arc.outline(), color, width), "<path d=\"{arrow}Z\" fill=\"{color}\"/>"])
}

// Gray for a free road, through amber, to red for the worst delay.
fn jam_color(jam: F64) -> Text {
  amber = vec3(245.0, 190.0, 80.0)
  color = if jam < 0.5 {
    vec3(186.0, 194.0, 204.0).mix(amber, jam * 2.0)
  } else {
    amber.mix(vec3(220.0, 50.0, 47.0), jam * 2.0 - 1.0)
  }

  "rgb({color.x.round()},{color.y.round()},{color.z.round()})"
}

// A dashed line with a no-entry sign.
fn closed_road(arc: Arc) -> Html {
  middle = arc.at(0.5)
  Html.join([
    svg.line(arc.outline(), "#bac2cc", 2.0, dashes: "3 7"),
    svg.rect(middle - vec2(11.0, 11.0), vec2(22.0, 22.0), 11, "#dc322f", stroke: "white"),
    svg.rect(middle - vec2(7.0, 2.0), vec2(14.0, 4.0), 1, "white"),
  ])
}

fn label(traffic: Traffic, plan: Layout, road: Size) -> Html {
  town = traffic.network.town
  lanes = town.lanes_of(road)
  lines: List<Text> = if traffic.network.closed == road {
    ["closed"]
  } else {
    lanes.map(lane => {
      way = if lanes.size > 1 { "{arrow_toward(plan.lanes[lane])} " } else { "" }
      "{way}{traffic.cars[lane].with_noun("car", "cars")} · {rounded(traffic.driven_minutes(lane))} min"
    })
  }

  // The words are centered in their box, even when a closed road needs fewer lines.
  figure_font = Font { size: 12, color: svg.faint_ink, anchor: :middle }
  var parts = List<Html>(), boxes = List<Rect>()
  for index, line in [plan.names.roads[road]] + lines {
    font = if index == 0 { road_font } else { figure_font }
    center =
      plan.labels[road].box.center + vec2(0.0, line_height * (F64(index) - F64(lines.size) / 2.0))
    parts.push(svg.text(center + vec2(0.0, 4.0), font, line))

    // A name's width may be a generous guess, which would leave a leader short of it.
    width = min(helvetica_width(line, font), helvetica_width(lines[0], figure_font))
    boxes.push(Rect { center, size: vec2(width + 4.0, line_height) })
  }

  if plan.labels[road].leader_end is some(end) { parts.insert(0, leader(boxes, end)) }
  "<g stroke=\"white\" stroke-width=\"3\" paint-order=\"stroke\">{parts}</g>"
}

// A thin line from the nearest of a label's words to its road. It may cross others, so it ends in a
// dot.
fn leader(words: [Rect], end: Point) -> Html {
  nearest = words.min_by(box => box.distance_to(end)) else panic("a label has words")
  Html.join([
    svg.line([nearest.nearest_to(end), end], svg.ink, 0.8),
    svg.rect(end - vec2(2.0, 2.0), vec2(4.0, 4.0), 2, svg.ink),
  ])
}

fn arrow_toward(arc: Arc) -> Str {
  way = arc.to - arc.from
  if way.x.abs() >= way.y.abs() {
    if way.x > 0.0 { "→" } else { "←" }
  } else {
    if way.y > 0.0 { "↓" } else { "↑" }
  }
}

// A glow to go under the road that the picture is about.
pub fn highlight(plan: Layout, road: Size) -> Html {
  svg.line(plan.roads[road].outline(), "#fef3c7", 30.0)
}

// The places where journeys begin or end are dark.
pub fn places(town: Town, plan: Layout) -> Html {
  var parts = List<Html>()
  for index, box in plan.places {
    is_end = town.groups.any(group => group.home == index or group.work == index)
    (fill, color) = if is_end { (svg.ink, "white") } else { ("white", svg.ink) }
    parts.push(svg.rect(box.corner(), box.size, 13, fill, stroke: svg.ink))
    font = Font { ..place_font, color }
    parts.push(svg.text(box.center + vec2(0.0, 4.5), font, plan.names.places[index]))
  }

  Html.join(parts)
}
