// The picture: the town with every road open, beside the town without the road that was chosen. Or
// else the town in which a road opens or closes, beside the one in which it doesn't.
import markup
import vectors { vec2 }
import ./cars
import ./change { Change }
import ./change_report
import ./chart { Mark, Series }
import ./fitting { helvetica_width }
import ./layout { Layout }
import ./minutes { Minutes, rounded }
import ./mornings { Habits, Run }
import ./names { Names }
import ./reel { Reel }
import ./report
import ./route_board { Board }
import ./routing { Network }
import ./story { Story }
import ./street_map { Peaks }
import ./study { Study }
import ./svg { Font }

// Every picture begins with this.
pub const opening = "<svg"

const margin = 24.0
const padding = 18.0
const panel_width = 604.0
const width = 2.0 * panel_width + 3.0 * margin
const title_font = Font { size: 26, is_bold: true }
const heading_font = Font { size: 20, is_bold: true }
const average_font = Font { size: 30, is_bold: true, anchor: :end }
const finding_baseline = 74.0
const finding_font = Font { size: 17 }
const line_height = 24.0
const map_top = 72.0
const map_height = 350.0
const board_top = map_top + map_height + 4.0

// A heading is a subject and what is said of it, as in "The Shortcut" and "closed".
data Panel { subject: Text, state: Text, color: Text, story: Story }

// What the picture shows, and how it's told.
data Script {
  panels: [Panel],
  chosen: Size?,  // the road that glows
  conclusion: List<Text>,
  holds_back_conclusion: Bool = false,  // until the film's last morning
  pause_index: Size? = none,            // a morning that the film lingers on
  mark: Mark? = none,                   // on the chart
}

// What both panels share.
data Stage {
  reel: Reel,
  plan: Layout,
  peaks: Peaks,
  board: Board,
  typical_trip: Minutes,
  chosen: Size?,
}

pub fn draw(found: Study, habits: Habits) -> Text {
  var conclusion: List<Text> = [report.finding(found)]
  if report.warning(found) is some(sentence) { conclusion.push(sentence) }
  chosen = found.compared().map(pair => pair.0)
  Script { panels: panels_for(found, habits), chosen, conclusion }.draw()
}

pub fn draw_change(changed: Change) -> Text {
  name = Names.of(changed.before.settled().network.town).roads[changed.road]
  panels = [
    Panel {
      subject: name,
      state: changed.action.verb,
      color: svg.warm,
      story: Story.through(changed),
    },
    Panel {
      subject: name,
      state: changed.action.otherwise,
      color: svg.cool,
      story: Story.without(changed),
    },
  ]

  words = "{name} {changed.action.verb} on morning {changed.morning_number().with_commas()}"
  Script {
    panels,
    chosen: changed.road,
    conclusion: change_report.conclusion(changed),
    holds_back_conclusion: true,  // A class can guess first.
    pause_index: story.change_morning_index,
    mark: Mark { morning_index: story.change_morning_index, words },
  }.draw()
}

fn Script.draw(self) -> Text {
  town = @panels[0].story.settled().network.town
  stage = Stage.of(@panels, @chosen, pause: @pause_index)
  var parts: List<Html> = [
    svg.text(
      vec2(margin, 44.0),
      title_font,
      fitting.cut_end(town.title, title_font, width - 2.0 * margin),
    ),
  ]

  var lines = List<Html>(), baseline = finding_baseline - line_height
  for sentence in @conclusion {
    for line in fitting.wrap_sentence(sentence, finding_font, width - 2.0 * margin) {
      baseline += line_height
      lines.push(svg.text(vec2(margin, baseline), finding_font, line))
    }
  }

  parts.push(if @holds_back_conclusion { stage.reel.finale(lines) } else { Html.join(lines) })

  // A panel that has no partner goes in the middle.
  panels_top = baseline + 22.0
  left = if @panels.size == 1 { (width - panel_width) / 2.0 } else { margin }
  for index, panel in @panels {
    parts.push(
      svg.placed(vec2(left + F64(index) * (panel_width + margin), panels_top), panel.draw(stage))
    )
  }

  chart_top = panels_top + stage.panel_height() + 16.0
  series = @panels.map(panel => Series { story: panel.story, color: panel.color })
  parts.push(
    svg.placed(vec2(margin, chart_top), chart.draw(series, stage.reel, width - 2.0 * margin, @mark))
  )

  height = chart_top + chart.height + margin
  document: Html = """
    <svg xmlns="http://www.w3.org/2000/svg" viewBox="0 0 {width} {height}" font-family="Helvetica, Arial, sans-serif" stroke-linejoin="round" stroke-linecap="round" role="img">
    <title>{town.title}</title><desc>{@conclusion.join(" ")}</desc>
    {svg.rect(vec2(0.0, 0.0), vec2(width, height), 0, "#f5f4f0")}{parts}
    </svg>

    """
  document.xml()
}

fn panels_for(found: Study, habits: Habits) -> List<Panel> {
  (road, closed) = found.compared() else return [
    Panel { subject: "Every road", state: "open", color: svg.warm, story: Story.of(found.open) },
  ]

  name = Names.of(closed.network.town).roads[road]
  without = retold(closed.network, habits)
  [
    Panel { subject: name, state: "open", color: svg.warm, story: Story.of(found.open) },
    Panel { subject: name, state: "closed", color: svg.cool, story: without },
  ]
}

// A study only keeps the end of each closure's run, so the chosen one is run again. The same habits
// give the same run. It can be large, so it's dropped before the other panel's story is made.
fn retold(network: Network, habits: Habits) -> Story {
  Story.of(Run.until_settled(network, habits) catch _ { panic("this run has settled once") })
}

fn Stage.of(panels: [Panel], chosen: Size?, pause: Size?) -> Stage {
  film = Reel.of(panels.map(panel => panel.story.last_morning()), pause)
  settled = panels.map(panel => copy panel.story.settled())
  shown = panels.flat_map(panel => {
    film.mornings_through(panel.story.last_morning())
      .map(morning => copy panel.story.traffic_on(morning))
  })

  Stage {
    reel: film,
    plan: Layout.of(settled[0].network.town, vec2(panel_width, map_height)),
    peaks: Peaks.of(shown),
    board: Board.of(settled, shown, panel_width - 2.0 * padding),
    typical_trip: settled[0].average(),
    chosen,
  }
}

fn Stage.panel_height(self) -> F64 { board_top + @board.height() + 14.0 }

fn Panel.draw(self, stage: Stage) -> List<Html> {
  last = @story.last_morning()
  glow: Html = if stage.chosen is some(road) { street_map.highlight(stage.plan, road) } else { "" }
  roads = stage.reel.flipbook(
    last,
    morning => street_map.roads(@story.traffic_on(morning), stage.plan, stage.peaks),
  )
  board = stage.reel.flipbook(last, morning => stage.board.draw(@story.traffic_on(morning)))
  dots = cars.draw(@story, stage.reel, stage.plan, stage.board, stage.typical_trip)
  places = street_map.places(@story.settled().network.town, stage.plan)
  [
    svg.rect(
      vec2(0.0, 0.0),
      vec2(panel_width, stage.panel_height()),
      12,
      "white",
      stroke: svg.rule,
    ),
    svg.text(vec2(padding, 34.0), Font { ..heading_font, color: @color }, @heading(stage.reel)),
    svg.placed(vec2(0.0, map_top), [glow, roads, dots, places], scale: 1.0 / stage.plan.zoom),
    stage.reel.flipbook(last, morning => @readout(morning)),
    svg.placed(vec2(padding, board_top), [board]),
  ]
}

// The heading stops short of the average trip, on every morning that's shown.
fn Panel.heading(self, film: Reel) -> Text {
  figures = film.mornings_through(@story.last_morning())
      .map(morning => helvetica_width(@average(morning), average_font))
      .max()
    else panic("a film has a morning")

  room = panel_width - 3.0 * padding - figures - helvetica_width(" {@state}", heading_font)
  "{fitting.cut_middle(@subject, heading_font, room)} {@state}"
}

fn Panel.average(self, morning: Size) -> Text {
  "{rounded(@story.traffic_on(morning).average())} min"
}

// What happened on a morning, and its average trip.
fn Panel.readout(self, morning: Size) -> Html {
  right = panel_width - padding
  small = Font { size: 14, color: svg.faint_ink }
  Html.join([
    svg.text(vec2(padding, 57.0), small, @story.scenes[morning].caption),
    svg.text(vec2(right, 38.0), Font { ..average_font, color: @color }, @average(morning)),
    svg.text(vec2(right, 57.0), Font { ..small, anchor: :end }, "average trip"),
  ])
}
