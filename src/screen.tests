// Names the parts of the picture. Other tests ask for them here, so that only this file knows how
// the picture's groups are nested.
import ./geometry { Point }
import ./ruler
import ./viewer { Element }

// What's on screen at one moment. `conclusion` has every line that stands under the title, and
// `description` is what a screen reader says.
pub data Screen {
  title: Element,
  conclusion: List<Element>,
  description: Text,
  panels: List<Panel>,
  chart: Element,
}

// `readout` has the morning's caption and its average trip.
pub data Panel { frame: Frame, heading: Element, readout: Element, map: StreetMap, rows: List<Row> }

// Where a panel or the chart is in the picture.
pub data Frame { corner: Point, height: F64 }

// `boxes` and `names` are the places'. `paths` has a line and an arrowhead for each open lane, and
// then the closed road's line. Each road has a label.
pub data StreetMap {
  glows: List<Element>,
  boxes: List<Element>,
  names: List<Element>,
  paths: List<Element>,
  labels: List<Element>,
}

// One listed route. `lines` has its name, and `swatch` its color.
pub data Row {
  lines: List<Element>,
  drivers: Element,
  trip: Element,
  swatch: Element,
  bar: Element,
}

// What a viewer shows if it can't animate.
pub fn still(svg: Str) -> Screen { Screen.at(viewer.read(svg), none) }

pub fn Screen.at(film: Element, moment: F64?) -> Screen {
  shown = film.at(moment)
  texts = shown.all("text")
  held_back = shown.all("g").filter(group => not is_placed(group))
  placed = shown.children.filter(group => is_placed(group))
  Screen {
    title: texts[0],
    conclusion: texts[1..] + held_back.flat_map(group => group.all("text")),
    description: ruler.unescaped(shown.all("desc")[0].words),
    panels: placed[..placed.size - 1].map(group => Panel.of(group)),
    chart: placed[placed.size - 1],
  }
}

// The panels and then the chart are moved into place. Any other group holds a change's last lines.
fn is_placed(group: Element) -> Bool { not group.attribute("transform").is_empty() }

pub fn Screen.conclusion_words(self) -> List<Text> {
  @conclusion.map(line => ruler.unescaped(line.words))
}

pub fn Screen.frames(self) -> List<Frame> { @panels.map(panel => panel.frame) + [Frame.of(@chart)] }

fn Frame.of(group: Element) -> Frame {
  Frame {
    corner: viewer.point(group.attribute("transform").trim_prefix("translate(").cut(')').0, ' '),
    height: viewer.number(group.all("rect")[0].attribute("height")),
  }
}

fn Panel.of(panel: Element) -> Panel {
  [map, readout, board] = panel.all("g") else panic("a panel should show one readout")
  [roads, _dots] = map.all("g") else panic("a map should show one morning")
  [page] = board.all("g") else panic("a list of routes should show one morning")
  Panel {
    frame: Frame.of(panel),
    heading: panel.all("text")[0],
    readout,
    map: StreetMap {
      glows: map.all("path"),
      boxes: map.all("rect"),
      names: map.all("text"),
      paths: roads.all("path"),
      labels: roads.all("g"),
    },
    rows: page.all("g").map(row => Row.of(row)),
  }
}

pub fn Panel.caption(self) -> Text { @readout.texts()[0] }

pub fn Panel.average(self) -> Element { @readout.all("text")[1] }

fn Row.of(row: Element) -> Row {
  cells = row.all("text")
  Row {
    lines: cells[..cells.size - 2],
    drivers: cells[cells.size - 2],
    trip: cells[cells.size - 1],
    swatch: row.all("rect")[0],
    bar: row.all("g")[0].all("rect")[0],
  }
}

pub fn Row.name(self) -> Text { @lines.map(line => line.words).join(" ") }

pub fn Row.texts(self) -> List<Text> { (@lines + [@drivers, @trip]).map(cell => cell.words) }

// One panel's averages so far, in the chart.
pub data Plot { line: Element, tip: Element }

pub fn plots_of(chart: Element) -> List<Plot> {
  chart.all("g").map(page => {
    [line, tip] = page.children else panic("a page of the chart has a line and its tip")
    Plot { line, tip }
  })
}

// All the dots that one panel shows in the whole film, each with its times.
pub fn dots_of(film: Element, panel: Size) -> List<Element> {
  group = film.children.filter(child => is_placed(child))[panel]
  map = group.children.first_where(child => child.tag == "g") else panic("a panel has a map")
  dots = map.children.last_where(child => child.tag == "g") else panic("a map has dots")
  dots.all("circle")
}
