import random
import unicode
import ./model { four_places }
import ./samples { Sketch, Small, SmallHabits, shortcut_map }
import ./reading
import ./ruler
import ./screen { Screen }
import ./tracing
import ./viewer

const habits = Habits { pace: 80, seed: 1 }

fn picture_of(map: Str, chosen: Habits = habits) -> Text {
  draw(Study.of(samples.read(map), chosen), chosen)
}

test "the textbook picture has both panels, with their averages and road counts" {
  drawing = picture_of(shortcut_map)
  (open, some(closed)) = drawing.cut_text(">The Shortcut closed<") else panic("there's one panel")
  expect open.contains(">80.00 min<") and open.contains(">4,000 cars · 40.00 min<")
  expect closed.contains(">65.00 min<") and closed.contains(">2,000 cars · 20.00 min<")
}

test "each morning has a caption, and only a run's last is called settled" {
  drawing = picture_of(shortcut_map)
  expect drawing.count(">Morning 1: everyone takes a route with the fewest roads.<") == 2
  expect drawing.contains(">Morning 2: 80 switches, and the last saves 44.20 min.<")
  expect drawing.count(">Morning ") == 50 + 25 and drawing.count(">Settled on ") == 2
  expect drawing.contains(">Settled on morning 51:") and drawing.contains(">Settled on morning 26:")
}

// Drivers from A take Y while it's quiet, and leave it again as those from B fill it.
fn restless_town(each_group: Int) -> Text {
  four_places("""
    road Slow: A -> D: 1000
    road Slower: B -> D: 2000
    road Link: A -> B: 0
    road Y: B -> D: n
    road Z: A -> D: {each_group}
    commuters A -> D: {each_group}
    commuters B -> D: {each_group}

    """)
}

test "a driver who switches twice in a morning isn't called two drivers" {
  drawing = picture_of(restless_town(10), Habits { pace: 21, seed: 1 })
  expect not drawing.contains("21 drivers") and drawing.contains(">Morning 2: 21 switches, and")
}

test "nothing in the picture counts more drivers or cars than the town has" (
  size: Small,
  small: SmallHabits,
) {
  each_group = 8 + size
  chosen = Habits { pace: 2 * each_group + small.extra, seed: small.seed }
  for line in viewer.read(picture_of(restless_town(each_group), chosen)).texts() {
    words = line.words().list()
    for at in 1..words.size {
      if words[at] is "drivers" | "cars" and words[at - 1].to_int() is some(count) {
        expect count <= 2 * each_group
      }
    }
  }
}

test "a town with nothing to close has one panel" {
  drawing = picture_of(four_places("road R: A -> B: 0\ncommuters A -> B: 1"))
  expect drawing.contains(">Every road open<") and not drawing.contains("closed<")
}

// Two ways lead from each place to the next, so that there are several routes of any length.
fn ladder(places: [Text], roads: [Text]) -> Text {
  var map = ""
  for index, name in places { map.add("place {name}: {index}, 0\n") }
  for index, name in roads {
    map.add("road {name}: {places[index / 2]} -> {places[index / 2 + 1]}: {1 + index} n\n")
  }

  map + "commuters {places[0]} -> {places[places.size - 1]}: 12\n"
}

// What the first panel calls each place, road and listed route.
data Wording { places: List<Text>, roads: List<Text>, routes: List<Text> }

fn Wording.of(map: Str) -> Wording {
  panel = screen.still(picture_of(map)).panels[0]
  Wording {
    places: panel.map.names.map(name => name.words),
    roads: panel.map.labels.map(label => label.texts()[0]),
    routes: panel.rows.map(row => row.name()),
  }
}

test "routes that only differ at their end are told apart" {
  shown = Wording.of("""
    place Northgate: 0, 0
    place Old Market: 2, 0
    place Cathedral: 4, 0
    place Riverside: 6, 0
    place Downtown: 9, 0
    road A: Northgate -> Old Market: 5
    road B: Old Market -> Cathedral: 5
    road C: Cathedral -> Riverside: 5
    road Bridge: Riverside -> Downtown: n/10
    road Tunnel: Riverside -> Downtown: 20
    commuters Northgate -> Downtown: 300
    """)
  start = "Northgate → Old Market → Cathedral → Riverside → Downtown"
  expect shown.routes == ["{start} by Tunnel", "{start} by Bridge"]
}

test "long names of places and roads that only differ at their end are told apart" {
  shown = Wording.of(
    ladder(
      ["Riverside Business Park North", "Riverside Business Park South"],
      ["Martin Luther King Boulevard East", "Martin Luther King Boulevard West"],
    )
  )
  expect shown.places[0].ends_with("North") and shown.places[1].ends_with("South")
  expect shown.roads[0].ends_with("East") and shown.roads[1].ends_with("West")
}

type Padding = Int where 0 <= it <= 30

test "no two places, roads or routes read the same, wherever their names differ" (
  before: Padding,
  after: Padding,
  is_wide: Bool,
  extra: Small,
) {
  set_time_limit(120s)
  filler = if is_wide { "道" } else { "x" }
  names = List.filled_by(2 + 2 * extra, at => "{filler.repeat(before)}{at}{filler.repeat(after)}")
  wording = Wording.of(ladder(names[..2 + extra], roads: names))
  for shown in [wording.places, wording.roads, wording.routes] {
    expect shown.size >= 2 and Set.of(shown).size == shown.size
  }

  // A name is only changed if it has to be, and then it fits.
  for index, name in wording.roads {
    expect unicode.display_width(name) <= 20
    expect (name == names[index]) == (unicode.display_width(names[index]) <= 20)
  }
}

table Piece       | text: Str {
  latin           | "a"
  chinese         | "道"
  hebrew          | "\u{5d0}\u{5d1}"
  hebrew_ligature | "\u{fb4f}"
  arabic          | "\u{627}\u{628}"
  arabic_form     | "\u{fefb}"
  thaana          | "\u{780}"
  adlam           | "\u{1e900}"
  digits          | "12"
  arabic_digits   | "\u{661}\u{662}"
  mark            | "!"
}

data MixedName { first: Piece, second: Piece? }

test "whatever the alphabets, a route is seen home first, with each name in its own direction" (
  mixed: [MixedName; 7],
) {
  set_time_limit(120s)

  // The dots keep the names distinct, and have no direction.
  names = List<Text>.filled_by(7, at => {
    "{mixed[at].first.text} {mixed[at].second?.text else ""}{".".repeat(at + 1)}"
  })

  seen = names.map(name => reading.name(name))
  routes = [(3, 5), (3, 6), (4, 5), (4, 6)].map(((first, second)) => {
    "{seen[0]} → {seen[1]} by {seen[first]} → {seen[2]} by {seen[second]}"
  })

  rows = screen.still(picture_of(ladder(names[..3], roads: names[3..]))).panels[0].rows
  expect rows.size >= 2
  for row in rows {
    expect routes.has(row.lines.map(line => reading.line(line.words)).join(" "))
  }
}

// No name runs into a figure, out of its place's box or off the picture.
fn check_room(still: Screen) {
  expect ruler.right(still.title) <= width - margin
  for panel in still.panels {
    expect ruler.right(panel.heading) + 4.0 < ruler.left(panel.average())
    for index, name in panel.map.names {
      expect ruler.width(name) + 4.0 < viewer.number(panel.map.boxes[index].attribute("width"))
    }

    for row in panel.rows {
      figures_start = min(ruler.left(row.drivers), ruler.left(row.trip))
      expect row.lines.all(line => ruler.right(line) + 4.0 < figures_start)
    }

    routes = panel.rows.map(row => row.name())
    expect routes.size >= 2 and Set.of(routes).size == routes.size
  }
}

const letters: List<Text> = ["W", "@", "M", "O", "m", "x", "i", "&", "é", "Щ", "ю", "道", "😀"]

type Letter = Int where 0 <= it < letters.size
type Digits = Int where 0 <= it <= 16

// The names differ only in one digit. Nobody switches, so there can be any number of commuters.
fn check_names(letter: Str, before: Int, after: Int, crowd: Digits, delay: Digits) {
  names = List.filled_by(6, at => "{letter.repeat(before)}{at}{letter.repeat(after)}")
  var map = "title {names.join(" ")}\n"
  for at, name in names[..4] { map.add("place {name}: {at}, 0\n") }
  for at, name in names {
    map.add("road {name}: {names[at / 2]} -> {names[at / 2 + 1]}: {Int(10).pow(delay / 2) + at}\n")
  }

  for work in names[1..4] {
    map.add("commuters {names[0]} -> {work}: {Int(10).pow(crowd)}\n")
  }

  check_room(screen.still(picture_of(map)))
  check_room(screen.still(draw_change(Change.of(samples.read(map), :open, 1, habits))))
}

test "whatever the letters and the figures, each name has room and routes stay distinct" (
  letter: Letter,
  before: Padding,
  after: Padding,
  crowd: Digits,
  delay: Digits,
) {
  set_time_limit(120s)
  check_names(letters[letter], before, after, crowd, delay)
}

test "the widest names have room beside the longest figures, and routes stay distinct" {
  set_time_limit(120s)
  check_names(each("@", "W", "Щ", "道"), each(9, 19), 10, crowd: 16, delay: 16)
}

test "a title is only shortened if it doesn't fit, and then by no more than it has to be" {
  set_time_limit(120s)
  (letter, most) = each(("W", 50), ("E", 71), ("e", 85))
  titles = [most, most + 1].map(count => {
    map = four_places("title {letter.repeat(count)}\nroad R: A -> B: 0\ncommuters A -> B: 1")
    screen.still(picture_of(map)).title
  })

  expect titles[0].words == letter.repeat(most) and titles[1].words.ends_with("{letter}…")
  expect titles.all(title => width - margin - 26.0 < ruler.right(title) <= width - margin)
}

// Places on a small grid, so that roads often cross, run side by side or line up.
fn tangled_town(seed: Int, places: Size, roads: Size) -> Text {
  var rng = random.new(seed), map = ""
  for at, cell in rng.sample(List.filled_by(25, cell => cell), places) {
    map.add("place P{at}: {cell % 5}, {cell / 5}\n")
  }

  for road in 0..roads {
    ends = if road == 0 { [0, 1] } else { rng.sample(List.filled_by(places, at => at), 2) }
    arrow = if rng.chance(0.4) { "<->" } else { "->" }
    map.add("road R{road}{"o".repeat(rng.below(18))}: P{ends[0]} {arrow} P{ends[1]}: 1\n")
  }

  map + "commuters P0 -> P1: 1000\n"
}

// Checks the labels with the last road closed and open, and returns how many have a line.
fn check_tracing(map: Str) -> Int {
  town = samples.read(map)
  still = screen.still(draw_change(Change.of(town, :close, town.roads.size - 1, habits)))
  expect still.panels.size == 2
  still.panels.sum(panel => tracing.check_labels(panel.map))
}

type Places = Int where 2 <= it <= 8
type Roads = Int where 2 <= it <= 16

test "in any town, each label can be traced to its own road" (
  seed: u16,
  places: Places,
  roads: Roads,
) {
  set_time_limit(120s)
  _ = check_tracing(tangled_town(seed, places, roads))
}

test "a road that bends around a place doesn't cover a short one beside it" {
  short = "road Short: A <-> B: 1\n"
  others = """
    road R1: D -> A: 1
    road R2: G -> E: 1
    road R3: B -> C: 1
    road R4: A -> C: 1
    road Long: A <-> D: 1

    """
  _ = check_tracing("""
    place A: 0, 0
    place B: 1, 0
    place C: 1, 2
    place D: 3, 4
    place E: 3, 2
    place F: 2, 4
    place G: 4, 4
    {each(short + others, others + short)}
    road R6: E -> F: 1
    commuters A -> B: 100
    """)
}

test "two roads don't cover half of a third each" {
  _ = check_tracing("""
    place A: 1, 0
    place B: 0, 3
    place C: 0, 1
    place D: 4, 1
    place E: 1, 4
    place F: 1, 3
    place G: 2, 0
    road R0: A <-> B: 1
    road R1: B <-> G: 1
    road R2: A <-> F: 1
    road R3: G -> A: 1
    road R4: F -> A: 1
    commuters A -> B: 100
    """)
}

test "a road whose ends are drawn at one point still gets a label" {
  drawing = picture_of("""
    place A: 0, 0
    place B: 0.000000001, 0
    place C: 9000000000, 0
    road Short: A -> B: 1
    road Twin: A -> B: 1
    road Long: B -> C: 1
    commuters A -> C: 2
    """)
  expect drawing.contains(">Twin<") and not drawing.contains("NaN")
}

test "a label in a crowd leaves some of its own road in sight" {
  ends = [
    "A -> B", "C -> B", "C <-> B", "A -> B", "B -> A", "A -> B", "B <-> A", "A -> C", "C -> A",
    "B -> A", "A <-> B",
  ]
  roads = List.filled_by(ends.size, road => "road R{road}: {ends[road]}: 1\n").join("")
  _ = check_tracing("place A: 3, 1\nplace B: 4, 1\nplace C: 2, 4\n{roads}commuters A -> B: 100")
}

test "many roads between two places don't cover each other" {
  set_time_limit(120s)
  _ = check_tracing(tangled_town(each(1..=3), places: 2, roads: 20))
}

test "a label only gets a line in a town that's short of room" {
  set_time_limit(120s)
  expect check_tracing(shortcut_map) == 0
  expect check_tracing(tangled_town(1, places: 6, roads: 16)) > 0
}

test "names can't add markup" {
  drawing = picture_of(shortcut_map.replace("Mill", "<b>&").replace("new", "</title><b>"))
  expect not drawing.contains("<b>") and drawing.contains("&lt;b&gt;&amp; Lane")
}

test "any town can be drawn, with no number out of range" (sketch: Sketch) {
  drawing = picture_of(sketch.text())
  expect not drawing.contains("NaN") and not drawing.lower_ascii().contains("infinity")
}

test "a change's last lines wrap, with the road's whole name, and the panels make room" {
  name = "<b>{"W".repeat(150)}"
  town = samples.read(shortcut_map.replace("The Shortcut", name))
  still = screen.still(draw_change(Change.of(town, :open, 4, habits)))
  lines = still.conclusion.map(line => line.words)
  expect lines.join("").contains("Opening&lt;b&gt;{"W".repeat(150)}")
  expect lines.all(line => line.count("W") <= 76)

  lowest = still.conclusion.last() else panic("it has lines")
  expect still.panels[0].frame.corner == vec2(24.0, lowest.position().y + 22.0)
}
