// The labels and the names in the picture that the whole command saves.
import server/scenarios
import ./command { output_of }
import ./reading
import ./ruler
import ./samples { edited, shortcut_map }
import ./screen { Screen }
import ./textbook { Renamed }
import ./tracing
import ./viewer { Element }

// What the left panel has below a road's name, at each moment of the film.
fn figures_under(film: Element, road: Str) -> List<List<Text>> {
  film.moments().map(moment => {
    labels = Screen.at(film, moment).panels[0].map.labels.map(label => label.texts())
    lines = labels.first_where(label => label[0] == road) else panic("every road has a label")
    copy lines[1..]
  })
}

test "an empty road shows what one driver would take" with scenarios {
  map = """
    title Four drivers
    place Home: 0, 0
    place Work: 6, 0
    road Highway: Home -> Work: 10
    road Lane: Home -> Work: 12 n
    commuters Home -> Work: 4

    """
  printed = """
    Four drivers
    4 commuters, with up to 3 switches a morning. Times are in minutes.

    With every road open, traffic settles on morning 1:
      Journey      Drivers   Trip  Route
      Home → Work        4  10.00  Highway
      Average               10.00

    With each road closed in turn:
      Road     Average        Change  Settled on
      Highway    48.00  38.00 longer  morning 1
      Lane       10.00          none  morning 1   unused when open

    With Highway closed:
      Journey      Drivers   Trip  Route
      Home → Work        4  48.00  Lane
      Average               48.00

    No road is to blame. Highway is missed least: closing it adds 38.00 minutes to the average trip.

    """

  output = output_of(map)
  expect output.report == printed
  film = viewer.read(output.picture)
  expect figures_under(film, "Highway") == [["4 cars · 10.00 min"]]
  expect figures_under(film, "Lane") == [["0 cars · 12.00 min"]]
}

test "each empty direction of a road that opens shows what one driver would take" with scenarios {
  map = """
    title Room for one
    place Home: 0, 0
    place Work: 6, 0
    road Highway: Home -> Work: 10
    road Lane: Home <-> Work: 3 + 4n
    commuters Home -> Work: 4

    """
  printed = """
    Room for one
    4 commuters, with up to 3 switches a morning. Times are in minutes.

    With Lane closed, traffic settles on morning 1:
      Journey      Drivers   Trip  Route
      Home → Work        4  10.00  Highway
      Average               10.00

    Lane opens on morning 2, and traffic settles on morning 3:
      Journey      Drivers   Trip  Route
      Home → Work        3  10.00  Highway
      Home → Work        1   7.00  Lane
      Average                9.25

    Each journey's average trip:
      Journey      Before  After        Change
      Home → Work   10.00   9.25  0.75 shorter

    The first driver to take it saves 3.00 minutes.
    Opening Lane makes the average trip 0.75 minutes shorter.

    """

  output = output_of(map, "--open Lane")
  expect output.report == printed
  film = viewer.read(output.picture)
  expect figures_under(film, "Lane") == [
    ["closed"],
    ["→ 0 cars · 7.00 min", "← 0 cars · 7.00 min"],
    ["→ 1 car · 7.00 min", "← 0 cars · 7.00 min"],
  ]
}

test "names in capitals stop short of their figures, and a title stays in the picture"
    with scenarios {
  town = Renamed {
    title: "WHY A NEW MOTORWAY MADE EVERY COMMUTER SLOWER: ECON 101, WEEK 4, WEDNESDAY GROUP",
    home: "HAMMERSMITH",
    mill: "WESTMINSTER",
    farm: "MONUMENT",
    work: "CANARY WHARF",
  }

  output = output_of(town.map())
  expect output.report == town.study_report()
  still = screen.still(output.picture)
  expect still.panels.size == 2
  for panel in still.panels {
    row = panel.rows[0]
    expect row.lines.all(line => ruler.right(line) < ruler.left(row.drivers))
    expect row.name() == "HAMMERSMITH → WESTMINSTER → MONUMENT → CANARY WHARF"
  }

  title = still.title
  expect ruler.right(title) <= 1280.0
  expect title.words.starts_with("WHY A NEW MOTORWAY MADE EVERY COMMUTER SLOWER: ECON 101, WEEK 4,")
    and title.words.ends_with("…")
}

// In each panel, the first listed route has all four places, from left to right as they're seen.
fn check_first_route(town: Renamed) {
  output = output_of(town.map())
  expect output.report == town.study_report()
  route = [town.home, town.mill, town.farm, town.work].map(place => reading.name(place)).join(" → ")
  panels = screen.still(output.picture).panels
  expect panels.map(panel => reading.line(panel.rows[0].lines[0].words)) == [route, route]
}

test "a route with Hebrew names leads from home to work" with scenarios {
  check_first_route(Renamed {
    title: "Hebrew names",
    home: "בית",
    mill: "טחנה",
    farm: "חווה",
    work: "עבודה",
  })
}

test "a route that mixes Arabic and English names leads from home to work" with scenarios {
  check_first_route(Renamed {
    title: "Mixed names",
    home: "Home",
    mill: "طاحونة",
    farm: "مزرعة",
    work: "Work",
  })
}

// The textbook town drawn as a square, with one more road, which crosses the shortcut.
fn square_town() -> Text {
  edited(shortcut_map, [
    ("Home: 0, 0", "Home: 0, 4"),
    ("Mill: 3, 1.6", "Mill: 4, 4"),
    ("Farm: 3, -1.6", "Farm: 0, 0"),
    ("Work: 6, 0", "Work: 4, 0"),
    ("commuters ", "road Old Road: Home -> Work: 90\ncommuters "),
  ])
}

// There's room in the square town, so no label needs a line.
fn check_square_labels(svg: Str) {
  film = viewer.read(svg)
  for moment in film.moments() {
    expect Screen.at(film, moment).panels.map(panel => tracing.check_labels(panel.map)) == [0, 0]
  }
}

test "roads that cross keep their own labels" with scenarios {
  set_time_limit(120s)
  old_road = "  Old Road         80.00           none  morning 51  unused when open\n"
  printed = edited(textbook.study_report, [
    ("morning 1\n", "morning 51\n"),
    ("morning 26\n", "morning 51\n{old_road}"),
  ])
  output = output_of(square_town())
  expect output.report == printed
  check_square_labels(output.picture)
}

test "roads that cross keep their own labels when one of them opens" with scenarios {
  set_time_limit(120s)
  printed = edited(textbook.opening_report, [
    ("morning 26", "morning 51"),
    ("morning 27", "morning 52"),
    ("morning 77", "morning 102"),
  ])
  output = output_of(square_town(), "--open 'The Shortcut'")
  expect output.report == printed
  check_square_labels(output.picture)
}
