// Towns of a few drivers, whose traffic can settle in more than one way.
import ./mornings { Habits }
import ./picture
import ./report
import ./ruler
import ./samples { edited, empty_road, two_drivers }
import ./screen { Screen }
import ./study { Study }
import ./viewer

fn report_of(map: Str, seed: Int = 1) -> Text {
  habits = Habits { pace: 3, seed }
  report.text(Study.of(samples.read(map), habits), habits)
}

test "a blamed road that nobody would go back to may be luck" {
  expect report_of(two_drivers) == """
    Two drivers
    2 commuters, with up to 3 switches a morning. Times are in minutes.

    With every road open, traffic settles on morning 2:
      Journey     Drivers   Trip  Route
      Ash → Dale        1  15.00  Mill Lane, High Street
      Bay → Dale        1  17.00  Cross Street, Low Road
      Average              16.00

    With each road closed in turn:
      Road          Average        Change  Settled on
      Mill Lane       12.50  3.50 shorter  morning 1
      High Street     16.00          none  morning 1
      Low Road        22.50   6.50 longer  morning 1
      Park Way        16.00          none  morning 2   unused when open
      Cross Street    12.50  3.50 shorter  morning 2

    With Mill Lane closed:
      Journey     Drivers   Trip  Route
      Ash → Dale        1  15.00  Park Way, Low Road
      Bay → Dale        1  10.00  High Street
      Average              12.50

    Mill Lane does more harm than good: the average trip is 3.50 minutes longer while it's open.
    That may be luck: if Mill Lane opened again, no driver could gain by taking it.

    """
}

test "with another seed, the two drivers' town has no road to blame and no warning" {
  expect report_of(two_drivers, seed: 2) == """
    Two drivers
    2 commuters, with up to 3 switches a morning. Times are in minutes.

    With every road open, traffic settles on morning 2:
      Journey     Drivers   Trip  Route
      Ash → Dale        1  15.00  Park Way, Low Road
      Bay → Dale        1  10.00  High Street
      Average              12.50

    With each road closed in turn:
      Road          Average        Change  Settled on
      Mill Lane       12.50          none  morning 1   unused when open
      High Street     16.00   3.50 longer  morning 1
      Low Road        22.50  10.00 longer  morning 1
      Park Way        16.00   3.50 longer  morning 2
      Cross Street    12.50          none  morning 2   unused when open

    With High Street closed:
      Journey     Drivers   Trip  Route
      Ash → Dale        1  15.00  Park Way, Low Road
      Bay → Dale        1  17.00  Cross Street, Low Road
      Average              16.00

    No road is to blame. High Street is missed least: closing it adds 3.50 minutes to the average trip.

    """
}

test "a road that slows everyone may be luck too" {
  map = """
    title Both are slowed
    place Ash: 0, 0
    place Bay: 3, 2
    place Cove: 3, -2
    place Dale: 6, 0
    road Mill Lane: Bay <-> Dale: 4 n
    road High Street: Bay <-> Cove: 4 n
    road Low Road: Cove <-> Dale: 4 + 3 n
    road Park Way: Ash <-> Cove: 8
    road Cross Street: Ash <-> Bay: 7 + 2 n
    commuters Dale -> Ash: 1
    commuters Dale -> Cove: 1
    """
  expect report_of(map) == """
    Both are slowed
    2 commuters, with up to 3 switches a morning. Times are in minutes.

    With every road open, traffic settles on morning 2:
      Journey      Drivers   Trip  Route
      Dale → Ash         1  15.00  Low Road, Park Way
      Dale → Cove        1   8.00  Mill Lane, High Street
      Average               11.50

    With each road closed in turn:
      Road          Average        Change  Settled on
      Mill Lane       14.00   2.50 longer  morning 1
      High Street     10.00  1.50 shorter  morning 2
      Low Road        14.50   3.00 longer  morning 1
      Park Way        10.00  1.50 shorter  morning 1
      Cross Street    11.50          none  morning 2   unused when open

    With High Street closed:
      Journey      Drivers   Trip  Route
      Dale → Ash         1  13.00  Mill Lane, Cross Street
      Dale → Cove        1   7.00  Low Road
      Average               10.00

    High Street slows everyone: the average trip is 1.50 minutes longer while it's open.
    That may be luck: if High Street opened again, no driver could gain by taking it.

    """
}

test "a tie on the reopened road is no gain, so the blame may be luck" {
  map = """
    title A tie is no gain
    place Ash: 0, 0
    place Bay: 3, 2
    place Cove: 3, -2
    place Dale: 6, 0
    road Mill Lane: Cove -> Ash: 3
    road High Street: Ash <-> Bay: 3 n
    road Low Road: Bay <-> Cove: 4 + 5 n
    road Park Way: Dale -> Ash: 5 n
    road Cross Street: Dale -> Cove: 4 n
    commuters Dale -> Bay: 2
    """
  expect report_of(map) == """
    A tie is no gain
    2 commuters, with up to 3 switches a morning. Times are in minutes.

    With every road open, traffic settles on morning 2:
      Journey     Drivers   Trip  Route
      Dale → Bay        1  11.00  Park Way, High Street
      Dale → Bay        1  13.00  Cross Street, Mill Lane, High Street
      Average              12.00

    With each road closed in turn:
      Road          Average        Change  Settled on
      Mill Lane       10.50  1.50 shorter  morning 2
      High Street     22.00  10.00 longer  morning 1
      Low Road        12.00          none  morning 2   unused when open
      Park Way        15.50   3.50 longer  morning 2
      Cross Street    16.00   4.00 longer  morning 1

    With Mill Lane closed:
      Journey     Drivers   Trip  Route
      Dale → Bay        1   8.00  Park Way, High Street
      Dale → Bay        1  13.00  Cross Street, Low Road
      Average              10.50

    Mill Lane does more harm than good: the average trip is 1.50 minutes longer while it's open.
    That may be luck: if Mill Lane opened again, no driver could gain by taking it.

    """
}

test "there's no warning of luck if a driver would take the blamed road in its other direction" {
  map = """
    title The other direction
    place Ash: 0, 0
    place Bay: 3, 2
    place Cove: 3, -2
    road Mill Lane: Cove -> Ash: 5 + 5 n
    road High Street: Bay <-> Cove: 3 n
    road Low Road: Ash <-> Bay: 3 n
    commuters Bay -> Ash: 1
    commuters Cove -> Ash: 1
    """
  expect report_of(map) == """
    The other direction
    2 commuters, with up to 3 switches a morning. Times are in minutes.

    With every road open, traffic settles on morning 2:
      Journey     Drivers  Trip  Route
      Bay → Ash         1  6.00  Low Road
      Cove → Ash        1  9.00  High Street, Low Road
      Average              7.50

    With each road closed in turn:
      Road         Average        Change  Settled on
      Mill Lane       7.50          none  morning 1   unused when open
      High Street     6.50  1.00 shorter  morning 1
      Low Road       16.50   9.00 longer  morning 1

    With High Street closed:
      Journey     Drivers   Trip  Route
      Bay → Ash         1   3.00  Low Road
      Cove → Ash        1  10.00  Mill Lane
      Average               6.50

    High Street does more harm than good: the average trip is 1.00 minutes longer while it's open.

    """
}

test "there's no warning of luck in a real paradox" {
  map = """
    title Braess's six drivers
    place Ash: 0, 0
    place Bay: 3, 2
    place Cove: 3, -2
    place Dale: 6, 0
    road Mill Lane: Ash -> Bay: 10 n
    road High Street: Bay -> Dale: 50 + n
    road Low Road: Ash -> Cove: 50 + n
    road Park Way: Cove -> Dale: 10 n
    road Cross Street: Bay -> Cove: 10 + n
    commuters Ash -> Dale: 6
    """
  expect report_of(map) == """
    Braess's six drivers
    6 commuters, with up to 3 switches a morning. Times are in minutes.

    With every road open, traffic settles on morning 3:
      Journey     Drivers   Trip  Route
      Ash → Dale        2  92.00  Mill Lane, High Street
      Ash → Dale        2  92.00  Low Road, Park Way
      Ash → Dale        2  92.00  Mill Lane, Cross Street, Park Way
      Average              92.00

    With each road closed in turn:
      Road          Average        Change  Settled on
      Mill Lane      116.00  24.00 longer  morning 1
      High Street    108.00  16.00 longer  morning 2
      Low Road       108.00  16.00 longer  morning 2
      Park Way       116.00  24.00 longer  morning 1
      Cross Street    83.00  9.00 shorter  morning 2

    With Cross Street closed:
      Journey     Drivers   Trip  Route
      Ash → Dale        3  83.00  Mill Lane, High Street
      Ash → Dale        3  83.00  Low Road, Park Way
      Average              83.00

    Cross Street slows everyone: the average trip is 9.00 minutes longer while it's open.

    """
}

test "an unused road whose closure reads shorter says that it's luck" {
  expect report_of(empty_road) == """
    An empty road
    4 commuters, with up to 3 switches a morning. Times are in minutes.

    With every road open, traffic settles on morning 3:
      Journey      Drivers   Trip  Route
      Ash → Cove         2   6.00  Park Way, High Street
      Dale → Cove        2  10.00  Cross Street, High Street
      Average                8.00

    With each road closed in turn:
      Road          Average        Change  Settled on
      Mill Lane        7.25  0.75 shorter  morning 2   unused when open, so the change is luck
      High Street     43.00  35.00 longer  morning 1
      Low Road         8.00          none  morning 1   unused when open
      Park Way        12.25   4.25 longer  morning 2
      Cross Street    12.00   4.00 longer  morning 2

    With Cross Street closed:
      Journey      Drivers   Trip  Route
      Ash → Cove         2   4.00  Park Way, High Street
      Dale → Cove        2  20.00  Low Road
      Average               12.00

    No road is to blame. Cross Street is missed least: closing it adds 4.00 minutes to the average trip.

    """
}

test "an unused road whose closure reads longer says that it's luck" {
  map = """
    title Another empty road
    place Ash: 0, 0
    place Bay: 3, 2
    place Cove: 3, -2
    place Dale: 6, 0
    road Mill Lane: Cove <-> Ash: 6
    road High Street: Dale -> Ash: 19
    road Low Road: Bay <-> Cove: 2 + 5 n
    road Park Way: Bay <-> Dale: 2 n
    road Cross Street: Bay -> Ash: 11
    commuters Dale -> Cove: 3
    """
  expect report_of(map) == """
    Another empty road
    3 commuters, with up to 3 switches a morning. Times are in minutes.

    With every road open, traffic settles on morning 2:
      Journey      Drivers   Trip  Route
      Dale → Cove        2  18.00  Park Way, Low Road
      Dale → Cove        1  23.00  Park Way, Cross Street, Mill Lane
      Average               19.67

    With each road closed in turn:
      Road          Average       Change  Settled on
      Mill Lane       23.00  3.33 longer  morning 1
      High Street     23.00  3.33 longer  morning 1   unused when open, so the change is luck
      Low Road        23.00  3.33 longer  morning 2
      Park Way        25.00  5.33 longer  morning 1
      Cross Street    23.00  3.33 longer  morning 2

    With Mill Lane closed:
      Journey      Drivers   Trip  Route
      Dale → Cove        3  23.00  Park Way, Low Road
      Average               23.00

    No road is to blame. Mill Lane is missed least: closing it adds 3.33 minutes to the average trip.

    """
}

test "an unused road whose change is too small to show says that it's luck" {
  map = edited(empty_road, [
    (": 3 n", ": 0.003 n"),
    (": n", ": 0.001 n"),
    (": 10 n", ": 0.01 n"),
    ("Bay: 6", "Bay: 0.006"),
  ])
  expect report_of(map)
    .contains("under 0.01 shorter  morning 2   unused when open, so the change is luck\n")
}

// The two drivers' picture, with this name for the blamed road.
fn picture_with(name: Str) -> Text {
  habits = Habits { pace: 3, seed: 1 }
  picture.draw(Study.of(samples.read(two_drivers.replace("Mill Lane", name)), habits), habits)
}

fn conclusion_with(name: Str) -> List<Text> {
  [
    "{name} does more harm than good: the average trip is 3.50 minutes longer while it's open.",
    "That may be luck: if {name} opened again, no driver could gain by taking it.",
  ]
}

test "the picture's warning takes one line, with the road's whole name" {
  name = each("Mill Lane", "Martin Luther King Boulevard East")
  expect screen.still(picture_with(name)).conclusion_words().last() == conclusion_with(name)[1]
}

test "a finding that's sure to fit takes one line" {
  expect screen.still(picture_with("Mill Lane")).conclusion_words() == conclusion_with("Mill Lane")
}

test "a name can't add markup to the warning" {
  expect screen.still(picture_with("<b>&")).conclusion[1].words
    .contains(" if &lt;b&gt;&amp; opened ")
}

type Length = Int where 1 <= it <= 120

test "however long the name, the finding and warning are whole, inside the picture and clear" (
  letters: Length,
  words: samples.Small,
) {
  set_time_limit(120s)
  name = List.filled(1 + words, each("o", "m", "W", "@", "Ж", "道", "😀").repeat(letters)).join(" ")
  film = viewer.read(picture_with(name))
  still = Screen.at(film, none)
  shown = still.conclusion_words()
  expect shown.join("").replace(" ", "") == conclusion_with(name).join("").replace(" ", "")
  expect shown.any(line => line.starts_with("That may be luck"))

  [_, _, width, height] = film.attribute("viewBox").words().map(part => viewer.number(part))
    else panic("a view box has four numbers")

  var above = still.title.position()
  for line in still.conclusion {
    (start, size) = (line.position(), viewer.number(line.attribute("font-size")))

    // These lines leave room for a wider font, so they'd fit if no letter were narrower than an o.
    expect start.x + ruler.width(line, narrowest: 'o') <= width
    expect start.x == above.x and start.y >= above.y + 1.25 * size
    above = start
  }

  for frame in still.frames() {
    expect frame.corner.y >= above.y + 10.0 and frame.corner.y + frame.height <= height
  }
}
