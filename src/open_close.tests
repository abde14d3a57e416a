// The whole command with --open or --close.
import server/scenarios { CommandResult, read_file, run_command, write_file }
import ./change { Action, Change }
import ./change_report
import ./command { Output, check_refusal, output_of, with_map }
import ./model { four_places }
import ./mornings { Habits }
import ./picture
import ./samples { bridge_or_ferry, edited, riverside_map, shortcut_map }
import ./textbook

const both_directions = """
  title Both directions
  place Ash: 0, 0
  place Bay: 3, 2
  place Cove: 3, -2
  place Dale: 6, 0
  road Main Street: Ash <-> Dale: 2 + n
  road Ring Road: Ash <-> Dale: 20
  road High Street: Ash <-> Bay: 3 + 2 n
  road Mill Lane: Bay <-> Dale: 4 + n
  road Park Way: Cove -> Bay: 1
  commuters Ash -> Dale: 5
  commuters Dale -> Ash: 2
  commuters Cove -> Dale: 1

  """

test "the textbook's shortcut opens on settled traffic, and everyone is slower" with scenarios {
  expect output_of(shortcut_map, "--open 'The Shortcut'").report == textbook.opening_report
}

test "a shortcut closes, and everyone is quicker after a worse morning" with scenarios {
  map = edited(shortcut_map, [
    (textbook.title, "The shortcut is dug up"),
    ("n/100", "n/10"),
    ("Mill -> Work: 45", "Mill -> Work: 47"),
    ("4000", "400"),
  ])
  expect output_of(map, "--close 'The Shortcut' --per-morning 20").report == """
    The shortcut is dug up
    400 commuters, with up to 20 switches a morning. Times are in minutes.

    With every road open, traffic settles on morning 21:
      Journey      Drivers   Trip  Route
      Home → Work      400  80.00  Mill Lane, The Shortcut, Farm Lane
      Average               80.00

    The Shortcut closes on morning 22, and traffic settles on morning 32:
      Journey      Drivers   Trip  Route
      Home → Work      210  66.00  South Highway, Farm Lane
      Home → Work      190  66.00  Mill Lane, North Highway
      Average               66.00

    Each journey's average trip:
      Journey      Before  After         Change
      Home → Work   80.00  66.00  14.00 shorter

    It diverts 400 drivers, and that morning's average trip is 85.00 minutes.
    Closing The Shortcut makes the average trip 14.00 minutes shorter. Everyone is quicker.

    """
}

test "an opening can have winners and losers" with scenarios {
  map = """
    title Winners and losers
    place Ash: 0, 2
    place Bay: 0, -2
    place Cove: 3, -2
    place Dale: 6, 0
    road Old Road: Ash -> Dale: 30
    road New Link: Bay <-> Ash: 2
    road Bay Bridge: Bay -> Dale: 5 + 2 n
    road Cove Lane: Cove -> Dale: 7
    commuters Ash -> Dale: 3
    commuters Bay -> Dale: 8
    commuters Cove -> Dale: 1
    """
  expect output_of(map, "--open 'New Link' --per-morning 1").report == """
    Winners and losers
    12 commuters, with up to 1 switch a morning. Times are in minutes.

    With New Link closed, traffic settles on morning 1:
      Journey      Drivers   Trip  Route
      Ash → Dale         3  30.00  Old Road
      Bay → Dale         8  21.00  Bay Bridge
      Cove → Dale        1   7.00  Cove Lane
      Average               22.08

    New Link opens on morning 2, and traffic settles on morning 5:
      Journey      Drivers   Trip  Route
      Ash → Dale         3  29.00  New Link, Bay Bridge
      Bay → Dale         8  27.00  Bay Bridge
      Cove → Dale        1   7.00  Cove Lane
      Average               25.83

    Each journey's average trip:
      Journey      Before  After        Change
      Ash → Dale    30.00  29.00  1.00 shorter
      Bay → Dale    21.00  27.00   6.00 longer
      Cove → Dale    7.00   7.00          none

    The first driver to take it saves 5.00 minutes.
    Opening New Link makes the average trip 3.75 minutes longer.

    """
}

test "a closure diverts both directions at once, whatever the pace" with scenarios {
  expect output_of(both_directions, "--close 'Main Street'").report == """
    Both directions
    8 commuters, with up to 3 switches a morning. Times are in minutes.

    With every road open, traffic settles on morning 1:
      Journey      Drivers  Trip  Route
      Ash → Dale         5  7.00  Main Street
      Dale → Ash         2  4.00  Main Street
      Cove → Dale        1  6.00  Park Way, Mill Lane
      Average               6.13

    Main Street closes on morning 2, and traffic settles on morning 3:
      Journey      Drivers   Trip  Route
      Ash → Dale         4  20.00  High Street, Mill Lane
      Ash → Dale         1  20.00  Ring Road
      Dale → Ash         2  13.00  Mill Lane, High Street
      Cove → Dale        1  10.00  Park Way, Mill Lane
      Average               17.00

    Each journey's average trip:
      Journey      Before  After        Change
      Ash → Dale     7.00  20.00  13.00 longer
      Dale → Ash     4.00  13.00   9.00 longer
      Cove → Dale    6.00  10.00   4.00 longer

    It diverts 7 drivers, and that morning's average trip is 19.00 minutes.
    Closing Main Street makes the average trip 10.88 minutes longer. Everyone is slower.

    """
}

test "if nobody can gain by the road, traffic settles on the morning when it opens" with scenarios {
  expect output_of(samples.two_drivers, "--open 'Mill Lane'").report == """
    Two drivers
    2 commuters, with up to 3 switches a morning. Times are in minutes.

    With Mill Lane closed, traffic settles on morning 1:
      Journey     Drivers   Trip  Route
      Ash → Dale        1  15.00  Park Way, Low Road
      Bay → Dale        1  10.00  High Street
      Average              12.50

    Mill Lane opens on morning 2, and traffic settles on morning 2:
      Journey     Drivers   Trip  Route
      Ash → Dale        1  15.00  Park Way, Low Road
      Bay → Dale        1  10.00  High Street
      Average              12.50

    Each journey's average trip:
      Journey     Before  After  Change
      Ash → Dale   15.00  15.00    none
      Bay → Dale   10.00  10.00    none

    No driver can gain by taking it.
    Opening Mill Lane leaves the average trip the same.

    """
}

test "nobody moves when an empty road closes" with scenarios {
  expect output_of(samples.empty_road, "--close 'Mill Lane'").report == """
    An empty road
    4 commuters, with up to 3 switches a morning. Times are in minutes.

    With every road open, traffic settles on morning 3:
      Journey      Drivers   Trip  Route
      Ash → Cove         2   6.00  Park Way, High Street
      Dale → Cove        2  10.00  Cross Street, High Street
      Average                8.00

    Mill Lane closes on morning 4, and traffic settles on morning 4:
      Journey      Drivers   Trip  Route
      Ash → Cove         2   6.00  Park Way, High Street
      Dale → Cove        2  10.00  Cross Street, High Street
      Average                8.00

    Each journey's average trip:
      Journey      Before  After  Change
      Ash → Cove     6.00   6.00    none
      Dale → Cove   10.00  10.00    none

    Nobody was using it.
    Closing Mill Lane leaves the average trip the same.

    """
}

test "the seed and the pace reach a change's report and picture" with scenarios {
  action = each(Action.all)
  town = samples.read(riverside_map)
  changed = Change.of(town, action, 1, Habits { pace: 30, seed: 3 })
  options = "--{action.name} '{town.roads[1].name}' --per-morning 30 --seed 3"
  expect output_of(riverside_map, options)
    == Output { report: change_report.text(changed), picture: picture.draw_change(changed) }
}

test "a change that can't be made exits with 2, and has no report or picture" with scenarios {
  (options, message) = each(
    ("--open 'Ring Road' --close 'Mill Lane'", "--open and --close can't be used together"),
    ("--close 'main street'", `the map has no road named "main street"`),
    ("--open ''", `the map has no road named ""`),
    ("--open 'Park Way'", "Park Way is the only way for the commuters Cove → Dale"),
    ("--close 'Park Way'", "Park Way is the only way for the commuters Cove → Dale"),
  )
  check_refusal(
    both_directions + "commuters Cove -> Ash: 1",
    "town.map out.svg {options}",
    exit_code: 2,
    message,
  )
}

test "a map's own mistakes come before any refusal of --open or --close" with scenarios {
  options = each("--open R --close R", "--open Nowhere", "--open R", "--close R")
  (line, message) = each(
    ("commuters A -> C: 1", "there's no route for the commuters A → C"),
    ("road", `line 7: expected "road Name: From -> To: travel time"`),
  )
  check_refusal(
    four_places("road R: A -> B: 1\ncommuters A -> B: 1\n{line}"),
    "town.map out.svg {options}",
    exit_code: 1,
    message,
  )
}

test "--open with --close is refused, unless the map has a mistake of its own" with scenarios {
  (line, exit_code, message) = each(
    ("", u8(2), "--open and --close can't be used together"),
    ("commuters Work -> Home: 1\n", u8(1), "there's no route for the commuters Work → Home"),
  )
  arguments = "town.map town.svg --open Bridge --close Ferry"
  check_refusal(bridge_or_ferry + line, arguments, exit_code, message)
}

test "of two --close options the last counts, and its picture replaces an earlier one"
    with scenarios {
  printed = """
    Bridge or ferry
    5 commuters, with up to 3 switches a morning. Times are in minutes.

    With every road open, traffic settles on morning 2:
      Journey      Drivers  Trip  Route
      Home → Work        3  6.00  Bridge
      Home → Work        2  7.00  Ferry
      Average               6.40

    Ferry closes on morning 3, and traffic settles on morning 3:
      Journey      Drivers   Trip  Route
      Home → Work        5  10.00  Bridge
      Average               10.00

    Each journey's average trip:
      Journey      Before  After       Change
      Home → Work    6.40  10.00  3.60 longer

    It diverts 2 drivers, and that morning's average trip is 10.00 minutes.
    Closing Ferry makes the average trip 3.60 minutes longer. Everyone is slower.

    """
  with_map(bridge_or_ferry, () => {
    write_file("town.svg", "<svg>an earlier picture</svg>\n")
    expect run_command("town.map town.svg --close Bridge --close Ferry")
      == CommandResult { stdout: printed }
    expect read_file("town.svg") is some(svg) and svg.contains(">Ferry closes<")
  })
}
