// The whole command, on maps whose times have divisors.
import server/scenarios
import ./command { check_refusal, output_of }
import ./model { four_places }
import ./samples { edited, shortcut_map }
import ./textbook

fn sixty_a_minute() -> Text { edited(shortcut_map, [("n/100", "n/60"), ("4000", "2400")]) }

// At sixty cars a minute, fewer drivers make the same trips as the textbook's.
fn with_fewer_drivers(report: Str) -> Text {
  edited(report, [("4,000", "2,400"), ("2,000", "1,200"), ("80 switches", "48 switches")])
}

test "the textbook map at sixty cars a minute has the blackboard's numbers" with scenarios {
  expect output_of(sixty_a_minute()).report == with_fewer_drivers(textbook.study_report)
}

test "a road opens on a map with divisors" with scenarios {
  expect output_of(sixty_a_minute(), "--open 'The Shortcut'").report
    == with_fewer_drivers(edited(textbook.opening_report, [("saves 24.99", "saves 24.98")]))
}

test "each road can have its own divisor" with scenarios {
  map = """
    title Two bridges
    place Home: 0, 0
    place Work: 4, 0
    road Old Bridge: Home -> Work: 10 + n/7
    road New Bridge: Home -> Work: 20 + n/30
    commuters Home -> Work: 200
    """
  expect output_of(map).report == """
    Two bridges
    200 commuters, with up to 4 switches a morning. Times are in minutes.

    With every road open, traffic settles on morning 28:
      Journey      Drivers   Trip  Route
      Home → Work      106  23.53  New Bridge
      Home → Work       94  23.43  Old Bridge
      Average               23.48

    With each road closed in turn:
      Road        Average        Change  Settled on
      Old Bridge    26.67   3.18 longer  morning 1
      New Bridge    38.57  15.09 longer  morning 1

    With Old Bridge closed:
      Journey      Drivers   Trip  Route
      Home → Work      200  26.67  New Bridge
      Average               26.67

    No road is to blame. Old Bridge is missed least: closing it adds 3.18 minutes to the average trip.

    """
}

test "a road closes on a map with a mix of divisors" with scenarios {
  map = """
    title Both ways
    place East: 4, 0
    place Hill: 2, 2
    place West: 0, 0
    road Tunnel: West <-> East: 10/3 + n^2/3600
    road Up Road: West <-> Hill: 5 + 2n/45
    road Down Road: Hill <-> East: 2.5 + 0.5 n/11
    commuters West -> East: 100
    commuters East -> West: 70
    """
  expect output_of(map, "--close Tunnel").report == """
    Both ways
    170 commuters, with up to 3 switches a morning. Times are in minutes.

    With every road open, traffic settles on morning 1:
      Journey      Drivers  Trip  Route
      West → East      100  6.11  Tunnel
      East → West       70  4.69  Tunnel
      Average               5.53

    Tunnel closes on morning 2, and traffic settles on morning 2:
      Journey      Drivers   Trip  Route
      West → East      100  16.49  Up Road, Down Road
      East → West       70  13.79  Down Road, Up Road
      Average               15.38

    Each journey's average trip:
      Journey      Before  After        Change
      West → East    6.11  16.49  10.38 longer
      East → West    4.69  13.79   9.10 longer

    It diverts 170 drivers, and that morning's average trip is 15.38 minutes.
    Closing Tunnel makes the average trip 9.85 minutes longer. Everyone is slower.

    """
}

test "each term can have its own divisor" with scenarios {
  map = """
    place Home: 0, 0
    place Work: 4, 0
    road Main Street: Home -> Work: n/3 + n/25
    commuters Home -> Work: 50
    """
  expect output_of(map).report == """
    The Road That Slows Everyone
    50 commuters, with up to 3 switches a morning. Times are in minutes.

    With every road open, traffic settles on morning 1:
      Journey      Drivers   Trip  Route
      Home → Work       50  18.67  Main Street
      Average               18.67

    With each road closed in turn:
      Road         Average  Change  Settled on
      Main Street        -       -  -           cuts off Home → Work

    No road is to blame: each one in use is somebody's only way to work.

    """
}

test "a wrong divisor, or a divided time that's over a limit, is a mistake in the map"
    with scenarios {
  looks = "line 5: a travel time looks like 45, n/100 or 5 + 0.1 n + 0.002 n^2"
  (time, commuters, message) = each(
    ("n/3 + n/0", 50, "line 5: a travel time can't divide by 0"),
    ("n/2.5", 50, looks),
    ("(10 + n)/3", 50, looks),
    (
      "n^3/3",
      4000,
      "with everyone on every road, the travel times add up to over 4 billion minutes",
    ),
    ("n/{"7".repeat(40)}", 50, "line 5: that divisor is too large, so use one of up to 38 digits"),
    (
      "1 + n/1000000007 + n/1000000009 + n/1000000021",
      50,
      "the travel times can't be kept exact with this mix of divisors, so use fewer different divisors, or smaller ones",
    ),
  )
  check_refusal(
    four_places("road R: A -> B: {time}\ncommuters A -> B: {commuters}"),
    "town.map out.svg",
    exit_code: 1,
    message,
  )
}
