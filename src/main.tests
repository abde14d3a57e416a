// The whole command: a study, its options and its mistakes. Its other tests are in
// open_close.tests, divisors.tests, labels.tests and picture_file.tests.
import server/scenarios { CommandResult, run_command }
import ./command { Output, check_refusal, output_of, with_map }
import ./model { four_places }
import ./samples { bridge_or_ferry, riverside_map, shortcut_map }
import ./textbook

test "the textbook map's report blames the shortcut, word for word" with scenarios {
  expect output_of(shortcut_map).report == textbook.study_report
}

test "the pace changes how many mornings it takes" with scenarios {
  expect output_of(shortcut_map, "--per-morning 1000 --seed 7").report
    .contains("settles on morning 5:")
}

// The report and the picture are compared with a model in their own tests, for given habits.
test "the seed and the pace reach a study's report and picture" with scenarios {
  (options, habits) = each(
    ("", Habits { pace: 8, seed: 1 }),
    ("--seed 2", Habits { pace: 8, seed: 2 }),
    ("--per-morning 30 --seed 3", Habits { pace: 30, seed: 3 }),
  )
  found = Study.of(samples.read(riverside_map), habits)
  expect output_of(riverside_map, options)
    == Output { report: report.text(found, habits), picture: picture.draw(found, habits) }
}

test "a closure that strands somebody has no trip time" with scenarios {
  expect output_of(shortcut_map + "commuters Mill -> Farm: 1").report
    .contains("cuts off Mill → Farm")
}

test "a map from a Windows editor is studied, and two lines for one journey make one group"
    with scenarios {
  lines = [
    "\u{feff}# Saved by a Windows editor.",
    "title Bridge or ferry",
    "",
    "place Home: 0, 0",
    "place Work: 4, 0",
    "  # Two ways across.",
    "road\tBridge: Home -> Work: 2*n",
    "road Ferry: Home->Work: 7",
    "commuters Home -> Work: 2",
    "commuters Home -> Work: 3",
  ]

  expect output_of(lines.join("\r\n")).report == """
    Bridge or ferry
    5 commuters, with up to 3 switches a morning. Times are in minutes.

    With every road open, traffic settles on morning 2:
      Journey      Drivers  Trip  Route
      Home → Work        3  6.00  Bridge
      Home → Work        2  7.00  Ferry
      Average               6.40

    With each road closed in turn:
      Road    Average       Change  Settled on
      Bridge     7.00  0.60 longer  morning 1
      Ferry     10.00  3.60 longer  morning 1

    With Bridge closed:
      Journey      Drivers  Trip  Route
      Home → Work        5  7.00  Ferry
      Average               7.00

    No road is to blame. Bridge is missed least: closing it adds 0.60 minutes to the average trip.

    """
}

test "a closure that adds too little to show adds under 0.01 minutes" with scenarios {
  map = """
    title Nearly a tie
    place Home: 0, 0
    place Work: 4, 0
    road Bridge: Home -> Work: 5
    road Ferry: Home -> Work: 5.004
    commuters Home -> Work: 1

    """
  expect output_of(map).report == """
    Nearly a tie
    1 commuter, with up to 3 switches a morning. Times are in minutes.

    With every road open, traffic settles on morning 1:
      Journey      Drivers  Trip  Route
      Home → Work        1  5.00  Bridge
      Average               5.00

    With each road closed in turn:
      Road    Average             Change  Settled on
      Bridge     5.00  under 0.01 longer  morning 1
      Ferry      5.00               none  morning 1   unused when open

    With Bridge closed:
      Journey      Drivers  Trip  Route
      Home → Work        1  5.00  Ferry
      Average               5.00

    No road is to blame. Bridge is missed least: closing it adds under 0.01 minutes to the average trip.

    """
}

test "a wrong map exits with 1" with scenarios {
  (map, message) = each(
    (four_places("road R: A -> E: 1"), `line 5: no line above declares a place named "E"`),
    (
      four_places("road R: B -> A: 1\ncommuters A -> B: 1"),
      "there's no route for the commuters A → B",
    ),
    (
      four_places("road R: A -> B: 1\ncommuters A -> B: 1\ncommuters A -> C: 1"),
      "there's no route for the commuters A → C",
    ),
    (four_places(""), "the map has no commuters"),
    (bridge_or_ferry + "place Quay: 4.0, 0\n", "line 7: Quay is at the same spot as Work"),
  )
  check_refusal(map, "town.map out.svg", exit_code: 1, message)
}

test "a missing map or a wrong option exits with 2" with scenarios {
  with_map(shortcut_map, () => {
    expect run_command("x out.svg")
      == CommandResult { exit_code: 2, stderr: "slowroad: \"x\": no such file or folder\n" }
    expect run_command("town.map out.svg --per-morning 0").exit_code == 2
  })
}
