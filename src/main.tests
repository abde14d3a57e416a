// The whole command: a study, its options and its mistakes. Its other tests are in
// open_close.tests, divisors.tests, labels.tests and picture_file.tests.
import server/scenarios { CommandResult, run_command }
import ./command { Output, output_of, with_map }
import ./model { four_places }
import ./samples { riverside_map, shortcut_map }
import ./textbook

test "the textbook map's whole report" with scenarios {
  expect output_of(shortcut_map).report == textbook.study_report
}

test "the pace changes how many mornings it takes" with scenarios {
  expect output_of(shortcut_map, "--per-morning 1000 --seed 7").report
    .contains("settles on morning 5:")
}

// The report and the picture are compared with a model in their own tests, for given habits.
test "both options reach the report and the picture" with scenarios {
  (options, habits) = each(
    ("", Habits { pace: 8, seed: 1 }),
    ("--seed 2", Habits { pace: 8, seed: 2 }),
    ("--per-morning 30 --seed 3", Habits { pace: 30, seed: 3 }),
  )
  found = Study.of(samples.read(riverside_map), habits)
  expect output_of(riverside_map, options)
    == Output { report: report.text(found, habits), picture: picture.draw(found, habits) }
}

test "a closure that strands somebody has no trip time" with scenarios {
  expect output_of(shortcut_map + "commuters Mill -> Farm: 1").report
    .contains("cuts off Mill → Farm")
}

test "a wrong map exits with 1" with scenarios {
  (map, message) = each(
    (four_places("road R: A -> E: 1"), `line 5: no line above declares a place named "E"`),
    (
      four_places("road R: B -> A: 1\ncommuters A -> B: 1"),
      "there's no route for the commuters A → B",
    ),
    (
      four_places("road R: A -> B: 1\ncommuters A -> B: 1\ncommuters A -> C: 1"),
      "there's no route for the commuters A → C",
    ),
    (four_places(""), "the map has no commuters"),
  )
  with_map(map, () => {
    expect run_command("town.map out.svg")
      == CommandResult { exit_code: 1, stderr: "slowroad: {message}\n" }
  })
}

test "a missing map or a wrong option exits with 2" with scenarios {
  with_map(shortcut_map, () => {
    expect run_command("x out.svg")
      == CommandResult { exit_code: 2, stderr: "slowroad: \"x\": no such file or folder\n" }
    expect run_command("town.map out.svg --per-morning 0").exit_code == 2
  })
}
