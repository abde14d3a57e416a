// These tests run the real main on a simulated machine.
import server/scenarios { CommandResult, read_file, read_file_bytes, run_command, write_file }
import ./model { four_places }
import ./samples { shortcut_map }

const shortcut_report: Str = embed "../test/shortcut.out"
const riverside_map: Str = embed "../maps/riverside.map"

const not_a_picture =
  "slowroad: PICTURE names a file that isn't an earlier picture, so it was left alone\n"

// Runs a test's commands on a machine that has this map in town.map.
fn with_map(map: Str, scene: fn()) {
  scenarios.run(main, autostart: false, files: [("town.map", map)], scene)
}

test "the textbook map's whole report" with scenarios {
  with_map(shortcut_map, () => {
    expect run_command("town.map out.svg") == CommandResult { stdout: shortcut_report }
  })
}

test "the pace changes how many mornings it takes" with scenarios {
  with_map(shortcut_map, () => {
    expect run_command("town.map out.svg --per-morning 1000 --seed 7").stdout
      .contains("settles on morning 5:")
  })
}

// The report and the picture are compared with a model in their own tests, for given habits.
test "both options reach the report and the picture" with scenarios {
  (options, habits) = each(
    ("", Habits { pace: 8, seed: 1 }),
    ("--seed 2", Habits { pace: 8, seed: 2 }),
    ("--per-morning 30 --seed 3", Habits { pace: 30, seed: 3 }),
  )
  found = Study.of(samples.read(riverside_map), habits)
  with_map(riverside_map, () => {
    expect run_command("town.map out.svg {options}")
      == CommandResult { stdout: report.text(found, habits) }
    expect read_file("out.svg") == picture.draw(found, habits)
  })
}

test "a closure that strands somebody has no trip time" with scenarios {
  with_map(shortcut_map + "commuters Mill -> Farm: 1", () => {
    expect run_command("town.map out.svg").stdout.contains("cuts off Mill → Farm")
  })
}

test "a wrong map exits with 1" with scenarios {
  (map, message) = each(
    (four_places("road R: A -> E: 1"), `line 5: no line above declares a place named "E"`),
    (
      four_places("road R: B -> A: 1\ncommuters A -> B: 1"),
      "there's no route for the commuters A → B",
    ),
    (
      four_places("road R: A -> B: 1\ncommuters A -> B: 1\ncommuters A -> C: 1"),
      "there's no route for the commuters A → C",
    ),
    (four_places(""), "the map has no commuters"),
  )
  with_map(map, () => {
    expect run_command("town.map out.svg")
      == CommandResult { exit_code: 1, stderr: "slowroad: {message}\n" }
  })
}

test "a missing map or a wrong option exits with 2" with scenarios {
  with_map(shortcut_map, () => {
    expect run_command("x out.svg")
      == CommandResult { exit_code: 2, stderr: "slowroad: \"x\": no such file or folder\n" }
    expect run_command("town.map out.svg --per-morning 0").exit_code == 2
  })
}

test "the picture is saved, but never over the map" with scenarios {
  with_map(shortcut_map, () => {
    expect run_command("town.map out.svg").exit_code == 0
    expect read_file("out.svg") is some(svg)
      and svg.starts_with("<svg")
      and svg.ends_with("</svg>\n")
    expect run_command("town.map ./town.map")
      == CommandResult { exit_code: 2, stderr: "slowroad: the picture would replace the map\n" }
    expect read_file("town.map") == shortcut_map
  })
}

// This is what `slowroad *.map` does in a folder with two maps.
test "another map isn't replaced by the picture" with scenarios {
  with_map(shortcut_map, () => {
    write_file("other.map", riverside_map)
    run = run_command("town.map other.map")
    expect read_file("other.map") == riverside_map
    expect run == CommandResult { exit_code: 2, stderr: not_a_picture }
  })
}

test "whatever a file holds, a run only replaces it if it's empty or a picture" (
  contents: List<u8>,
  is_picture: Bool,
  has_svg_name: Bool,
) with scenarios {
  name = if has_svg_name { "out.svg" } else { "notes.txt" }
  with_map(four_places("road R: A -> B: 1\ncommuters A -> B: 1"), () => {
    expect run_command("town.map fresh.svg").exit_code == 0
    drawing = read_file_bytes("fresh.svg") else panic("it was saved")
    earlier = if is_picture { drawing + contents } else { contents }
    write_file(name, earlier)
    run = run_command("town.map {name}")
    if earlier.is_empty() or earlier.starts_with("<svg") {
      expect run.exit_code == 0 and read_file_bytes(name) == drawing
    } else {
      expect run == CommandResult { exit_code: 2, stderr: not_a_picture }
      expect read_file_bytes(name) == earlier
    }
  })
}

test "a picture that can't be saved exits with 3" with scenarios {
  with_map(shortcut_map, () => {
    expect run_command("town.map nowhere/out.svg").exit_code == 3
  })
}
