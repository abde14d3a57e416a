// These tests run the whole command, to see which files its picture replaces.
import sim
import server/scenarios {
  CommandResult, read_file, read_file_bytes, remove_file, run_command, write_file,
}
import ./command { check_refusal, output_of, with_map }
import ./model { four_places }
import ./samples { bridge_or_ferry, riverside_map, shortcut_map }

const not_a_picture =
  "slowroad: PICTURE names a file that isn't an earlier picture, so it was left alone\n"

test "the saved picture is a whole SVG file" with scenarios {
  svg = output_of(shortcut_map).picture
  expect svg.starts_with("<svg") and svg.ends_with("</svg>\n")
}

test "the picture is never saved over the map" with scenarios {
  map = each(shortcut_map, bridge_or_ferry)
  check_refusal(map, "town.map ./town.map", exit_code: 2, "the picture would replace the map")
}

// This is what `slowroad *.map` does in a folder with two maps.
test "another map isn't replaced by the picture" with scenarios {
  with_map(shortcut_map, () => {
    write_file("other.map", riverside_map)
    run = run_command("town.map other.map")
    expect read_file("other.map") == riverside_map
    expect run == CommandResult { exit_code: 2, stderr: not_a_picture }
  })
}

test "whatever a file holds, a run only replaces it if it's empty or a picture" (
  contents: List<u8>,
  is_picture: Bool,
  has_svg_name: Bool,
) with scenarios {
  name = if has_svg_name { "out.svg" } else { "notes.txt" }
  with_map(four_places("road R: A -> B: 1\ncommuters A -> B: 1"), () => {
    expect run_command("town.map fresh.svg").exit_code == 0
    drawing = read_file_bytes("fresh.svg") else panic("it was saved")
    earlier = if is_picture { drawing + contents } else { contents }
    write_file(name, earlier)
    run = run_command("town.map {name}")
    if earlier.is_empty() or earlier.starts_with("<svg") {
      expect run.exit_code == 0 and read_file_bytes(name) == drawing
    } else {
      expect run == CommandResult { exit_code: 2, stderr: not_a_picture }
      expect read_file_bytes(name) == earlier
    }
  })
}

test "notes that are saved under the picture's name during a run are left alone" with scenarios {
  with_map(shortcut_map, () => {
    // By this file operation, the map has been read and the picture's name has been found free.
    (run, _) = sim.pause_at_file_operation(
      5,
      1m,
      () => run_command("town.map town.svg"),
      _ => write_file("town.svg", "my notes\n"),
    )

    expect run == CommandResult { exit_code: 2, stderr: not_a_picture }
    expect read_file("town.svg") == "my notes\n"
  })
}

// Another program saves `arriving` as out.svg, just before one of a run's file operations. This
// returns what that program replaced, or none if the run had ended by then.
fn save_meanwhile(command: Str, operation: Int, arriving: Str) -> (CommandResult, Text?) {
  sim.pause_at_file_operation(
    operation,
    1m,
    () => run_command(command),
    _ => {
      replaced = read_file("out.svg") else ""
      write_file("out.svg", arriving)
      replaced
    },
  )
}

// Rule 12 in NOTES.md.
test "a file that arrives under the picture's name is treated as if it had always been there"
    with scenarios {
  set_time_limit(120s)
  command = "town.map out.svg{each("", " --open S")}"
  earlier: Str? = each(none, "", "<svg>earlier</svg>")
  arriving = each("my notes\n", "<svg>another run's</svg>")
  with_map(four_places("road R: A -> B: 1\nroad S: A -> B: 2\ncommuters A -> B: 1"), () => {
    _ = run_command(command)
    drawing = read_file("out.svg") else panic("it was saved")
    write_file("out.svg", arriving)
    expected = (run_command(command), read_file("out.svg"))

    // This has an item for each file operation, up to the one that puts the picture in place.
    var is_right = List<Bool>()
    loop {
      if earlier is some(text) { write_file("out.svg", text) } else { remove_file("out.svg") }
      (run, replaced) = save_meanwhile(command, is_right.size + 1, arriving)
      if replaced is none or replaced == drawing { break }
      is_right.push((run, read_file("out.svg")) == expected)
    }

    // A free name can be taken in one step. But to look at a file and replace it takes five more
    // once it's open, and a change in that instant can't be seen.
    unseen = if earlier is none { 0 } else { 5 }
    expect is_right.size > unseen + 5 and is_right[..is_right.size - unseen].all(right => right)
  })
}

test "a picture that can't be saved exits with 3, and there's no report" with scenarios {
  map = each(shortcut_map, bridge_or_ferry)
  message = `"nowhere/town.svg": no such file or folder`
  check_refusal(map, "town.map nowhere/town.svg", exit_code: 3, message)
}
