import ./model { four_places }
import ./samples { shortcut_map }

fn finding_for(map: Str) -> Text {
  finding(Study.of(samples.read(map), Habits { pace: 80, seed: 1 }))
}

fn two_roads(first: Str, second: Str) -> Text {
  four_places("road R: A -> B: {first}\nroad S: A -> B: {second}\ncommuters A -> B: 2")
}

test "a harmful road is only said to slow everyone if it does" {
  expect finding_for(shortcut_map)
    == "The Shortcut slows everyone: the average trip is 15.00 minutes longer while it's open."
  expect finding_for(shortcut_map + "road Track: Mill -> Farm: 30\ncommuters Mill -> Farm: 1")
    == "The Shortcut does more harm than good: the average trip is 14.99 minutes longer while it's open."
}

test "each way for no road to be to blame" {
  expect finding_for(two_roads("5", "7"))
    == "No road is to blame. R is missed least: closing it adds 2.00 minutes to the average trip."
  expect finding_for(two_roads("5", "5.001")).contains("adds under 0.01 minutes")
  expect finding_for(two_roads("5", "5")).ends_with("closing it leaves the average trip the same.")
  expect finding_for(four_places("road R: A -> B: 5\ncommuters A -> B: 2"))
    == "No road is to blame: each one in use is somebody's only way to work."
}
