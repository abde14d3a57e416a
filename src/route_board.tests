import ./map_file
import ./model { four_places }
import ./mornings { Habits, Run }
import ./routing { Network }
import ./samples
import ./viewer

fn run_of(map: Str, closed: Size? = none) -> Run {
  Run.until_settled(Network { town: samples.read(map), closed }, Habits { pace: 80, seed: 1 })
}

fn board_for(run: Run) -> Board {
  Board.of([run.settled()], run.mornings.map(morning => morning.traffic), 500.0)
}

test "the route that wins comes first, and is marked closed in the other panel" {
  open = run_of(samples.shortcut_map)
  board = board_for(open)
  expect board.routes == [[0, 4, 3], [0, 1]] and not board.has_others
  drawing = board.draw(open.settled()).into_text()
  expect [
    ">Home → Mill → Farm → Work<",
    ">4,000 drivers<",
    ">80.00 min<",
    ">0 drivers<",
    ">85.00 min<",
  ].all(words => drawing.contains(words))
  expect board.draw(run_of(samples.shortcut_map, closed: 4).settled()).text().contains(">closed<")
}

test "routes beyond the colors are counted together, and parallel roads are told apart" {
  var lines = "commuters A -> B: 30\n"
  for road in 0..10 { lines.add("road R{road}: A -> B: n\n") }
  run = run_of(four_places(lines))
  drawing = board_for(run).draw(run.settled()).into_text()
  expect drawing.count(">3 drivers<") == 7 and drawing.count(">9 drivers<") == 1
  expect drawing.contains(">A → B by R0<") and drawing.contains(">Other routes<")
}

test "a route that nobody takes counts the car of a driver who would join it" {
  run = run_of(four_places("road R: A -> B: 30 n\nroad S: A -> B: 25\ncommuters A -> B: 2"))
  expect run.settled().cars == [0, 2]
  drawing = board_for(run).draw(run.settled()).into_text()
  expect drawing.contains(">25.00 min<") and drawing.contains(">30.00 min<")
}

test "a long route goes on to another line, and the rows below make room" {
  run = run_of(
    samples.shortcut_map
      .replace("Mill", "The Old Flour Mill")
      .replace("Farm", "Windy Hill Farm Shop")
  )
  board = board_for(run)
  rows = viewer.read("<g>{board.draw(run.settled()).text()}</g>").all("g")
  expect rows[0].texts()[..2] == ["Home → The Old Flour Mill", "→ Windy Hill Farm Shop → Work"]
  expect rows[0].all("text")[..2].map(line => line.position().y) == [14.5, 36.5]
  expect rows[1].attribute("transform").starts_with("translate(0 44)") and board.height() == 66.0
}

test "the direction marks around a right-to-left name take no room" {
  expect helvetica_width(isolated("\u{5d0}"), row_font) == helvetica_width("\u{5d0}", row_font)
}

test "a map can't have direction marks of its own" {
  mark = each("\u{2066}", "\u{2067}", "\u{2068}", "\u{2069}", "\u{202e}", "\u{200f}", "\u{61c}")
  expect map_file.parse(
    samples.shortcut_map.replace("Farm", "Fa{mark}rm")
  ) fails map_file.MapError { .. }
}
