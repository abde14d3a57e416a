import ./model { four_places }
import ./mornings { Habits, Run }
import ./routing { Network }
import ./samples

fn run_of(map: Str, closed: Size? = none) -> Run {
  Run.until_settled(Network { town: samples.read(map), closed }, Habits { pace: 80, seed: 1 })
}

fn board_for(run: Run) -> Board {
  Board.of([run.settled()], run.mornings.map(morning => morning.traffic))
}

test "the route that wins comes first, and is marked closed in the other panel" {
  open = run_of(samples.shortcut_map)
  board = board_for(open)
  expect board == Board { routes: [[0, 4, 3], [0, 1]], has_others: false }
  drawing = board.draw(open.settled(), 500.0).into_text()
  expect [
    ">Home → Mill → Farm → Work<",
    ">4,000 drivers<",
    ">80.00 min<",
    ">0 drivers<",
    ">85.00 min<",
  ].all(words => drawing.contains(words))
  expect board.draw(run_of(samples.shortcut_map, closed: 4).settled(), 500.0)
    .text()
    .contains(">closed<")
}

test "routes beyond the colors are counted together, and parallel roads are told apart" {
  var lines = "commuters A -> B: 30\n"
  for road in 0..10 { lines.add("road R{road}: A -> B: n\n") }
  run = run_of(four_places(lines))
  drawing = board_for(run).draw(run.settled(), 500.0).into_text()
  expect drawing.count(">3 drivers<") == 7 and drawing.count(">9 drivers<") == 1
  expect drawing.contains(">A → B by R0<") and drawing.contains(">Other routes<")
}

test "a route that nobody takes counts the car of a driver who would join it" {
  run = run_of(four_places("road R: A -> B: 30 n\nroad S: A -> B: 25\ncommuters A -> B: 2"))
  expect run.settled().cars == [0, 2]
  drawing = board_for(run).draw(run.settled(), 500.0).into_text()
  expect drawing.contains(">25.00 min<") and drawing.contains(">30.00 min<")
}
