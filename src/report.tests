import ./figures { Day, cells, expected_routes, journey }
import ./model { Journey, Model, ModelRoad, four_places }
import ./samples { Paradox, Sketch, SmallHabits, shortcut_map }

fn finding_for(map: Str) -> Text {
  finding(Study.of(samples.read(map), Habits { pace: 80, seed: 1 }))
}

fn two_roads(first: Str, second: Str) -> Text {
  four_places("road R: A -> B: {first}\nroad S: A -> B: {second}\ncommuters A -> B: 2")
}

test "a harmful road is only said to slow everyone if it does" {
  expect finding_for(shortcut_map)
    == "The Shortcut slows everyone: the average trip is 15.00 minutes longer while it's open."
  expect finding_for(shortcut_map + "road Track: Mill -> Farm: 30\ncommuters Mill -> Farm: 1")
    == "The Shortcut does more harm than good: the average trip is 14.99 minutes longer while it's open."
}

test "the finding has its own words for each way that no road is to blame" {
  expect finding_for(two_roads("5", "7"))
    == "No road is to blame. R is missed least: closing it adds 2.00 minutes to the average trip."
  expect finding_for(two_roads("5", "5.001")).contains("adds under 0.01 minutes")
  expect finding_for(two_roads("5", "5")).ends_with("closing it leaves the average trip the same.")
  expect finding_for(four_places("road R: A -> B: 5\ncommuters A -> B: 2"))
    == "No road is to blame: each one in use is somebody's only way to work."
}

fn expected_closure(open: Day, road: Size, habits: Habits) -> Text {
  if open.plain.cut_off(road) is some(group) {
    return "R{road} | - | - | - | cuts off {journey(open.plain, group)}"
  }

  days = figures.days(open.plain, road, habits)
  closed = days[days.size - 1]
  gap = figures.shown_gap(open.total(), closed.total(), open.commuters())
  effect = if closed.total() < open.total() {
    "{gap} shorter"
  } else if closed.total() > open.total() {
    "{gap} longer"
  } else {
    "none"
  }

  var note = if open.uses(road) { "" } else { " | unused when open" }
  if not open.uses(road) and effect != "none" { note.add(", so the change is luck") }
  "R{road} | {closed.average()} | {effect} | morning {days.size.with_commas()}{note}"
}

fn expected_report(plain: Model, habits: Habits) -> List<Text> {
  days = figures.days(plain, none, habits)
  open = days[days.size - 1]
  commuters = open.commuters().with_noun("commuter", "commuters")
  var lines: List<Text> = [
    "The Road That Slows Everyone",
    "{commuters}, with up to {habits.pace.with_noun("switch", "switches")} a morning. Times are in minutes.",
    "",
    "With every road open, traffic settles on morning {days.size.with_commas()}:",
  ]

  lines += expected_routes(open)
  lines += ["With each road closed in turn:", "Road | Average | Change | Settled on"]
  for road in 0..plain.roads.size { lines.push(expected_closure(open, road, habits)) }
  lines.push("")
  if figures.chosen_road(plain, habits) is some(road) {
    lines.push("With R{road} closed:")
    lines += expected_routes(figures.settled(plain, road, habits))
  }

  lines + figures.conclusion(plain, habits)
}

// Returns the report's lines, so that an example can show that it reaches its case.
fn checked_report(plain: Model, habits: Habits) -> List<Text> {
  lines = cells(text(Study.of(samples.read(plain.text()), habits), habits))
  check_table_backs_finding(lines)
  expect lines == expected_report(plain, habits)
  lines
}

// The harm would be a row that contradicts the finding, with nothing to say why.
fn check_table_backs_finding(lines: [Text]) {
  if not lines.any(line => line.starts_with("No road is to blame")) { return }
  for line in lines {
    if line.contains(" shorter | ") { expect line.ends_with("luck") }
  }
}

test "every line of a report agrees with the model" (sketch: Sketch, small: SmallHabits) {
  _ = checked_report(sketch.model(), small.habits())
}

test "the report of a town with a paradox agrees with the model" (
  paradox: Paradox,
  small: SmallHabits,
) {
  _ = checked_report(paradox.model(), small.habits())
}

test "the report of a hamlet with a road to blame agrees with the model, luck or not" (
  seed: u16,
  small: SmallHabits,
  is_luck: Bool,
) {
  set_time_limit(120s)
  _ = checked_report(figures.blaming_hamlet(seed, small.habits(), is_luck), small.habits())
}

test "the report agrees with the model where closing an unused road changes the average" (
  seed: u16,
  small: SmallHabits,
  is_shorter: Bool,
) {
  set_time_limit(120s)
  habits = small.habits()
  hamlet = samples.hamlet_where(seed, plain => {
    open = figures.settled(plain, none, habits)
    List<Size>
      .filled_by(plain.roads.size, road => road)
      .filter(road => not open.uses(road))
      .any(road => {
        total = figures.settled(plain, road, habits).total()
        if is_shorter { total < open.total() } else { total > open.total() }
      })
  })

  _ = checked_report(hamlet, habits)
}

test "a report's large numbers have commas" {
  lines =
    checked_report(samples.braess(8000, highway: 9000, shortcut: 0), Habits { pace: 7, seed: 1 })
  expect lines.has("R1 | 2,000.00 | none | morning 1,144 | unused when open")
  expect lines.has("R4 | 1,625.00 | 375.00 shorter | morning 573")
}

test "a change that's too small to show keeps its direction" {
  plain = Model {
    roads: [
      ModelRoad { from: :a, to: :b, fixed: 5, per_car: 0 },
      ModelRoad { from: :a, to: :b, fixed: 5.000000001, per_car: 0 },
      ModelRoad { from: :c, to: :d, fixed: 5, per_car: 0 },
    ],
    commuters: [Journey { home: :a, work: :b, size: 1 }, Journey { home: :c, work: :d, size: 9 }],
  }

  // The two averages are the same to nine places.
  lines = checked_report(plain, Habits { pace: 1, seed: 1 })
  expect lines.has("R0 | 5.00 | under 0.01 longer | morning 1")
  expect lines.has("R2 | - | - | - | cuts off C → D")
}

test "a change is rounded once, and not after each average has lost its last places" {
  // These averages are 0.005 apart to nine places, but really a little less.
  expect finding_for(two_roads("2/3", "0.671666666 + 0.000000001/3"))
    .contains("adds under 0.01 minutes")
  expect finding_for(two_roads("2/3", "2/3 + 1/200")).contains("adds 0.01 minutes")
}

test "the smallest towns with a paradox fall on both sides of slowing everyone" {
  var findings = List<Text>()
  for commuters in 3..=6 {
    for highway in 0..=3 {
      paradox = Paradox { commuters, highway, shortcut: 0, is_two_way: false, others: none }
      findings.push(checked_report(paradox.model(), Habits { pace: 1, seed: 1 }).last() else "")
    }
  }

  expect findings.any(line => line.starts_with("R4 slows everyone"))
  expect findings.any(line => line.starts_with("R4 does more harm than good"))
  expect findings.any(line => line.starts_with("No road is to blame"))
}
