import ./change { Action }
import ./change_figures { Trial, way }
import ./figures { Day, cells, expected_routes, shown, shown_gap }
import ./model { Journey, Model, ModelRoad }
import ./mornings { Habits }
import ./samples { Paradox, Sketch, SmallHabits }

fn expected_journey(before: Day, after: Day, group: Size) -> Text {
  size = before.plain.groups()[group].size
  [earlier, later] = [before, after].map(day => {
    day.flows.filter(flow => flow.group == group).sum(flow => day.trip(flow.route) * flow.drivers)
  }) else panic("there are two days")

  effect = if earlier == later {
    "none"
  } else {
    "{shown_gap(earlier, later, size)} {way(earlier, later)}"
  }

  name = figures.journey(before.plain, group)
  "{name} | {shown(earlier, size)} | {shown(later, size)} | {effect}"
}

fn expected_report(trial: Trial) -> List<Text> {
  (before, after) = (trial.before(), trial.after())
  settled = trial.days_before().size
  last = settled + trial.days_after().size
  name = "R{trial.road}"
  start = if trial.action == :open { "{name} closed" } else { "every road open" }
  verb = if trial.action == :open { "opens" } else { "closes" }
  var lines: List<Text> = [
    "The Road That Slows Everyone",
    "{before.commuters().with_noun("commuter", "commuters")}, with up to {trial.habits.pace.with_noun("switch", "switches")} a morning. Times are in minutes.",
    "",
    "With {start}, traffic settles on morning {settled.with_commas()}:",
  ]

  lines += expected_routes(before)
  lines.push(
    "{name} {verb} on morning {(settled + 1).with_commas()}, and traffic settles on morning {last.with_commas()}:"
  )
  lines += expected_routes(after)
  lines += ["Each journey's average trip:", "Journey | Before | After | Change"]
  for group in 0..trial.plain.groups().size { lines.push(expected_journey(before, after, group)) }
  lines + [""] + trial.conclusion()
}

// Returns the report's lines, so that an example can show that it reaches its case.
fn checked_report(trial: Trial) -> List<Text> {
  lines = cells(text(trial.run()))
  expect lines == expected_report(trial)

  // Rule 13 in NOTES.md.
  if lines.has("No driver can gain by taking it.") or lines.has("Nobody was using it.") {
    expect trial.days_after().map(day => day.flows) == [trial.before().flows]
  }

  lines
}

test "every line of a change's report agrees with the model" (
  sketch: Sketch,
  action: Action,
  choice: u8,
  small: SmallHabits,
) {
  set_time_limit(120s)
  if Trial.pick(sketch.model(), action, choice, small.habits()) is some(trial) {
    _ = checked_report(trial)
  }
}

test "the report of a shortcut's change agrees with the model" (
  paradox: Paradox,
  action: Action,
  small: SmallHabits,
) {
  set_time_limit(120s)
  _ = checked_report(Trial { plain: paradox.model(), action, road: 4, habits: small.habits() })
}

test "the report of a blamed road's change agrees with the model, luck or not" (
  seed: u16,
  small: SmallHabits,
  is_luck: Bool,
) {
  set_time_limit(120s)
  habits = small.habits()
  plain = figures.blaming_hamlet(seed, habits, is_luck)
  road = figures.blamed_road(plain, habits) else panic("a road is blamed")
  _ = checked_report(Trial { plain, action: :close, road, habits })
  expect checked_report(Trial { plain, action: :open, road, habits })
      .has("No driver can gain by taking it.")
    == is_luck
}

test "a change's large numbers have commas" {
  plain = samples.braess(8000, highway: 9000, shortcut: 0)
  lines =
    checked_report(Trial { plain, action: :close, road: 4, habits: Habits { pace: 7, seed: 1 } })
  expect lines.has("R4 closes on morning 1,145, and traffic settles on morning 1,717:")
  expect lines.has("It diverts 8,000 drivers, and that morning's average trip is 2,125.00 minutes.")
}

test "a change that's too small to show keeps its direction" {
  plain = Model {
    roads: [
      ModelRoad { from: :a, to: :b, fixed: 5, per_car: 0 },
      ModelRoad { from: :a, to: :b, fixed: 5.000000001, per_car: 0 },
      ModelRoad { from: :c, to: :d, fixed: 5, per_car: 0 },
    ],
    commuters: [Journey { home: :a, work: :b, size: 1 }, Journey { home: :c, work: :d, size: 9 }],
  }

  opening = Trial { plain, action: :open, road: 0, habits: Habits { pace: 1, seed: 1 } }
  expect checked_report(opening).last_items(5) == [
    "A → B | 5.00 | 5.00 | under 0.01 shorter",
    "C → D | 5.00 | 5.00 | none",
    "",
    "The first driver to take it saves under 0.01 minutes.",
    "Opening R0 makes the average trip under 0.01 minutes shorter.",
  ]
  expect checked_report(Trial { ..opening, action: :close }).last_items(2) == [
    "It diverts 1 driver, and that morning's average trip is 5.00 minutes.",
    "Closing R0 makes the average trip under 0.01 minutes longer.",
  ]
}
