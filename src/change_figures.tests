// Works out what the report and the picture of a change should show. As in figures.tests, only who
// takes which route comes from the program.
import ./change { Action, Change }
import ./figures { Day, is_everyone_slower, shown_gap }
import ./model { Model, Parts }
import ./mornings { Habits }
import ./samples

// One road's change in a model's town.
pub data Trial { plain: Model, action: Action, road: Size, habits: Habits }

// Picks one of the roads that everybody can do without. Returns none if there's no such road.
pub fn Trial.pick(plain: Model, action: Action, choice: u8, habits: Habits) -> Trial? {
  spare =
    List<Size>.filled_by(plain.roads.size, road => road).filter(road => plain.cut_off(road) is none)
  if spare.is_empty() { return none }
  Trial { plain, action, road: spare[choice % spare.size], habits }
}

pub fn Trial.run(self) -> Change {
  Change.of(samples.read(@plain.text()), @action, @road, @habits)
}

// These come from a run without the options.
pub fn Trial.days_before(self) -> List<Day> {
  figures.days(@plain, if @action == :open { @road } else { none }, @habits)
}

pub fn Trial.before(self) -> Day {
  @days_before().last() else panic("a run has a first morning")
}

pub fn Trial.days_after(self) -> List<Day> {
  figures.days_of(@run().after, @plain, if @action == :close { @road } else { none })
}

pub fn Trial.after(self) -> Day { @days_after().last() else panic("a run has a first morning") }

// No route takes both directions of a road, so this counts its cars.
pub fn Trial.diverted(self) -> Int {
  before = @before()
  links = @plain.links()
  List
    .filled_by(links.size, lane => if links[lane].road == @road { before.cars(lane) } else { 0 })
    .sum()
}

// The report's last two lines.
pub fn Trial.conclusion(self) -> List<Text> { [@first_effect(), @finding()] }

fn Trial.first_effect(self) -> Text {
  if @action == :close {
    drivers = @diverted()
    if drivers == 0 { return "Nobody was using it." }
    who = if drivers == 1 { "1 driver" } else { "{drivers.with_commas()} drivers" }
    return "It diverts {who}, and that morning's average trip is {@days_after()[0].average()} minutes."
  }

  // At one switch a morning, the first driver has a morning to themselves.
  slow = Trial { ..self, habits: Habits { ..@habits, pace: 1 } }.days_after()
  first = slow.get(1)?.last_switch else return "No driver can gain by taking it."
  expect slow[1].uses(@road)
  saving = shown_gap(@before().trip(first.left), slow[1].trip(first.joined))
  "The first driver to take it saves {saving} minutes."
}

fn Trial.finding(self) -> Text {
  (before, after) = (@before(), @after())
  subject = if @action == :open { "Opening R{@road}" } else { "Closing R{@road}" }
  if before.total() == after.total() { return "{subject} leaves the average trip the same." }
  gap = shown_gap(before.total(), after.total(), before.commuters())
  var line = "{subject} makes the average trip {gap} minutes {way(before.total(), after.total())}."
  if is_everyone_slower(after, before) { line.add(" Everyone is slower.") }
  if is_everyone_slower(before, after) { line.add(" Everyone is quicker.") }
  line
}

pub fn way(before: Parts, after: Parts) -> Text {
  if after < before { "shorter" } else { "longer" }
}
