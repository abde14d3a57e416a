// What one panel of the picture shows, morning by morning. Mornings are counted from 0 here.
import ./change { Change }
import ./minutes { difference }
import ./mornings { Run }
import ./traffic { Traffic }

pub data Scene { traffic: Traffic, caption: Text }

// `first_number` is what the report calls the first scene's morning. The last scene is settled.
pub data Story { first_number: Size, scenes: List<Scene> } where scenes.size > 0

pub fn Story.of(run: Run) -> Story {
  Story { first_number: 1, scenes: scenes_of(run, first_number: 1) }
}

// The last morning before a change, and nothing after it.
pub fn Story.without(changed: Change) -> Story {
  run = changed.before
  number = run.mornings.size
  scene = Scene { traffic: run.settled(), caption: caption(run, run.last_morning(), number) }
  Story { first_number: number, scenes: [scene] }
}

// Where the change comes in its story, which has one morning before it.
pub const change_morning_index = 1

pub fn Story.through(changed: Change) -> Story {
  var story = Story.without(changed)
  story.scenes.append(scenes_of(changed.after, first_number: changed.morning_number()))
  story.scenes[change_morning_index].caption = change_caption(changed)
  story
}

pub fn Story.last_morning(self) -> Size { @scenes.size - 1 }

pub fn Story.settled(self) -> read Traffic { @scenes[@last_morning()].traffic }

// Once traffic has settled, every later morning is the same.
pub fn Story.traffic_on(self, morning: Size) -> read Traffic {
  @scenes[min(morning, @last_morning())].traffic
}

fn scenes_of(run: Run, first_number: Size) -> List<Scene> {
  List.filled_by(run.mornings.size, morning => Scene {
    traffic: run.traffic_on(morning),
    caption: caption(run, morning, number: first_number + morning),
  })
}

// The panel's heading has the road's name.
fn change_caption(changed: Change) -> Text {
  is_settled = changed.after.last_morning() == 0
  effect: Text = match changed.action {
    :open if is_settled => "no driver can gain alone"
    :open => "everybody keeps their route"
    :close => "{changed.diverted_drivers().with_noun("driver is", "drivers are")} diverted"
  }

  lead = if is_settled { "Settled on morning" } else { "Morning" }
  "{lead} {changed.morning_number().with_commas()}: the road {changed.action.verb}, and {effect}."
}

// `number` is what the report calls this morning.
fn caption(run: Run, morning: Size, number: Size) -> Text {
  day = number.with_commas()
  if morning == run.last_morning() { return "Settled on morning {day}: no driver can gain alone." }
  today = run.mornings[morning]
  switch =
    today.last_switch else return "Morning {day}: everyone takes a route with the fewest roads."
  saving = difference(today.traffic.in_minutes(switch.before - switch.after))
  if today.switches == 1 {
    return "Morning {day}: one driver switches, and saves {saving} min."
  }

  "Morning {day}: {today.switches.with_commas()} switches, and the last saves {saving} min."
}
