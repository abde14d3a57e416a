// What one panel of the picture shows, morning by morning. Mornings are counted from 0 here.
import ./minutes { difference }
import ./mornings { Run }
import ./traffic { Traffic }

pub data Scene { traffic: Traffic, caption: Text }

// The last scene's traffic is settled.
pub data Story { scenes: List<Scene> } where scenes.size > 0

pub fn Story.of(run: Run) -> Story {
  Story {
    scenes: List.filled_by(run.mornings.size, morning => Scene {
      traffic: run.traffic_on(morning),
      caption: caption(run, morning, number: morning + 1),
    }),
  }
}

pub fn Story.last_morning(self) -> Size { @scenes.size - 1 }

pub fn Story.settled(self) -> read Traffic { @scenes[@last_morning()].traffic }

// Once traffic has settled, every later morning is the same.
pub fn Story.traffic_on(self, morning: Size) -> read Traffic {
  @scenes[min(morning, @last_morning())].traffic
}

// `number` is what the report calls this morning.
fn caption(run: Run, morning: Size, number: Size) -> Text {
  day = number.with_commas()
  if morning == run.last_morning() { return "Settled on morning {day}: no driver can gain alone." }
  today = run.mornings[morning]
  switch =
    today.last_switch else return "Morning {day}: everyone takes a route with the fewest roads."
  saving = difference(switch.before - switch.after)
  if today.switches == 1 {
    return "Morning {day}: one driver switches, and saves {saving} min."
  }

  "Morning {day}: {today.switches.with_commas()} switches, and the last saves {saving} min."
}
