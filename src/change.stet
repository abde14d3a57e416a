// Opens or closes one road on settled traffic, and lets it settle again.
import ./mornings { Habits, Run }
import ./routing { Network }
import ./town { Town }

pub table Action | verb: Str | gerund: Str | otherwise: Str {
  open           | "opens"   | "Opening"   | "stays closed"
  close          | "closes"  | "Closing"   | "stays open"
}

// The first morning of `after` is the morning of the change.
pub data Change { action: Action, road: Size, before: Run, after: Run }

pub fn Change.of(town: Frozen<Town>, action: Action, road: Size, habits: Habits) -> Change {
  closed: Size? = if action == :open { road } else { none }
  before = Run.until_settled(Network { town, closed }, habits)
  start = match action {
    :open => before.settled().reopened()
    :close => before.settled().diverted(road)
  }

  Change { action, road, before, after: Run.starting_with(start, habits) }
}

// The number of the morning of the change, counting from 1.
pub fn Change.morning(self) -> Size { @before.mornings.size + 1 }

pub fn Change.diverted_drivers(self) -> Int { @before.settled().drivers_using(@road) }
