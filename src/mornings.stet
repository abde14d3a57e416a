// Runs a town morning after morning, until its traffic settles.
import random
import ./routing { Network }
import ./traffic { Switch, Traffic }

pub type Pace = Int where it >= 1, "must be at least 1"

// `pace` is how many switches a morning may have, and `seed` decides who makes them.
pub data Habits { pace: Pace, seed: Int }

// The traffic after a morning's switches. The first morning has none.
pub data Morning { traffic: Traffic, switches: Size, last_switch: Switch? }

pub type Run { pub readonly mornings: List<Morning> } where mornings.size > 0
  // A run only ends when no driver can gain alone.
  claim @mornings[@mornings.size - 1].traffic.is_settled()

// "A few" is one commuter in 50, so that a large town settles in about as many mornings as a small.
pub fn usual_pace(commuters: Int) -> Pace { max(commuters / 50, 3) }

// This always ends. Add up, for each lane, its times with 1, 2 and so on up to all of its cars.
// That sum (Rosenthal's potential) is never negative, and each switch lowers it by the switcher's
// gain.
pub fn Run.until_settled(network: Network, habits: Habits) -> Run {
  claim if succeeds {
    every morning in result.mornings { identical(morning.traffic.network, network) }
  }

  claim if fails {
    fails traffic.CutOff(cut_off) and traffic.is_cut_off(network, cut_off.group)
  }

  var today = Traffic.first_morning(network), rng = random.new(habits.seed)
  var mornings: List<Morning> = [Morning { traffic: today, switches: 0, last_switch: none }]
  loop {
    invariant mornings.size > 0 and identical(today, mornings[mornings.size - 1].traffic)

    var last_switch = today.switch_one(edit rng) else return Run { mornings }
    var switches = 1
    while switches < habits.pace {
      last_switch = today.switch_one(edit rng) else break
      switches += 1
    }

    mornings.push(Morning { traffic: today, switches, last_switch })
  }
}

pub fn Run.settled(self) -> read Traffic {
  claim result.is_settled()

  @mornings[@mornings.size - 1].traffic
}

pub fn Run.last_morning(self) -> Size { @mornings.size - 1 }

// Once traffic has settled, every later morning is the same.
pub fn Run.traffic_on(self, morning: Size) -> read Traffic {
  @mornings[min(morning, @last_morning())].traffic
}
