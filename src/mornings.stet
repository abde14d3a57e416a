// Runs a town morning after morning, until its traffic settles.
import random
import ./routing { Network }
import ./traffic { Switch, Traffic, is_switch, is_within }

pub type Pace = Int where it >= 1, "must be at least 1"

// `pace` is how many switches a morning may have, and `seed` decides who makes them.
pub data Habits { pace: Pace, seed: Int }

// The traffic after a morning's switches. The first morning has none.
pub data Morning { traffic: Traffic, switches: Size, last_switch: Switch? }

pub type Run {
  pub readonly mornings: List<Morning>,
  pub readonly pace: Pace,
  pub readonly first_switch: Switch?,
} where mornings.size > 0
  claim @mornings[0].switches == 0 and @mornings[0].last_switch is none
  claim (@first_switch is none) == (@mornings.size == 1)
  claim if @first_switch is some(first) {
    any after: Traffic { is_switch(@mornings[0].traffic, first, after) }
  }
  // Each later morning is the one before it, changed by its switches and by nothing else.
  claim every day in 1..@mornings.size { follows(@mornings[day - 1], @mornings[day]) }
  // A morning has as many switches as the pace allows, and only the last may have fewer.
  claim every day in 1..@mornings.size { 1 <= @mornings[day].switches <= @pace }
  claim every day in 1..@mornings.size - 1 { @mornings[day].switches == @pace }
  // What a class would notice if the pace were broken: a road filling or emptying all at once.
  claim every day in 1..@mornings.size {
    is_within(@mornings[day - 1].traffic, @pace, @mornings[day].traffic)
  }
  // A run only ends when no driver can gain alone.
  claim @mornings[@mornings.size - 1].traffic.is_settled()

// Whether this many switches, made one after another, lead from `start` to `end`.
pub spec fn leads_to(start: Traffic, switches: Int, end: Traffic) -> Bool {
  if switches <= 0 { return identical(start, end) }
  any before: Traffic {
    leads_to(start, switches - 1, before) and any switch: Switch { is_switch(before, switch, end) }
  }
}

pub spec fn follows(yesterday: Morning, today: Morning) -> Bool {
  today.last_switch is some(last) and any before: Traffic {
    leads_to(yesterday.traffic, today.switches - 1, before)
      and is_switch(before, last, today.traffic)
  }
}

// "A few" is one commuter in 50, so that a large town settles in about as many mornings as a small.
pub fn usual_pace(commuters: Int) -> Pace { max(commuters / 50, 3) }

pub fn Run.until_settled(network: Network, habits: Habits) -> Run {
  claim terminates
  claim if succeeds {
    result.pace == habits.pace
      and result.mornings[0].traffic.takes_fewest_roads()
      and every morning in result.mornings { identical(morning.traffic.network, network) }
  }

  claim if fails {
    fails traffic.CutOff(cut_off) and traffic.is_cut_off(network, cut_off.group)
  }

  Run.starting_with(Traffic.first_morning(network), habits)
}

pub fn Run.starting_with(start: Traffic, habits: Habits) -> Run {
  claim terminates
  claim result.pace == habits.pace and identical(result.mornings[0].traffic, start)
  claim every morning in result.mornings { identical(morning.traffic.network, start.network) }
  claim (result.mornings.size == 1) == start.is_settled()

  var today = copy start, rng = random.new(habits.seed), first_switch: Switch? = none
  var mornings: List<Morning> = [Morning { traffic: today, switches: 0, last_switch: none }]
  loop {
    invariant mornings.size > 0 and identical(today, mornings[mornings.size - 1].traffic)
    invariant mornings.size == 1
      or mornings[mornings.size - 1].switches == habits.pace
      or today.is_settled()
    decreases today.potential()

    spec yesterday = today
    spec var before = today  // This is the traffic just before `last_switch`.
    var last_switch = today.switch_one(edit rng)
      else return Run { mornings, pace: habits.pace, first_switch }
    if first_switch is none { first_switch = last_switch }
    var switches = 1
    while switches < habits.pace {
      invariant leads_to(yesterday, switches - 1, before) and is_switch(before, last_switch, today)
      invariant is_within(yesterday, switches, today)

      spec now = today
      last_switch = today.switch_one(edit rng) else break
      spec before = now
      switches += 1
    }

    mornings.push(Morning { traffic: today, switches, last_switch })
  }
}

pub fn Run.settled(self) -> read Traffic {
  claim result.is_settled()

  @mornings[@mornings.size - 1].traffic
}

pub fn Run.last_morning(self) -> Size { @mornings.size - 1 }

// A morning's index counts from 0, up to `last_morning`.
pub fn Run.traffic_on(self, morning_index: Size) -> read Traffic {
  @mornings[morning_index].traffic
}
