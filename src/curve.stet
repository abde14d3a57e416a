// How long a road takes as its traffic grows, in its town's ticks. Each term is a factor times a
// power of the number of cars.
import ./minutes { Ticks }

pub data Term { factor: Ticks, power: Size } where factor >= 0

pub data Curve { terms: List<Term> }

// The curve's value, with no limit on its size.
pub spec fn Curve.exact_time(self, cars: Int) -> Int {
  claim if cars >= 0 { result >= 0 }

  @terms.sum(term => term.factor * cars.power(term.power))
}

// The time that the road takes with this many cars on it, or none if that's too large to hold.
pub fn Curve.checked_time(self, cars: Size) -> Ticks? {
  claim if result is some(time) { time == @exact_time(cars) and time >= 0 }
  claim if result is none { @exact_time(cars) > i128.max_value() }

  var total: Ticks = 0
  for term in @terms { total = try total.checked_add(try term.checked_time(cars)) }

  total
}

fn Term.checked_time(self, cars: Size) -> Ticks? {
  claim terminates
  claim if result is some(time) { time == @factor * cars.power(@power) }
  claim if result is none { @factor * cars.power(@power) > i128.max_value() }

  var time = @factor, left = @power
  while left > 0 {
    invariant time * cars.power(left) == @factor * cars.power(@power)

    proof power_of_one(left)

    // A power can be huge, so this stops once multiplying changes nothing, or overflows.
    if time == 0 or cars == 1 { break }
    time = try time.checked_mul(cars)
    left -= 1
  }

  time
}

proof fn power_of_one(power: Size) {
  claim Int(1).power(power) == 1

  if power > 0 { power_of_one(power - 1) }
}
