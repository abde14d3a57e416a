// How long a road takes as its traffic grows, in its town's ticks. Each term is a factor times a
// power of the number of cars.
import ./minutes { Ticks }

pub data Term { factor: Ticks, power: Size } where factor >= 0

pub data Curve { terms: List<Term> }

// The curve's value, with no limit on its size.
pub spec fn Curve.exact_time(self, cars: Int) -> Ticks {
  claim if cars >= 0 { result >= 0 }

  @terms.sum(term => term.factor * cars.power(term.power))
}

// The time that the road takes with this many cars on it, or none if that's too large to hold.
pub fn Curve.checked_time(self, cars: Size) -> Ticks? {
  claim if result is some(time) { time == @exact_time(cars) and time >= 0 }
  claim if result is none { i128(@exact_time(cars)) > i128.max_value() }

  var total: i128 = 0
  for term in @terms { total = try total.checked_add(try term.checked_time(cars)) }

  Ticks(total)
}

fn Term.checked_time(self, cars: Size) -> i128? {
  claim terminates
  claim if result is some(time) { time == Int(@factor) * cars.power(@power) }
  claim if result is none { Int(@factor) * cars.power(@power) > i128.max_value() }

  var time = i128(@factor), left = @power
  while left > 0 {
    invariant time * cars.power(left) == Int(@factor) * cars.power(@power)

    // A power can be huge, so this stops once multiplying changes nothing, or overflows.
    if time == 0 or cars == 1 { break }
    time = try time.checked_mul(cars)
    left -= 1
  }

  time
}
