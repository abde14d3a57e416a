// How long a road takes as its traffic grows: a formula such as `5 + n/10 + 0.002 n^2`, where n is
// the number of cars.
import scan
import ./minutes { Minutes, Ticks }

data Term { factor: Ticks, power: Size } where factor >= 0

pub type Curve { terms: List<Term> }

pub table Problem | message: Str {
  unreadable      | "a travel time looks like 45, n/100 or 5 + 0.1 n + 0.002 n^2"
  bad_number      | "a number in a travel time is below 9 billion, with at most 9 decimal places"
  divides_by_zero | "a travel time can't divide by 0"
  inexact         | "that fraction has no exact decimal, so round it yourself, as in 0.333 n"
}

// The formula's value, with no limit on its size.
pub spec fn Curve.exact_time(self, cars: Int) -> Ticks {
  claim if cars >= 0 { result >= 0 }

  @terms.sum(term => term.factor * cars.power(term.power))
}

// The time that the road takes with this many cars on it, or none if that's too large to hold.
pub fn Curve.checked_time(self, cars: Size) -> Ticks? {
  claim if result is some(time) { time == @exact_time(cars) and time >= 0 }
  claim if result is none { i128(@exact_time(cars)) > i128.max_value() }

  var total: i128 = 0
  for term in @terms { total = try total.checked_add(try term.checked_time(cars)) }

  Ticks(total)
}

fn Term.checked_time(self, cars: Size) -> i128? {
  claim terminates
  claim if result is some(time) { time == Int(@factor) * cars.power(@power) }
  claim if result is none { Int(@factor) * cars.power(@power) > i128.max_value() }

  var time = i128(@factor), left = @power
  while left > 0 {
    invariant time * cars.power(left) == Int(@factor) * cars.power(@power)

    // A power can be huge, so this stops once multiplying changes nothing, or overflows.
    if time == 0 or cars == 1 { break }
    time = try time.checked_mul(cars)
    left -= 1
  }

  time
}

const digits = ascii_set("0123456789")
const decimal_chars = ascii_set("0123456789.")

pub fn parse(text: Str) -> Curve {
  var scanner = scan.new(text)
  var terms: List<Term> = [read_term(edit scanner)]
  while scanner.eat_token("+") { terms.push(read_term(edit scanner)) }
  if scanner.skip_to_token() is not none { fail Problem.unreadable }
  Curve { terms }
}

// Reads a term such as `45`, `0.1 n`, `2*n^2` or `3n/100`.
fn read_term(edit scanner: scan.Scanner) -> Term {
  number = scanner.eat_word(decimal_chars)
  needs_cars = number.is_empty() or scanner.eat_token("*")
  has_cars = scanner.eat_token("n")
  if needs_cars and not has_cars { fail Problem.unreadable }

  factor: Minutes = if number.is_empty() {
    1
  } else {
    Minutes.read(number) else fail Problem.bad_number
  }

  power = if not has_cars {
    0
  } else if scanner.eat_token("^") {
    read_whole(edit scanner)
  } else {
    1
  }

  divisor = if scanner.eat_token("/") { read_whole(edit scanner) } else { 1 }
  if divisor == 0 { fail Problem.divides_by_zero }
  if factor.units % divisor != 0 { fail Problem.inexact }
  Term { factor: Ticks(factor.units / divisor), power }
}

fn read_whole(edit scanner: scan.Scanner) -> Size {
  word = scanner.eat_word(digits)
  if word.is_empty() { fail Problem.unreadable }
  number = word.to_int() else fail Problem.bad_number
  Size.of(number) else fail Problem.bad_number
}
