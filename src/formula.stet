// A road's time as the map writes it, such as `5 + n/7 + 0.002 n^2`, where n is the number of cars.
import scan
import ./curve { Curve }
import ./minutes { Minutes, Scale, Ticks }

data Term { factor: Minutes, power: Size, divisor: i128 } where factor >= 0, divisor >= 1

pub type Formula { terms: List<Term> }

pub table Problem | message: Str {
  unreadable      | "a travel time looks like 45, n/100 or 5 + 0.1 n + 0.002 n^2"
  bad_number      | "a number in a travel time is below 9 billion, with at most 9 decimal places"
  divides_by_zero | "a travel time can't divide by 0"
  huge_divisor    | "that divisor is too large, so use one of up to 38 digits"
}

// The least scale at which every term of these formulas is a whole number of ticks, or none if
// that's too large to hold. It's 1 if no term needs more than nine decimal places.
pub fn common_scale(formulas: [Formula]) -> Scale? {
  var scale: Scale = 1
  for formula in formulas {
    for term in formula.terms {
      denominator = term.divisor / gcd(term.divisor, term.factor.units)
      scale = try scale.checked_mul(denominator / gcd(denominator, scale))
    }
  }

  scale
}

// An i128 has no gcd of its own.
fn gcd(first: i128, second: i128) -> i128 {
  if second == 0 { first } else { gcd(second, first % second) }
}

// Returns none if a term has too many ticks to hold.
pub fn Formula.curve(self, scale: Scale) -> Curve? {
  var terms = List<curve.Term>()
  for term in @terms {
    ticks = try i128(term.factor.units).mul_div(scale, term.divisor, :floor)
    terms.push(curve.Term { factor: Ticks(ticks), power: term.power })
  }

  Curve { terms }
}

const digits = ascii_set("0123456789")
const decimal_chars = ascii_set("0123456789.")

pub fn parse(text: Str) -> Formula {
  var scanner = scan.new(text)
  var terms: List<Term> = [read_term(edit scanner)]
  while scanner.eat_token("+") { terms.push(read_term(edit scanner)) }
  if scanner.skip_to_token() is not none { fail Problem.unreadable }
  Formula { terms }
}

// Reads a term such as `45`, `0.1 n`, `2*n^2` or `3n/100`.
fn read_term(edit scanner: scan.Scanner) -> Term {
  number = scanner.eat_word(decimal_chars)
  needs_cars = number.is_empty() or scanner.eat_token("*")
  has_cars = scanner.eat_token("n")
  if needs_cars and not has_cars { fail Problem.unreadable }

  factor: Minutes = if number.is_empty() {
    1
  } else {
    Minutes.read(number) else fail Problem.bad_number
  }

  power = if not has_cars {
    0
  } else if scanner.eat_token("^") {
    read_power(edit scanner)
  } else {
    1
  }

  divisor = if scanner.eat_token("/") { read_divisor(edit scanner) } else { 1 }
  Term { factor, power, divisor }
}

fn read_power(edit scanner: scan.Scanner) -> Size {
  word = scanner.eat_word(digits)
  if word.is_empty() { fail Problem.unreadable }
  number = word.to_int() else fail Problem.bad_number
  Size.of(number) else fail Problem.bad_number
}

fn read_divisor(edit scanner: scan.Scanner) -> i128 {
  word = scanner.eat_word(digits)
  if word.is_empty() { fail Problem.unreadable }
  divisor = i128.parse(word) catch _ { fail Problem.huge_divisor }
  if divisor == 0 { fail Problem.divides_by_zero }
  divisor
}
