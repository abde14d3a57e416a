// A road's time as the map writes it, such as `5 + n/7 + 0.002 n^2`, where n is the number of cars.
import scan
import ./curve { Curve }
import ./minutes { Minutes, Scale }

data Term { factor: Minutes, power: Size, divisor: i128 } where factor >= 0, divisor >= 1

pub type Formula { terms: List<Term> }

pub table Problem | message: Str {
  unreadable      | "a travel time looks like 45, n/100 or 5 + 0.1 n + 0.002 n^2"
  bad_number      | "a number in a travel time is below 9 billion, with at most 9 decimal places"
  divides_by_zero | "a travel time can't divide by 0"
  huge_divisor    | "that divisor is too large, so use one of up to 38 digits"
}

// At this scale, the term's factor over its divisor is a whole number of ticks.
spec fn Term.is_whole(self, scale: Int) -> Bool { (@factor.units * scale) % @divisor == 0 }

pub spec fn Formula.is_whole(self, scale: Int) -> Bool {
  every term in @terms { term.is_whole(scale) }
}

// The least scale at which every term of these formulas is a whole number of ticks, or none if
// that's too large to hold. It's 1 if no term needs more than nine decimal places.
pub fn common_scale(formulas: [Formula]) -> Scale? {
  claim if result is some(scale) {
    every formula in formulas { formula.is_whole(scale) }
  }

  // The harm would be to refuse a map, or to round its averages differently, with no need.
  claim if every formula in formulas { formula.is_whole(1) } { result == 1 }

  var scale: Scale = 1
  for formula in formulas {
    for term in formula.terms { scale = try term.finer_scale(scale) }
  }

  scale
}

// The least multiple of a scale that suits this term too.
fn Term.finer_scale(self, scale: Scale) -> Scale? {
  claim if result is some(finer) {
    @is_whole(finer) and every other: Term {
      if other.is_whole(scale) { other.is_whole(finer) }
    }
  }

  claim if @is_whole(1) { result == scale }

  denominator = @divisor / gcd(@divisor, @factor.units)
  try scale.checked_mul(denominator / gcd(denominator, scale))
}

// An i128 has no gcd of its own.
fn gcd(first: i128, second: i128) -> i128 {
  require first >= 1, second >= 0
  claim result >= 1 and first % result == 0 and second % result == 0
  claim if second % first == 0 { result == first }

  if second == 0 { first } else { gcd(second, first % second) }
}

// Each of the curve's terms is exactly the formula's, with nothing rounded.
pub spec fn Formula.is_exactly(self, found: Curve, scale: Int) -> Bool {
  found.terms.size == @terms.size and every index, term in @terms {
    found.terms[index].power == term.power
      and found.terms[index].factor * term.divisor == term.factor.units * scale
  }
}

// Returns none if a term has too many ticks to hold.
pub fn Formula.curve(self, scale: Scale) -> Curve? {
  proved require @is_whole(scale)
  claim if result is some(found) { @is_exactly(found, scale) }

  var terms = List<curve.Term>()
  for term in @terms {
    ticks = try i128(term.factor.units).mul_div(scale, term.divisor, :floor)
    terms.push(curve.Term { factor: ticks, power: term.power })
  }

  Curve { terms }
}

const digits = ascii_set("0123456789")
const decimal_chars = ascii_set("0123456789.")

pub fn parse(text: Str) -> Formula {
  var scanner = scan.new(text)
  var terms: List<Term> = [read_term(edit scanner)]
  while scanner.eat_token("+") { terms.push(read_term(edit scanner)) }
  if scanner.skip_to_token() is not none { fail Problem.unreadable }
  Formula { terms }
}

// Reads a term such as `45`, `0.1 n`, `2*n^2` or `3n/100`.
fn read_term(edit scanner: scan.Scanner) -> Term {
  number = scanner.eat_word(decimal_chars)
  needs_cars = number.is_empty() or scanner.eat_token("*")
  has_cars = scanner.eat_token("n")
  if needs_cars and not has_cars { fail Problem.unreadable }

  factor: Minutes = if number.is_empty() {
    1
  } else {
    Minutes.read(number) else fail Problem.bad_number
  }

  power = if not has_cars {
    0
  } else if scanner.eat_token("^") {
    read_power(edit scanner)
  } else {
    1
  }

  divisor = if scanner.eat_token("/") { read_divisor(edit scanner) } else { 1 }
  Term { factor, power, divisor }
}

fn read_power(edit scanner: scan.Scanner) -> Size {
  word = scanner.eat_word(digits)
  if word.is_empty() { fail Problem.unreadable }
  number = word.to_int() else fail Problem.bad_number
  Size.of(number) else fail Problem.bad_number
}

fn read_divisor(edit scanner: scan.Scanner) -> i128 {
  word = scanner.eat_word(digits)
  if word.is_empty() { fail Problem.unreadable }
  divisor = i128.parse(word) catch _ { fail Problem.huge_divisor }
  if divisor == 0 { fail Problem.divides_by_zero }
  divisor
}
