fn time_of(formula: Str, cars: Size) -> Minutes? {
  Minutes.units(try Int.of(i128(try parse(formula).checked_time(cars))))
}

test "each way of writing a term" {
  expect time_of("45", 7) == 45
  expect time_of("45", 0) == 45
  expect time_of("n", 7) == 7
  expect time_of("n/100", 4000) == 40
  expect time_of("3n / 8", 3) == 1.125
  expect time_of("2 * n^3", 3) == 54
  expect time_of(" 5 + 0.1 n + 0.002 n^2 ", 100) == 35
}

test "a formula that can't be read exactly is refused" {
  expect parse(each("", "5 +", "-5", "5 - n", "2 *", "n^", "n n", "x", "n/2.5")) fails :unreadable
  expect parse(each("1.2.3", "0.0000000001", "99999999999")) fails :bad_number
  expect parse(each("n^99999999999999999999", "n/9000000000000000000")) fails :bad_number
  expect parse("n/0") fails :divides_by_zero
  expect parse("n/3") fails :inexact
}

test "a time that's too large to hold is none" {
  expect time_of(each("n^64", "5000000000 n", "9000000000 + 9000000000"), 2) is none
}

test "a term of 0 adds nothing, however high its power" { expect time_of("5 + 0 n^5", 7000) == 5 }

test "a quadratic matches plain arithmetic" (fixed: u8, linear: u8, square: u8, cars: u8) {
  n = Int(cars)
  expected = Minutes(Int(fixed) + Int(linear) * n + Int(square) * n * n)
  expect time_of("{fixed} + {linear} n + {square} n^2", cars) == expected
}

test "no text makes the reader panic" (text: Text) {
  _ = time_of(text, 3) catch _ { none }
}
