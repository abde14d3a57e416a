// Returns none for a time that has more than nine places, or is too large for Minutes.
fn time_of(text: Str, cars: Size) -> Minutes? {
  (ticks, scale) = try ticks_of(text, cars)
  if ticks % scale != 0 { return none }
  Minutes.units(try Int.of(ticks / scale))
}

fn ticks_of(text: Str, cars: Size) -> (i128, Scale)? {
  written = parse(text)
  scale = try common_scale([written])
  (try (try written.curve(scale)).checked_time(cars), scale)
}

test "each way of writing a term gives its time" {
  expect time_of("45", 7) == 45
  expect time_of("45", 0) == 45
  expect time_of("n", 7) == 7
  expect time_of("n/100", 4000) == 40
  expect time_of("3n / 8", 3) == 1.125
  expect time_of("2 * n^3", 3) == 54
  expect time_of(" 5 + 0.1 n + 0.002 n^2 ", 100) == 35
}

test "a divisor is any whole number from 1 up, and divides its own term alone" {
  expect time_of("n/1", 7) == 7
  expect time_of("n/60", 2400) == 40
  expect time_of("10 + n/7", 14) == 12
  expect time_of("5 + 2n/45", 90) == 9
  expect time_of("10/3 + n^2/3600", 300) is none and time_of("10/3 + n^2/3600 + 2/3", 300) == 29
  expect time_of("2.5 + 0.5 n/11", 33) == 4
  expect time_of("0.000000001 n/3", 3) == 0.000000001
}

test "a huge divisor brings a huge power back into range" {
  expect time_of("1.5 n^4/1000000000000", 100_000) == 150_000_000
  expect time_of("n^3/9000000000000000000", 3_000_000) == 3
  expect time_of("n^37/1{"0".repeat(37)}", 10) == 1
}

test "the scale is no finer than the divisors need" {
  expect common_scale(["45", "n/100", "3n/6", "0 n/7"].map(text => parse(text))) == 1
  expect common_scale(["n/60 + 1/3", "n/7", "2n/45"].map(text => parse(text))) == 63
}

test "a sum of fractions matches plain arithmetic" (
  fixed: u8,
  linear: u8,
  first: u16,
  second: u16,
  cars: u8,
) {
  (a, b) = (1 + i128(first), 1 + i128(second))
  (ticks, scale) = ticks_of("{fixed}/{a} + {linear} n/{b}", cars) else panic("it fits")
  expect ticks * a * b == (b * fixed + a * linear * cars) * 1_000_000_000 * scale
}

test "a formula that can't be read exactly is refused" {
  expect parse(each("", "5 +", "-5", "5 - n", "2 *", "n^", "n n", "x", "n/2.5")) fails :unreadable
  expect parse(each("1.2.3", "0.0000000001", "99999999999")) fails :bad_number
  expect parse("n^99999999999999999999") fails :bad_number
  expect parse(each("n/0", "n/3 + n/00")) fails :divides_by_zero
  expect parse(
    each("n/", "n/-3", "n/3.5", "n/3/5", "1/3 n", "n/3^2", "(1 + n)/3", "(n/7)^2")
  ) fails :unreadable
  expect parse("n/{"9".repeat(39)}") fails :huge_divisor
}

test "a time that's too large to hold is none" {
  expect time_of(each("n^64", "5000000000 n", "9000000000 + 9000000000"), 2) is none
  expect ticks_of(each("n^98", "n^97 + n^97", "n^72057594037927936"), 2) is none
}

test "a term of 0 adds nothing, however high its power" { expect time_of("5 + 0 n^5", 7000) == 5 }

test "a huge power of no cars or one is worked out at once" {
  cars = each(0, 1)
  expect time_of("n^72057594037927936", cars) == Minutes(cars)
}

test "a quadratic matches plain arithmetic" (fixed: u8, linear: u8, square: u8, cars: u8) {
  n = Int(cars)
  expected = Minutes(Int(fixed) + Int(linear) * n + Int(square) * n * n)
  expect time_of("{fixed} + {linear} n + {square} n^2", cars) == expected
}

test "no text makes the reader panic" (text: Text) {
  _ = time_of(text, 3) catch _ { none }
}
