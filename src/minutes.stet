// Travel times. They're worked out in whole ticks, so rounding can never turn a tie into a gain.

// A time as a map writes it, or as it's about to be shown.
pub type Minutes = Decimal(9)

// An exact time. How long a tick is depends on the town's Scale.
pub type Ticks = i128

// How many ticks make a billionth of a minute, which is the last place of Minutes.
pub type Scale = i128 where it >= 1

type Hundredths = Decimal(2)

// Writes a time to two decimal places, as in 65.00.
pub fn rounded(time: Minutes) -> Text {
  hundredths = Hundredths.from_decimal(time, :half_up) else panic("fewer places always fit")
  hundredths.text().with_commas()
}

// Writes the size of a difference that isn't zero, without ever calling it 0.00.
pub fn difference(time: Minutes) -> Text {
  if time.abs() < 0.005 { "under 0.01" } else { rounded(time.abs()) }
}

expect rounded(65) == "65.00"
expect rounded(1234.565) == "1,234.57"
expect difference(-0.005) == "0.01"
expect difference(0.004999999) == "under 0.01"
