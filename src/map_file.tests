const shortcut: Str = embed "../maps/shortcut.map"
const two_places = "place A: 0, 0\nplace B: 1, 0\n"

// The message for a map whose third line is wrong.
fn complaint(line: Str) -> Text {
  _ = parse("{two_places}{line}") catch e {
    expect e.line == 3
    return e.message
  }

  panic("the line was accepted")
}

test "the textbook map is read as it's written" {
  map = parse(shortcut)
  expect map.title == "A new shortcut on the way to work"
  expect map.places[2] == Place { name: "Farm", x: 3.0, y: -1.6 }
  expect map.lanes[4] == Lane { road: 4, from: 1, to: 2 }
  expect map.groups == [Group { home: 0, work: 3, size: 4000 }]
  expect map.in_minutes(map.lane_time(0, 2500)) == 25
  expect map.journey(0) == "Home → Work"
  expect map.road_names([0, 4]) == "Mill Lane, The Shortcut"
}

test "a two-way road has a lane each way, and lines for one journey add up" {
  map = parse(
    "{two_places}road R: A <-> B: n\ncommuters A -> B: 2\ncommuters B->A:1\ncommuters A -> B: 3"
  )
  expect map.lanes == [Lane { road: 0, from: 0, to: 1 }, Lane { road: 0, from: 1, to: 0 }]
  expect map.groups == [Group { home: 0, work: 1, size: 5 }, Group { home: 1, work: 0, size: 1 }]
}

test "a map from a Windows editor is read like any other" {
  expect parse("\u{feff}" + shortcut.replace("\n", "\r\n").replace("road ", "road\t"))
    == parse(shortcut)
}

test "a wrong line is refused, with its number" {
  expect complaint("street R") == "a line begins with title, place, road, commuters or #"
  expect complaint("title") == `expected "title Any words"`
  expect complaint("title a\u{1b}b") == "the line has a control character"
  expect complaint(each("place C", "place C: 1", "place C: nan, 1", "place : 2, 2"))
    == `expected "place Name: x, y"`
  expect complaint("place A: 5, 5") == "there's already a place named A"
  expect complaint("place C: 1.0, 0") == "C is at the same spot as B"
  expect complaint(each("road R: A - B: 1", "road R: A -> B", "road : A -> B: 1"))
    == `expected "road Name: From -> To: travel time"`
  expect complaint("road R: A -> C: 1") == `no line above declares a place named "C"`
  expect complaint("road R: A -> A: 1") == "both ends are A"
  expect complaint("road R: A -> B: n/0") == "a travel time can't divide by 0"
  expect complaint("commuters A <-> B: 1") == `expected "commuters From -> To: how many"`
  expect complaint("commuters A -> B: {each("0", "-1", "1.5", "many")}")
    == "the number of commuters is a whole number from 1 up"
  expect complaint("commuters A -> B: 9000000000000000000") == "that's too many commuters to count"
}

test "a second title, or a second road of one name, is refused" {
  expect parse("title A\ntitle B") fails MapError { line: some(2), .. }
  expect parse("{two_places}road R: A -> B: 1\nroad R: B -> A: 1") fails MapError {
    line: some(4),
    ..,
  }
}

test "a map needs commuters, and times that fit" {
  expect parse(two_places) fails MapError { line: none, .. }
  expect parse("{two_places}road R: A -> B: n^2\ncommuters A -> B: 63245").commuters() == 63245
  expect parse("{two_places}road R: A -> B: n^2\ncommuters A -> B: 63246") fails MapError {
    line: none,
    ..,
  }
}

test "a time that overflows is refused, as are times that only add up to too much" {
  roads = each(
    "road R: A -> B: n^64",
    "road R: A <-> B: 2000000001",
    "road R: A -> B: 4000000000\nroad S: A -> B: n",
  )
  expect parse("{two_places}{roads}\ncommuters A -> B: 2") fails MapError { line: none, .. }
}

// The message for a map with a road from A to B for each of these times, or none if it's accepted.
fn refusal(times: [Text], commuters: Int) -> Text? {
  roads = List.filled_by(times.size, road => "road R{road}: A -> B: {times[road]}\n").join("")
  _ = parse("{two_places}{roads}commuters A -> B: {commuters}") catch e { return e.message }
  none
}

test "the limit of 4 billion minutes is exact, and comes after dividing" {
  expect refusal(["n^2/3", "4000000000/3 + 2666666664 + 4/3"], 2) is none
  expect refusal(["n^2/3", "4000000000/3 + 2666666664 + 4/3 + 0.000000001/7"], 2)
    == long_times().message
  expect refusal([each("n^200/3", "9000000000 + 1/39999999999999999997")], 2)
    == long_times().message
}

// These are the examples in README.md, with 10,000 commuters and nearly 10,000 minutes.
test "classroom divisors have plenty of room" {
  divisors: List<Int> =
    each(List.filled_by(45, index => index + 1), [59, 61, 67, 71, 73, 79, 83, 89, 97, 99])
  expect refusal(divisors.map(divisor => "0.000000001 n/{divisor}") + ["9999.99"], 10_000) is none
}

test "divisors times commuters times minutes can be up to 10^28" {
  fine = "0.000000001/1{"0".repeat(20)}"
  expect refusal([fine, "9999.999999999"], 10_000) is none
  expect refusal([fine, "10000"], 10_000) == awkward_divisors().message
}

test "a mix of divisors that overflows is refused" {
  times: List<Text> = each(
    List.filled_by(110, index => "n/{index + 1}"),
    ["n/{"9".repeat(38)}", "1"],
    ["n/{"9".repeat(28)}", "n^9"],
    ["n/{"9".repeat(28)}", "10", "10"],
  )
  expect refusal(times, 2) == awkward_divisors().message
}

test "a map that needs no more than nine decimal places never meets the limit on divisors" {
  expect refusal(["4000000000"], 1 << 56) is none
}

test "a damaged map is read or refused, and never panics" (position: u16, piece: Text) {
  at = Int(position) % shortcut.size
  _ = parse("{shortcut[..at]}{piece}{shortcut[at + 1..]}") catch _ { return }
}
