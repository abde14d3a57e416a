import ./minutes { Minutes }
import ./model { four_places }
import ./samples { Sketch }

const habits = Habits { pace: 80, seed: 1 }

fn study_of(map: Str) -> Study { Study.of(samples.read(map), habits) }

fn Study.without(self, road: Size) -> Traffic? {
  if @closures[road].outcome is :settles(settled, _) { settled } else { none }
}

fn Study.is_everyone_slowed_by(self, road: Size) -> Bool {
  slows_everyone(@open.settled(), @without(road) else panic("that road can't be closed"))
}

test "the shortcut is blamed, and it slows everyone" {
  found = study_of(samples.shortcut_map)
  expect found.verdict == :harmful(4)
  expect [0, 1, 2, 3, 4].map(road => found.without(road)?.average()) == [85, 80, 80, 85, 65]
  expect found.is_everyone_slowed_by(4)
}

test "in light traffic the textbook's shortcut helps" {
  found = study_of(samples.shortcut_map.replace("4000", "1000"))
  expect found.verdict == :least_missed(4)
  expect found.open.settled().average() == 20 and found.without(4)?.average() == 50
}

test "a road can raise the average and still help somebody" {
  found = study_of(samples.shortcut_map + "road Track: Mill -> Farm: 30\ncommuters Mill -> Farm: 1")
  expect found.verdict == :harmful(4)
  expect not found.is_everyone_slowed_by(4)
}

// The textbook map with so few commuters that they settle on routes of different lengths. Its
// shortcut is road 4.
fn village(commuters: Int, highway: Minutes, shortcut: Minutes) -> Text {
  four_places("""
    road AB: A -> B: n
    road BD: B -> D: {highway}
    road AC: A -> C: {highway}
    road CD: C -> D: n
    road BC: B -> C: {shortcut}
    commuters A -> D: {commuters}

    """)
}

// Each driver's trip, from the quickest to the slowest.
fn trips(traffic: Traffic) -> List<Minutes> {
  traffic.flows
    .flat_map(flow => List.filled(flow.drivers, traffic.in_minutes(traffic.trip(flow.route))))
    .sorted()
}

test "everyone is slowed if the luckiest with the road loses to the unluckiest without it" {
  found = study_of(village(5, highway: 5, shortcut: 0.000000001))
  expect trips(found.open.settled()) == [8.000000001, 8.000000001, 8.000000001, 9, 9]
  expect found.without(4).map(closed => trips(closed)) == [7, 7, 8, 8, 8]
  expect found.verdict == :harmful(4) and found.is_everyone_slowed_by(4)
}

test "not everyone is slowed if the luckiest with the road ties with the unluckiest without it" {
  found = study_of(village(5, highway: 5, shortcut: 0))
  expect trips(found.open.settled()) == [8, 8, 8, 9, 9]
  expect found.without(4).map(closed => trips(closed)) == [7, 7, 8, 8, 8]
  expect found.verdict == :harmful(4) and not found.is_everyone_slowed_by(4)
}

test "not everyone is slowed if just one driver may do better with the road" {
  found = study_of(village(5, highway: 4.5, shortcut: 0.5))
  expect trips(found.open.settled()) == [6.5, 7.5, 7.5, 7.5, 7.5]
  expect found.without(4).map(closed => trips(closed)) == [6.5, 6.5, 7.5, 7.5, 7.5]
  expect found.verdict == :harmful(4) and not found.is_everyone_slowed_by(4)
}

test "a driver is only compared with their own group" {
  found = study_of(samples.shortcut_map + "commuters Home -> Mill: 1")
  expect trips(found.open.settled()).first() == 40.01
  expect found.without(4).map(closed => trips(closed).last() else 0) == 65.01
  expect found.verdict == :harmful(4) and found.is_everyone_slowed_by(4)
}

test "a road that somebody can't do without is never blamed" {
  found = study_of(samples.shortcut_map + "commuters Mill -> Farm: 1")
  expect found.closures[4].outcome is :cuts_off(1)
  expect found.verdict is :least_missed(_)
}

test "a road whose closure changes nothing isn't harmful" {
  found = study_of(four_places("road R: A -> B: 5\nroad S: A -> B: 5\ncommuters A -> B: 2"))
  expect found.verdict == :least_missed(0)
  expect not found.is_everyone_slowed_by(0)
}

test "a town with one road has nothing to compare, and one with none is refused" {
  expect study_of(four_places("road R: A -> B: 5\ncommuters A -> B: 2")).verdict == :none_can_close
  expect study_of(four_places("commuters A -> B: 2")) fails CutOff { group: 0 }
}

test "a map is refused for the first group that has no route, wherever it's listed" {
  roads = "road R: A -> B: 5\nroad S: B <-> C: 5\ncommuters A -> C: 2\ncommuters C -> B: 1\n"
  expect study_of(four_places(roads)) succeeds
  expect study_of(four_places(roads + "commuters C -> A: 1\ncommuters A -> D: 1")) fails CutOff {
    group: 2,
  }
}

test "a map is refused just when a model finds no route for somebody" (sketch: Sketch) {
  plain = sketch.bare_model()
  _ = study_of(plain.text()) catch CutOff(cut_off) {
    expect plain.cut_off(none) == cut_off.group
    return
  }

  expect plain.cut_off(none) is none
}

test "a closure is ruled out just when a model finds no route for somebody" (sketch: Sketch) {
  found = study_of(sketch.text())
  for road, closure in found.closures {
    cut_off: Size? = if closure.outcome is :cuts_off(group) { group } else { none }
    expect cut_off == sketch.model().cut_off(road)
  }
}
