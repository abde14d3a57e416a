import ./model { four_places }
import ./samples { Sketch, Small, ticks }

fn textbook(closed: Size?) -> Run {
  network = Network { town: samples.read(samples.shortcut_map), closed }
  Run.until_settled(network, Habits { pace: usual_pace(4000), seed: 1 })
}

test "the textbook town settles at 80 minutes with the shortcut, and 65 without" {
  expect textbook(none).settled().average() == 80
  expect textbook(none).mornings.size == 51
  expect textbook(4).settled().cars == [2000, 2000, 2000, 2000, 0]
  expect textbook(4).settled().average() == 65
}

test "a run can go on from settled traffic, once a road has opened" {
  run = Run.starting_with(textbook(4).settled().reopened(), Habits { pace: 80, seed: 1 })
  expect run.mornings[0].traffic.cars == [2000, 2000, 2000, 2000, 0]
  town = run.settled().network.town
  expect run.first_switch?.before == ticks(town, 65)
    and run.first_switch?.after == ticks(town, 40.01)
  expect run.mornings.size == 51 and run.settled().average() == 80
}

test "a town with no choice of route is settled on its first morning" {
  town = samples.read(four_places("road R: A -> B: n\ncommuters A -> B: 9"))
  expect Run.until_settled(Network { town }, Habits { pace: 1, seed: 1 }).mornings.size == 1
}

test "the pace only divides the same switches among mornings" (
  sketch: Sketch,
  seed: u8,
  extra: Small,
) {
  network = Network { town: samples.read(sketch.text()) }
  pace = 2 + extra
  slow = Run.until_settled(network, Habits { pace: 1, seed })
  quick = Run.until_settled(network, Habits { pace, seed })
  var switches = 0
  for index, morning in quick.mornings {
    switches += morning.switches
    expect switches == min(index * pace, slow.mornings.size - 1)
    expect morning.traffic.flows == slow.mornings[switches].traffic.flows
    expect morning.last_switch == slow.mornings[switches].last_switch
  }

  expect switches == slow.mornings.size - 1
  expect quick.first_switch == slow.mornings[min(1, switches)].last_switch
}

test "the seed decides who goes first" {
  lines = "road R: A <-> B: n\nroad S: A <-> B: n\ncommuters A -> B: 10\ncommuters B -> A: 10"
  network = Network { town: samples.read(four_places(lines)) }
  firsts = List.filled_by(20, seed => {
    Run.until_settled(network, Habits { pace: 1, seed }).mornings[1].last_switch?.group
  })

  expect firsts.has(0) and firsts.has(1)
}

expect usual_pace(1) == 3 and usual_pace(4000) == 80
