import ./samples

fn textbook(closed: Size? = none) -> Traffic {
  Traffic.first_morning(Network { town: samples.read(samples.shortcut_map), closed })
}

test "on the first morning, everyone takes a route with the fewest roads" {
  traffic = textbook()
  expect traffic.flows == [Flow { group: 0, route: [0, 1], drivers: 4000 }]
  expect traffic.cars == [4000, 4000, 0, 0, 0]
  expect traffic.average() == 85
  expect textbook(closed: 0).cars == [0, 0, 4000, 4000, 0]
}

test "groups share a road, and the average counts each commuter once" {
  map = samples.read(samples.four_places("""
    road R: A -> B: n
    road S: B -> C: 10
    commuters A -> B: 3
    commuters A -> C: 1
    """))
  traffic = Traffic.first_morning(Network { town: map })
  expect traffic.cars == [4, 1]
  expect traffic.average() == 6.5
  expect Traffic.first_morning(Network { town: map, closed: 1 }) fails CutOff { group: 1 }
}
