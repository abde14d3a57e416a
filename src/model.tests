// A plain model of a town with the places A to D, to compare the program with.
import ./minutes { Minutes, Ticks }
import ./town { Town }

// The model counts time in parts, which are the same size in every town. Any divisor that it uses
// goes into `parts_per_unit`, and a unit is the last place of Minutes.
pub type Parts = distinct Int

const parts_per_unit = 126
pub const parts_per_minute = parts_per_unit * 1_000_000_000

pub type Divisor = Int where it >= 1 and parts_per_unit % it == 0

fn parts(time: Minutes, divisor: Divisor) -> Parts {
  Parts(time.units * (parts_per_unit / divisor))
}

// One of the program's times, with nothing rounded.
pub fn as_parts(town: Town, time: Ticks) -> Parts {
  expect (time * parts_per_unit) % town.scale == 0
  Parts(Int(time * parts_per_unit / town.scale))
}

pub table Spot | letter: Str | x: Int | y: Int {
  a            | "A"         | 0      | 0
  b            | "B"         | 1      | 1
  c            | "C"         | 1      | -1
  d            | "D"         | 2      | 0
}

// A map of the places A to D, followed by these lines.
pub fn four_places(lines: Str) -> Text {
  Spot.all.map(spot => "place {spot.letter}: {spot.x}, {spot.y}\n").join("") + lines
}

pub data ModelRoad {
  from: Spot,
  to: Spot,
  fixed: Minutes,
  per_car: Minutes,
  fixed_divisor: Divisor = 1,
  per_car_divisor: Divisor = 1,
  is_two_way: Bool = false,
}

pub data Journey { home: Spot, work: Spot, size: Int }

// The roads are named R0, R1 and so on. `commuters` has an item for each line of the map.
pub data Model { roads: List<ModelRoad>, commuters: List<Journey> }

pub fn Model.text(self) -> Text {
  var lines = ""
  for index, road in @roads {
    arrow = if road.is_two_way { "<->" } else { "->" }
    lines.add("road R{index}: {road.from.letter} {arrow} {road.to.letter}: ")
    lines.add(
      "{road.fixed}{over(road.fixed_divisor)} + {road.per_car} n{over(road.per_car_divisor)}\n"
    )
  }

  for line in @commuters {
    lines.add("commuters {line.home.letter} -> {line.work.letter}: {line.size}\n")
  }

  four_places(lines)
}

fn over(divisor: Divisor) -> Text {
  if divisor == 1 { "" } else { "/{divisor}" }
}

// Lines for the same journey make one group, so these are numbered as the town's groups are.
pub fn Model.groups(self) -> List<Journey> {
  var sizes = Map<(Spot, Spot), Int>()
  for line in @commuters { sizes.get_or_insert((line.home, line.work), 0) += line.size }
  sizes.map((ends, size) => Journey { home: ends.0, work: ends.1, size })
}

// One direction of a road. A model's links are numbered as its town's lanes are.
pub data Link { road: Int, from: Spot, to: Spot, fixed: Parts, per_car: Parts }

pub fn Link.time(self, cars: Int) -> Parts { @fixed + @per_car * cars }

pub fn Model.links(self) -> List<Link> {
  var links = List<Link>()
  for index, road in @roads {
    link = Link {
      road: index,
      from: road.from,
      to: road.to,
      fixed: parts(road.fixed, road.fixed_divisor),
      per_car: parts(road.per_car, road.per_car_divisor),
    }

    links.push(link)
    if road.is_two_way { links.push(Link { ..link, from: link.to, to: link.from }) }
  }

  links
}

// Every route that visits no place twice, found by trying them all.
pub fn Model.routes(self, from: Spot, to: Spot, closed: Size?) -> List<List<Size>> {
  links = @links()
  var found = List<List<Size>>(), partial: List<(List<Spot>, List<Size>)> = [([from], [])]
  while partial.pop() is some((places, route)) {
    here = places[places.size - 1]
    if here == to {
      found.push(route)
      continue
    }

    for index, link in links {
      if link.from != here or places.has(link.to) { continue }
      if closed is some(road) and road == link.road { continue }
      partial.push((places + [link.to], route + [index]))
    }
  }

  found
}

// The first group that has no route.
pub fn Model.cut_off(self, closed: Size?) -> Size? {
  @groups().find_where(group => @routes(group.home, group.work, closed).is_empty())
}
