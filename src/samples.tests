// Maps for the tests: the textbook one, and small generated ones with a plain model of their rules.
import ./map_file
import ./minutes { Minutes }
import ./town { Town }

pub const shortcut_map: Str = embed "../maps/shortcut.map"

pub fn read(text: Str) -> Frozen<Town> { Frozen.of(map_file.parse(text)) }

// A map of the places A to D, followed by these lines.
pub fn four_places(lines: Str) -> Text {
  "place A: 0, 0\nplace B: 1, 1\nplace C: 1, -1\nplace D: 2, 0\n{lines}"
}

pub table Spot | letter: Str {
  a            | "A"
  b            | "B"
  c            | "C"
  d            | "D"
}

// Small numbers, so that ties and roads that take no time are common.
pub type Small = Int where 0 <= it <= 3

pub data SketchRoad { from: Spot, to: Spot, is_two_way: Bool, fixed: Small, per_car: Small }
  where from != to

pub data SketchGroup { home: Spot, work: Spot, extra: Small } where home != work

// A ring road joins all four places, so everyone can get to work until a road closes.
pub data Sketch { roads: List<SketchRoad>, group: SketchGroup, more_groups: List<SketchGroup> }
  where roads.size <= 8, more_groups.size <= 2

// One direction of a road. A sketch's links are numbered as its town's lanes are.
pub data Link { road: Int, from: Int, to: Int, fixed: Int, per_car: Int }

pub fn Link.time(self, cars: Int) -> Minutes { Minutes(4 * @fixed + @per_car * cars) }

pub fn Sketch.all_roads(self) -> List<SketchRoad> {
  ring = Spot.all.map(from => {
    SketchRoad { from, to: Spot.all[(Int(from) + 1) % 4], is_two_way: false, fixed: 1, per_car: 1 }
  })

  ring + @roads
}

pub fn Sketch.groups(self) -> List<SketchGroup> { [@group] + @more_groups }

pub fn SketchGroup.size(self) -> Int { 1 + 3 * @extra }

pub fn Sketch.text(self) -> Text {
  var lines = ""
  for index, road in @all_roads() {
    arrow = if road.is_two_way { "<->" } else { "->" }
    lines.add("road R{index}: {road.from.letter} {arrow} {road.to.letter}: ")
    lines.add("{4 * road.fixed} + {road.per_car} n\n")
  }

  for group in @groups() {
    lines.add("commuters {group.home.letter} -> {group.work.letter}: {group.size()}\n")
  }

  four_places(lines)
}

pub fn Sketch.links(self) -> List<Link> {
  var links = List<Link>()
  for index, road in @all_roads() {
    link = Link {
      road: index,
      from: Int(road.from),
      to: Int(road.to),
      fixed: road.fixed,
      per_car: road.per_car,
    }

    links.push(link)
    if road.is_two_way { links.push(Link { ..link, from: link.to, to: link.from }) }
  }

  links
}

// Every route that visits no place twice, found by trying them all.
pub fn Sketch.routes(self, from: Int, to: Int, closed: Size?) -> List<List<Size>> {
  links = @links()
  var found = List<List<Size>>(), partial: List<(List<Int>, List<Size>)> = [([from], [])]
  while partial.pop() is some((places, route)) {
    here = places[places.size - 1]
    if here == to {
      found.push(route)
      continue
    }

    for index, link in links {
      if link.from != here or places.has(link.to) { continue }
      if closed is some(road) and road == link.road { continue }
      partial.push((places + [link.to], route + [index]))
    }
  }

  found
}
