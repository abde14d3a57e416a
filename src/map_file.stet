// Reads a map file, whose format is in README.md.
import unicode
import ./formula { Formula }
import ./minutes { Minutes, Scale, Ticks }
import ./town { Group, Lane, Place, Road, Town }

// `line` is none for a problem with the map as a whole.
pub data MapError { line: Int?, message: Text }

// A problem with the line that's being read.
data LineError { message: Text }

// Any time that's shown has to fit in Minutes.
const longest_trip: Minutes = 4_000_000_000

// The limit on all the commuters' trips added up. The search for a route adds a lane's time to a
// whole trip's, so this is under half of what Ticks can hold. No map reaches it at a scale of 1.
const most_ticks: Ticks = 10_000_000_000_000_000_000_000_000_000_000_000_000

// Positions are only drawn, so they're read as decimals, which leaves out NaN and infinity.
type Coordinate = Decimal(9)

// A road's curve has to wait for the scale, which depends on every road.
data DraftRoad { name: Text, time: Formula }

type Draft {
  title: Text? = none,
  places: List<Place> = [],
  roads: List<DraftRoad> = [],
  lanes: List<Lane> = [],
  groups: List<Group> = [],
}

pub fn parse(text: Str) -> Town {
  var draft = Draft {}
  for index, line in text.trim_prefix("\u{feff}").lines() {
    draft.read_line(line) catch e { fail MapError { line: index + 1, message: e.message } }
  }

  if draft.groups.is_empty() {
    fail MapError { line: none, message: "the map has no commuters" }
  }

  scale = formula.common_scale(draft.roads.map(road => road.time)) else fail awkward_divisors()
  roads = draft.timed_roads(scale)
  Draft { title, places, lanes, groups, .. } = take draft
  Town { title: title else "The Road That Slows Everyone", places, roads, lanes, groups, scale }
}

fn Draft.read_line(edit self, line: Str) {
  content = unicode.trim(line.replace("\t", " "))
  if content.is_empty() or content.starts_with("#") { return }
  if content.chars.any(c => c.is_unsafe_to_print()) {
    fail LineError { message: "the line has a control character" }
  }

  (keyword, after) = content.cut(' ')
  rest = unicode.trim(after else "")
  fields = rest.split(':').map(field => unicode.trim(field))
  match keyword {
    "title" => @set_title(rest)
    "place" => @add_place(fields)
    "road" => @add_road(fields)
    "commuters" => @add_group(fields)
    else => fail LineError { message: "a line begins with title, place, road, commuters or #" }
  }
}

fn Draft.set_title(edit self, title: Str) {
  if title.is_empty() { fail expected("title Any words") }
  if @title is not none { fail LineError { message: "the map already has a title" } }
  @title = title
}

fn Draft.add_place(edit self, fields: [Str]) {
  [name, position] = fields else fail expected("place Name: x, y")
  [some(x), some(y)] = position.split(',').map(number => Coordinate.read(number.trim()))
    else fail expected("place Name: x, y")

  if name.is_empty() or name.contains("->") { fail expected("place Name: x, y") }
  place = Place { name, x: F64(x), y: F64(y) }
  for other in @places {
    if other.name == name {
      fail LineError { message: "there's already a place named {name}" }
    }

    if other.x == place.x and other.y == place.y {
      fail LineError { message: "{name} is at the same spot as {other.name}" }
    }
  }

  @places.push(place)
}

fn Draft.add_road(edit self, fields: [Str]) {
  form = "road Name: From -> To: travel time"
  [name, ends, words] = fields else fail expected(form)
  is_two_way = ends.contains("<->")
  (from, to) = @find_ends(ends, if is_two_way { "<->" } else { "->" }, form)
  if name.is_empty() { fail expected(form) }
  if @roads.any(road => road.name == name) {
    fail LineError { message: "there's already a road named {name}" }
  }

  time = formula.parse(words) catch problem { fail LineError { message: problem.message } }
  @lanes.push(Lane { road: @roads.size, from, to })
  if is_two_way { @lanes.push(Lane { road: @roads.size, from: to, to: from }) }
  @roads.push(DraftRoad { name, time })
}

fn Draft.add_group(edit self, fields: [Str]) {
  form = "commuters From -> To: how many"
  [ends, count] = fields else fail expected(form)
  if ends.contains("<->") { fail expected(form) }
  (home, work) = @find_ends(ends, "->", form)
  size = count.to_int() else 0
  if size < 1 {
    fail LineError { message: "the number of commuters is a whole number from 1 up" }
  }

  if Size.of(i128(size) + @groups.sum(group => group.size)) is none {
    fail LineError { message: "that's too many commuters to count" }
  }

  // Two lines for the same journey make one group.
  if edit @groups.first_where(group => group.home == home and group.work == work) is some(group) {
    group.size += size
  } else {
    @groups.push(Group { home, work, size })
  }
}

// Finds the two different places on either side of an arrow.
fn Draft.find_ends(self, ends: Str, arrow: Str, form: Str) -> (Size, Size) {
  (first, some(second)) = ends.cut_text(arrow) else fail expected(form)
  from = @find_place(unicode.trim(first))
  to = @find_place(unicode.trim(second))
  if from == to {
    fail LineError { message: "both ends are {@places[from].name}" }
  }

  (from, to)
}

fn Draft.find_place(self, name: Str) -> Size {
  @places.find_where(place => place.name == name)
    else fail LineError { message: "no line above declares a place named \"{name}\"" }
}

// Gives each road its curve, and refuses a map whose times could overflow.
fn Draft.timed_roads(self, scale: Scale) -> List<Road> {
  proved require every road in @roads { road.time.is_whole(scale) }
  claim if succeeds {
    result.size == @roads.size
      and every index, road in @roads { road.time.is_exactly(result[index].curve, scale) }
  }

  // If this limit is itself too many ticks to hold, the divisors are to blame for any overflow.
  longest = scale.checked_mul(longest_trip.units)
  overflow = if longest is none { awkward_divisors() } else { long_times() }

  everyone = @groups.sum(group => group.size)
  var roads = List<Road>()
  for road in @roads {
    roads.push(Road { name: road.name, curve: road.time.curve(scale) else fail overflow })
  }

  // A lane never gets quicker as it fills, so no trip takes longer than all the lanes do when full.
  var full: Ticks = 0
  for lane in @lanes {
    time = roads[lane.road].curve.checked_time(everyone) else fail overflow
    full = full.checked_add(time) else fail overflow
  }

  if longest is some(most) and full > most { fail long_times() }
  if full > most_ticks / everyone { fail awkward_divisors() }
  roads
}

fn long_times() -> MapError {
  message = "with everyone on every road, the travel times add up to over 4 billion minutes"
  MapError { line: none, message }
}

fn awkward_divisors() -> MapError {
  message = "the travel times can't be kept exact with this mix of divisors, so use fewer different divisors, or smaller ones"
  MapError { line: none, message }
}

fn expected(form: Str) -> LineError { LineError { message: "expected \"{form}\"" } }
