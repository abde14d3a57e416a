// Reads a map file, whose format is in README.md.
import unicode
import ./curve
import ./minutes { Minutes, Ticks }
import ./town { Group, Lane, Place, Road, Town }

// `line` is none for a problem with the map as a whole.
pub data MapError { line: Int?, message: Text }

// A problem with the line that's being read.
data LineError { message: Text }

// The search for a route adds a lane's time to a whole trip's, so this is under half of what
// Minutes can hold.
const longest_trip: Minutes = 4_000_000_000

// Positions are only drawn, so they're read as decimals, which leaves out NaN and infinity.
type Coordinate = Decimal(9)

type Draft {
  title: Text? = none,
  places: List<Place> = [],
  roads: List<Road> = [],
  lanes: List<Lane> = [],
  groups: List<Group> = [],
}

pub fn parse(text: Str) -> Town {
  var draft = Draft {}
  for index, line in text.trim_prefix("\u{feff}").lines() {
    draft.read_line(line) catch e { fail MapError { line: index + 1, message: e.message } }
  }

  if draft.groups.is_empty() {
    fail MapError { line: none, message: "the map has no commuters" }
  }

  if not draft.has_times_that_fit() {
    message = "with everyone on every road, the travel times add up to over 4 billion minutes"
    fail MapError { line: none, message }
  }

  Draft { title, places, roads, lanes, groups } = take draft
  Town { title: title else "The Road That Slows Everyone", places, roads, lanes, groups, scale: 1 }
}

fn Draft.read_line(edit self, line: Str) {
  content = unicode.trim(line.replace("\t", " "))
  if content.is_empty() or content.starts_with("#") { return }
  if content.chars.any(c => c.is_unsafe_to_print()) {
    fail LineError { message: "the line has a control character" }
  }

  (keyword, after) = content.cut(' ')
  rest = unicode.trim(after else "")
  fields = rest.split(':').map(field => unicode.trim(field))
  match keyword {
    "title" => @set_title(rest)
    "place" => @add_place(fields)
    "road" => @add_road(fields)
    "commuters" => @add_group(fields)
    else => fail LineError { message: "a line begins with title, place, road, commuters or #" }
  }
}

fn Draft.set_title(edit self, title: Str) {
  if title.is_empty() { fail expected("title Any words") }
  if @title is not none { fail LineError { message: "the map already has a title" } }
  @title = title
}

fn Draft.add_place(edit self, fields: [Str]) {
  [name, position] = fields else fail expected("place Name: x, y")
  [some(x), some(y)] = position.split(',').map(number => Coordinate.read(number.trim()))
    else fail expected("place Name: x, y")

  if name.is_empty() or name.contains("->") { fail expected("place Name: x, y") }
  place = Place { name, x: F64(x), y: F64(y) }
  for other in @places {
    if other.name == name {
      fail LineError { message: "there's already a place named {name}" }
    }

    if other.x == place.x and other.y == place.y {
      fail LineError { message: "{name} is at the same spot as {other.name}" }
    }
  }

  @places.push(place)
}

fn Draft.add_road(edit self, fields: [Str]) {
  form = "road Name: From -> To: travel time"
  [name, ends, formula] = fields else fail expected(form)
  is_two_way = ends.contains("<->")
  (from, to) = @find_ends(ends, if is_two_way { "<->" } else { "->" }, form)
  if name.is_empty() { fail expected(form) }
  if @roads.any(road => road.name == name) {
    fail LineError { message: "there's already a road named {name}" }
  }

  time = curve.parse(formula) catch problem { fail LineError { message: problem.message } }
  @lanes.push(Lane { road: @roads.size, from, to })
  if is_two_way { @lanes.push(Lane { road: @roads.size, from: to, to: from }) }
  @roads.push(Road { name, curve: time })
}

fn Draft.add_group(edit self, fields: [Str]) {
  form = "commuters From -> To: how many"
  [ends, count] = fields else fail expected(form)
  if ends.contains("<->") { fail expected(form) }
  (home, work) = @find_ends(ends, "->", form)
  size = count.to_int() else 0
  if size < 1 {
    fail LineError { message: "the number of commuters is a whole number from 1 up" }
  }

  if Size.of(i128(size) + @groups.sum(group => group.size)) is none {
    fail LineError { message: "that's too many commuters to count" }
  }

  // Two lines for the same journey make one group.
  if edit @groups.first_where(group => group.home == home and group.work == work) is some(group) {
    group.size += size
  } else {
    @groups.push(Group { home, work, size })
  }
}

// Finds the two different places on either side of an arrow.
fn Draft.find_ends(self, ends: Str, arrow: Str, form: Str) -> (Size, Size) {
  (first, some(second)) = ends.cut_text(arrow) else fail expected(form)
  from = @find_place(unicode.trim(first))
  to = @find_place(unicode.trim(second))
  if from == to {
    fail LineError { message: "both ends are {@places[from].name}" }
  }

  (from, to)
}

fn Draft.find_place(self, name: Str) -> Size {
  @places.find_where(place => place.name == name)
    else fail LineError { message: "no line above declares a place named \"{name}\"" }
}

// A lane never gets quicker as it fills, so no trip takes longer than all the lanes do when full.
fn Draft.has_times_that_fit(self) -> Bool {
  everyone = @groups.sum(group => group.size)
  var left = Ticks(longest_trip.units)
  for lane in @lanes {
    time = @roads[lane.road].curve.checked_time(everyone) else return false
    if time > left { return false }
    left -= time
  }

  true
}

fn expected(form: Str) -> LineError { LineError { message: "expected \"{form}\"" } }
