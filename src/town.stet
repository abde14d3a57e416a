// The map that the teacher supplies. Places, roads, lanes and groups are known by their indexes.
import ./curve { Curve }
import ./minutes { Minutes, Scale, Ticks }

// Where a place is drawn. x grows to the right, and y grows upward.
pub data Place { name: Text, x: F64, y: F64 }

pub data Road { name: Text, curve: Curve }

// One direction of a road. A two-way road has two lanes, each with its own traffic.
pub data Lane { road: Size, from: Size, to: Size }

// Commuters who make the same journey.
pub data Group { home: Size, work: Size, size: Size } where home != work, size > 0

pub data Town {
  title: Text,
  places: List<Place>,
  roads: List<Road>,
  lanes: List<Lane>,
  groups: List<Group>,
  scale: Scale,
}
  where groups.size > 0,
    every lane in lanes {
      lane.road < roads.size and lane.from < places.size and lane.to < places.size
    },
    every group in groups { group.home < places.size and group.work < places.size }

pub fn Town.commuters(self) -> Int { @groups.sum(group => group.size) }

// What a lane takes with this many cars on it, by the teacher's formula.
pub spec fn Town.exact_time(self, lane: Int, cars: Int) -> Int {
  if 0 <= lane < @lanes.size { @roads[@lanes[lane].road].curve.exact_time(cars) } else { 0 }
}

pub fn Town.lane_time(self, lane: Size, cars: Size) -> Ticks {
  claim result == @exact_time(lane, cars) and result >= 0

  @roads[@lanes[lane].road].curve.checked_time(cars)
    else panic("a map is only accepted if its times fit with everyone on the road")
}

// A time to show or draw, and never to compare. Dropping what's beyond nine places doesn't change
// how it rounds to two.
pub fn Town.in_minutes(self, time: Ticks) -> Minutes { Minutes.units(Int(time / @scale)) }

// Names a group's journey, as in "Home → Work".
pub fn Town.journey(self, group: Size) -> Text {
  "{@places[@groups[group].home].name} → {@places[@groups[group].work].name}"
}

// The group whose journey a route makes.
pub fn Town.group_on(self, route: [Size]) -> Size {
  (home, work) = (@lanes[route[0]].from, @lanes[route[route.size - 1]].to)
  @groups.find_where(group => group.home == home and group.work == work)
    else panic("it's some group's route")
}

// Names a list of lanes by their roads.
pub fn Town.road_names(self, lanes: [Size]) -> Text {
  lanes.map(lane => @roads[@lanes[lane].road].name).join(", ")
}

// The one or two lanes of a road.
pub fn Town.lanes_of(self, road: Size) -> List<Size> {
  var found = List<Size>()
  for index, lane in @lanes {
    if lane.road == road { found.push(index) }
  }

  found
}
