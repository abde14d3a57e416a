// Maps for the tests: the textbook one, and small generated ones.
import random
import ./map_file
import ./minutes { Minutes, Ticks }
import ./model { Divisor, Journey, Model, ModelRoad, Spot }
import ./mornings { Habits }
import ./town { Town }

pub const shortcut_map: Str = embed "../maps/shortcut.map"
pub const riverside_map: Str = embed "../maps/riverside.map"

pub const bridge_or_ferry = """
  title Bridge or ferry
  place Home: 0, 0
  place Work: 4, 0
  road Bridge: Home -> Work: 2 n
  road Ferry: Home -> Work: 7
  commuters Home -> Work: 5

  """

// Mill Lane is blamed, but only by luck.
pub const two_drivers = """
  title Two drivers
  place Ash: 0, 0
  place Bay: 3, 2
  place Cove: 3, -2
  place Dale: 6, 0
  road Mill Lane: Bay <-> Ash: 1 + 4 n
  road High Street: Dale <-> Bay: 10 n
  road Low Road: Cove -> Dale: 9
  road Park Way: Ash <-> Cove: 4 + 2 n
  road Cross Street: Cove <-> Bay: 8 n
  commuters Ash -> Dale: 1
  commuters Bay -> Dale: 1

  """

// Nobody takes Mill Lane, and yet traffic settles differently without it.
pub const empty_road = """
  title An empty road
  place Ash: 0, 0
  place Bay: 3, 2
  place Cove: 3, -2
  place Dale: 6, 0
  road Mill Lane: Ash -> Dale: 3 n
  road High Street: Cove <-> Bay: n
  road Low Road: Dale -> Cove: 10 n
  road Park Way: Bay <-> Ash: n
  road Cross Street: Dale <-> Bay: 6
  commuters Ash -> Cove: 2
  commuters Dale -> Cove: 2
  """

// Replaces the first text of each pair, wherever it appears, with the second. It has to appear.
pub fn edited(text: Str, edits: [(Str, Str)]) -> Text {
  var changed = Text(text)
  for (from, to) in edits {
    expect changed.contains(from)
    changed = changed.replace(from, to)
  }

  changed
}

pub fn read(text: Str) -> Frozen<Town> { Frozen.of(map_file.parse(text)) }

pub fn ticks(town: Town, time: Minutes) -> Ticks { time.units * town.scale }

// Small numbers, so that ties and roads that take no time are common.
pub type Small = Int where 0 <= it <= 3

const divisors: List<Divisor> = [3, 6, 7, 9]

fn divisor(choice: Small?) -> Divisor {
  if choice is some(index) { divisors[index] } else { 1 }
}

pub data SketchRoad {
  from: Spot,
  to: Spot,
  is_two_way: Bool,
  fixed: Small,
  per_car: Small,
  fixed_divisor: Small?,
  per_car_divisor: Small?,
} where from != to

fn SketchRoad.road(self) -> ModelRoad {
  ModelRoad {
    from: @from,
    to: @to,
    fixed: Minutes(4 * @fixed),
    per_car: Minutes(@per_car),
    fixed_divisor: divisor(@fixed_divisor),
    per_car_divisor: divisor(@per_car_divisor),
    is_two_way: @is_two_way,
  }
}

pub data SketchGroup { home: Spot, work: Spot, extra: Small } where home != work

fn SketchGroup.journey(self) -> Journey {
  Journey { home: @home, work: @work, size: 1 + 3 * @extra }
}

pub data Sketch { roads: List<SketchRoad>, group: SketchGroup, more_groups: List<SketchGroup> }
  where roads.size <= 8, more_groups.size <= 2

// Just the sketch's own roads, which may leave somebody with no way to work.
pub fn Sketch.bare_model(self) -> Model {
  Model {
    roads: @roads.map(road => road.road()),
    commuters: ([@group] + @more_groups).map(group => group.journey()),
  }
}

// A ring road joins all four places, so everyone can get to work until a road closes.
pub fn Sketch.model(self) -> Model {
  ring = Spot.all.map(from => ModelRoad {
    from,
    to: Spot.all[(Int(from) + 1) % 4],
    fixed: 4,
    per_car: 1,
  })

  bare = @bare_model()
  Model { ..bare, roads: ring + bare.roads }
}

pub fn Sketch.text(self) -> Text { @model().text() }

// A sketch seldom has a harmful road, so this is the textbook's shape, with highways that take
// about as long as a full lane. Its times are in eighths of a minute, so they have to be rounded.
// If they're all divided again, the same trips tie, but no decimal shows it.
pub data Paradox {
  commuters: Crowd,
  highway: Small,
  shortcut: Small,
  is_two_way: Bool,
  others: SketchGroup?,
  divided: Small? = none,
}

type Crowd = Int where 3 <= it <= 24

pub fn Paradox.model(self) -> Model {
  var plain = braess(@commuters, highway: @commuters + @highway - 1, shortcut: @shortcut / 2)
  plain.roads[4].is_two_way = @is_two_way
  for edit road in plain.roads {
    road.fixed_divisor = divisor(@divided)
    road.per_car_divisor = divisor(@divided)
  }

  if @others is some(group) { plain.commuters.push(group.journey()) }
  plain
}

// The highways' and the shortcut's times are in eighths of a minute. The last road leads back from
// work to home, so that any other group has a route.
pub fn braess(commuters: Int, highway: Int, shortcut: Int) -> Model {
  eighth: Minutes = 0.125
  Model {
    roads: [
      ModelRoad { from: :a, to: :b, fixed: 0, per_car: eighth },
      ModelRoad { from: :b, to: :d, fixed: eighth * highway, per_car: 0 },
      ModelRoad { from: :a, to: :c, fixed: eighth * highway, per_car: 0 },
      ModelRoad { from: :c, to: :d, fixed: 0, per_car: eighth },
      ModelRoad { from: :b, to: :c, fixed: eighth * shortcut, per_car: 0 },
      ModelRoad { from: :d, to: :a, fixed: 1, per_car: 0 },
    ],
    commuters: [Journey { home: :a, work: :d, size: commuters }],
  }
}

// Draws towns of a few drivers until one is wanted. Even among these, few can settle in more than
// one way, so a test has to look for them.
pub fn hamlet_where(seed: Int, is_wanted: fn(Model) -> Bool) -> Model {
  var rng = random.new(seed)
  loop {
    plain = Model {
      roads: List.filled_by(6, _ => {
        ends = rng.sample(Spot.all, 2)
        ModelRoad {
          from: ends[0],
          to: ends[1],
          fixed: Minutes(rng.below(3) * rng.below(6)),
          per_car: Minutes(rng.below(6)),
          is_two_way: rng.chance(0.7),
        }
      }),
      commuters: List.filled_by(3, _ => {
        ends = rng.sample(Spot.all, 2)
        Journey { home: ends[0], work: ends[1], size: rng.between(1, 2) }
      }),
    }

    if plain.cut_off(none) is none and is_wanted(plain) { return plain }
  }
}

// Habits that spread a small town's switches over several mornings.
pub data SmallHabits { extra: Small, seed: u8 }

pub fn SmallHabits.habits(self) -> Habits { Habits { pace: 1 + @extra, seed: @seed } }
