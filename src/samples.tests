// Maps for the tests: the textbook one, and small generated ones.
import ./map_file
import ./minutes { Minutes }
import ./model { Journey, Model, ModelRoad, Spot }
import ./town { Town }

pub const shortcut_map: Str = embed "../maps/shortcut.map"

pub fn read(text: Str) -> Frozen<Town> { Frozen.of(map_file.parse(text)) }

// Small numbers, so that ties and roads that take no time are common.
pub type Small = Int where 0 <= it <= 3

pub data SketchRoad { from: Spot, to: Spot, is_two_way: Bool, fixed: Small, per_car: Small }
  where from != to

fn SketchRoad.road(self) -> ModelRoad {
  ModelRoad {
    from: @from,
    to: @to,
    fixed: Minutes(4 * @fixed),
    per_car: Minutes(@per_car),
    is_two_way: @is_two_way,
  }
}

pub data SketchGroup { home: Spot, work: Spot, extra: Small } where home != work

fn SketchGroup.journey(self) -> Journey {
  Journey { home: @home, work: @work, size: 1 + 3 * @extra }
}

pub data Sketch { roads: List<SketchRoad>, group: SketchGroup, more_groups: List<SketchGroup> }
  where roads.size <= 8, more_groups.size <= 2

// Just the sketch's own roads, which may leave somebody with no way to work.
pub fn Sketch.bare_model(self) -> Model {
  Model {
    roads: @roads.map(road => road.road()),
    commuters: ([@group] + @more_groups).map(group => group.journey()),
  }
}

// A ring road joins all four places, so everyone can get to work until a road closes.
pub fn Sketch.model(self) -> Model {
  ring = Spot.all.map(from => ModelRoad {
    from,
    to: Spot.all[(Int(from) + 1) % 4],
    fixed: 4,
    per_car: 1,
  })

  bare = @bare_model()
  Model { ..bare, roads: ring + bare.roads }
}

pub fn Sketch.text(self) -> Text { @model().text() }
