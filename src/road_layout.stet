// How each road bends on the map. The roads take turns, and each keeps clear of those before it.
import ./geometry { Arc, Rect, distance_to_line }
import ./place_layout { is_under_a_place }
import ./town { Town }

// The lanes of a two-way road are this far to either side of it.
pub const lane_offset = 6.0
const touching_lanes = 2.0 * lane_offset

// A road tries to stay this far from other places and roads.
const clearance = 26.0

// The bends that are tried first, as multiples of `bend_step`. Of two that tie, the earlier wins.
const usual_bends = [0.0, -1.0, 1.0, -2.0, 2.0, -3.0, 3.0, -0.5, 0.5, -1.5, 1.5, -2.5, 2.5]
const bend_step = 56.0

// What counts against a bend, where `closeness_to_roads` has a weight of 1.
const collision_weight = 10.0
const bend_weight = 0.25

// All that the next road has to keep clear of.
data Obstacles { bounds: Rect, places: [Rect], roads: [Arc] }

pub fn bend_roads(town: Town, places: [Rect], bounds: Rect) -> List<Arc> {
  var roads = List<Arc>()
  for road in 0..town.roads.size {
    ends = town.lanes[town.lanes_of(road)[0]]
    straight = Arc { from: places[ends.from].center, to: places[ends.to].center }
    arc = Obstacles { bounds, places, roads }.clearest_arc(straight)
    roads.push(arc)
  }

  roads
}

// An arc for each of the town's lanes, in its own direction.
pub fn lanes_along(town: Town, roads: [Arc]) -> List<Arc> {
  var lanes = List<Arc>()
  for road, arc in roads {
    if town.lanes_of(road).size == 1 {
      lanes.push(arc)
    } else {
      lanes.extend([arc.shifted_right(lane_offset), arc.reversed().shifted_right(lane_offset)])
    }
  }

  lanes
}

// Bends a road as little as will keep it off other places, and off roads with the same ends.
fn Obstacles.clearest_arc(self, straight: Arc) -> Arc {
  if @collision_depth(straight) == 0.0 and not @would_hide_a_road(straight) { return straight }
  best = @best_of(usual_bends.map(steps => Arc { ..straight, bend: steps * bend_step }))
    else panic("there are arcs to choose from")
  if not @would_hide_a_road(best) { return best }

  // No label could be traced to a road that lies on another, so it tries every quarter of a step.
  finer = List.filled_by(25, at => Arc { ..straight, bend: F64(at - 12) * bend_step / 4.0 })
  @best_of(finer.filter(arc => not @would_hide_a_road(arc))) else best
}

fn Obstacles.best_of(self, arcs: [Arc]) -> Arc? {
  arcs.min_by(arc => {
    collision_weight * @collision_depth(arc)
      + @closeness_to_roads(arc)
      + bend_weight * arc.bend.abs()
  })
}

// How far an arc runs into the things that make a road bend: the edge of the map, a place that it
// doesn't join, and another road between the same two places.
fn Obstacles.collision_depth(self, arc: Arc) -> F64 {
  points = arc.samples(24)
  var depth = points.sum(point => @bounds.distance_to(point))
  for place in @places {
    if place.center == arc.from or place.center == arc.to { continue }
    depth += points.sum(point => max(clearance - place.distance_to(point), 0.0))
  }

  for other in @roads {
    if (other.from == arc.from and other.to == arc.to)
        or (other.from == arc.to and other.to == arc.from) {
      // Only their middles are measured, so that one point counts for ten.
      depth += 10.0 * max(clearance - (other.at(0.5) - arc.at(0.5)).length(), 0.0)
    }
  }

  depth
}

// How closely an arc's middle part runs by any of the roads. Roads may cross, so this never makes
// one bend. But a road that has to bend shouldn't add a crossing if the other side is free.
fn Obstacles.closeness_to_roads(self, arc: Arc) -> F64 {
  others = @roads.flat_map(other => other.samples(24))
  arc.samples(24)[5..20].sum(point => {
    others.sum(other => max(clearance - (other - point).length(), 0.0))
  })
}

// Whether adding this arc would leave it, or an earlier road, with no stretch of its own.
fn Obstacles.would_hide_a_road(self, arc: Arc) -> Bool {
  if @is_covered(arc, @roads) { return true }
  for road, other in @roads {
    if not could_touch(arc, other) { continue }
    rest = @roads[..road] + @roads[road + 1..]
    if @is_covered(other, rest + [arc]) and not @is_covered(other, rest) { return true }
  }

  false
}

// Whether all that can be seen of a road is on these others, or between their lanes.
fn Obstacles.is_covered(self, arc: Arc, others: [Arc]) -> Bool {
  outlines = others.filter(other => could_touch(arc, other)).map(other => other.outline())
  points = arc.samples(24)
  points.all(point => {
    outlines.any(outline => distance_to_line(point, outline) <= touching_lanes)
      or is_under_a_place(point, @places)
  }) and not points.all(point => is_under_a_place(point, @places))
}

// A quick test, which rules out most pairs of roads in a large town.
fn could_touch(arc: Arc, other: Arc) -> Bool {
  (arc.at(0.5) - other.at(0.5)).length() <= arc.radius() + other.radius() + touching_lanes
}
