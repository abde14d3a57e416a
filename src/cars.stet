// The dots that drive across a map. They leave at a steady rate, take each route as often as that
// morning's commuters do, and spend longer on a slower road.
import markup
import ./geometry { Point }
import ./layout { Layout }
import ./minutes { Minutes }
import ./reel { Reel }
import ./route_board { Board }
import ./routing { Route }
import ./smil { Waypoint }
import ./story { Story }
import ./traffic { Traffic }

const seconds_apart = 0.07

// The time on screen for a typical trip's minutes, and for the longest trip.
const typical_seconds = 2.6
const most_seconds = 6.0

// Each lane takes this much longer, so that a dot can be seen on a road that takes no time.
const lane_seconds = 0.3

// Stepping by the golden ratio spreads any few dots in a row evenly over the commuters.
const golden_step = 0.6180339887498949

// Both panels pass the same `typical_trip`, so that their speeds can be compared.
pub fn draw(story: Story, film: Reel, plan: Layout, board: Board, typical_trip: Minutes) -> Html {
  var dots = List<Html>(), start = 0.0, share = 0.0
  while start < film.duration {
    traffic = story.traffic_on(film.morning_at(start))
    route = route_at(traffic, share)
    trip = waypoints(route, plan, start, seconds_on_lanes(traffic, route, typical_trip))
    end = trip[trip.size - 1].seconds
    if end < film.duration {
      motion = [
        smil.shown_between(
          start,
          closing_time(route, story, film, start, end) else end,
          film.duration,
        ),
        smil.moved_through(trip, film.duration),
      ]
      dots.push(
        "<circle display=\"none\" r=\"4.5\" fill=\"{board.color(route)}\">{motion}</circle>\n"
      )
    }

    start += seconds_apart
    share += golden_step
    share -= share.floor()
  }

  "<g stroke=\"white\" stroke-width=\"1.2\">{dots}</g>"
}

// When a road on this route closes, if that's during a dot's trip. The dot has to go then, or it
// would be seen on the closed road.
fn closing_time(route: Route, story: Story, film: Reel, start: F64, end: F64) -> F64? {
  film.frames.first_where(frame => {
    start < frame.start < end and story.traffic_on(frame.morning).network.bars(route)
  })?.start
}

// The route of the commuter who is this share of the way through them all.
fn route_at(traffic: Traffic, share: F64) -> Route {
  commuters = traffic.network.town.commuters()
  var ahead = (share * F64(commuters)).floor().to_int_clamped(0, commuters - 1)
  for flow in traffic.flows {
    if ahead < flow.drivers { return flow.route }
    ahead -= flow.drivers
  }

  panic("every commuter is in a flow")
}

fn seconds_on_lanes(traffic: Traffic, route: Route, typical_trip: Minutes) -> List<F64> {
  per_minute = if typical_trip == 0 { 0.0 } else { typical_seconds / F64(typical_trip) }
  seconds = route.map(lane => lane_seconds + F64(traffic.driven_minutes(lane)) * per_minute)
  haste = min(most_seconds / seconds.sum(), 1.0)
  seconds.map(time => time * haste)
}

fn waypoints(route: Route, plan: Layout, start: F64, seconds: [F64]) -> List<Waypoint> {
  var trip = List<Waypoint>(), entered = start
  for index, lane in route {
    points: List<Point> = plan.lanes[lane].outline()
    for step, at in points {
      trip.push(Waypoint {
        at,
        seconds: entered + seconds[index] * (F64(step) / F64(points.size - 1)),
      })
    }

    entered += seconds[index]
  }

  trip
}
