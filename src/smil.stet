// SVG's animation elements. Html won't put data in their attributes, so they're written out here,
// from numbers alone. Each one loops, with the film's `duration` in seconds.
import markup
import ./geometry { Point }
import ./svg

pub data Waypoint { at: Point, seconds: F64 }

// Shows its parent from one time in the film until another.
pub fn shown_between(start: F64, end: F64, duration: F64) -> Html {
  markup.any_html("""
    <animate attributeName="display" calcMode="discrete" values="none;inline;none" keyTimes="{fractions([0.0, start, end], duration)}" {looping(duration)}/>
    """)
}

// Moves its parent through these points, in order, and has it wait at either end.
pub fn moved_through(trip: [Waypoint], duration: F64) -> Html {
  stops = [Waypoint { ..trip[0], seconds: 0.0 }]
    + trip
    + [Waypoint { ..trip[trip.size - 1], seconds: duration }]
  places = stops.map(stop => "{svg.number(stop.at.x)},{svg.number(stop.at.y)}").join(";")
  markup.any_html("""
    <animateMotion calcMode="linear" values="{places}" keyTimes="{fractions(stops.map(stop => stop.seconds), duration)}" {looping(duration)}/>
    """)
}

fn fractions(parts: [F64], whole: F64) -> Text {
  parts.map(part => "{(part / whole * 100_000.0).round() / 100_000.0}").join(";")
}

fn looping(duration: F64) -> Text { "dur=\"{duration.to_fixed(3)}s\" repeatCount=\"indefinite\"" }

test "a motion has a time for each point, from the film's start to its end" {
  trip = [
    Waypoint { at: Point { x: 1.0, y: 2.0 }, seconds: 1.0 },
    Waypoint { at: Point { x: 3.0, y: 4.5 }, seconds: 2.0 },
  ]
  expect moved_through(trip, 4.0)
    .text()
    .contains(`values="1,2;1,2;3,4.5;3,4.5" keyTimes="0;0.25;0.5;1"`)
}
