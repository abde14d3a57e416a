// SVG's animation elements. Html won't put data in their attributes, so they're written out here,
// from numbers alone. Each one loops, with the film's `duration` in seconds.
import markup

// Shows its parent from one time in the film until another.
pub fn shown_between(start: F64, end: F64, duration: F64) -> Html {
  markup.any_html("""
    <animate attributeName="display" calcMode="discrete" values="none;inline;none" keyTimes="{fractions([0.0, start, end], duration)}" {looping(duration)}/>
    """)
}

fn fractions(parts: [F64], whole: F64) -> Text {
  parts.map(part => "{(part / whole * 100_000.0).round() / 100_000.0}").join(";")
}

fn looping(duration: F64) -> Text { "dur=\"{duration.to_fixed(3)}s\" repeatCount=\"indefinite\"" }
