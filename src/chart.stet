// The chart below the panels: each run's average trip, drawn as the film goes.
import markup
import vectors { vec2 }
import ./geometry { Point }
import ./reel { Reel }
import ./story { Story }
import ./svg { Font }

pub data Series { story: read Story, color: Str }

// A morning to point out. The film's first has the index 0, whatever its number in the report.
pub data Mark { morning_index: Size, words: Text }

pub const height = 190.0

const plot_top = 44.0
const plot_bottom = 160.0
const plot_left = 72.0
const right_margin = 40.0

// The plot spans from `low` to `high` minutes, with a grid line every `step`. Its first
// morning is called `first_number`.
data Axes { width: F64, first_number: Size = 1, last_morning: Size, low: F64, high: F64, step: F64 }

pub fn draw(series: [Series], film: Reel, width: F64, mark: Mark?) -> List<Html> {
  last = film.frames[film.frames.size - 1].morning
  averages =
    series.flat_map(one => film.mornings_through(last).map(morning => one.average_on(morning)))
  axes = Axes { ..Axes.around(averages, last, width), first_number: series[0].story.first_number }
  note = "On the maps, a wider road has more cars, and a redder one is slowed more by them."
  var parts: List<Html> = [
    svg.rect(vec2(0.0, 0.0), vec2(width, height), 12, "white", stroke: svg.rule),
    svg.text(
      vec2(18.0, 26.0),
      Font { size: 15, is_bold: true },
      "Average trip in minutes, morning by morning",
    ),
    svg.text(vec2(width - 18.0, 26.0), Font { size: 13, color: svg.faint_ink, anchor: :end }, note),
    axes.draw(),
  ]

  if mark is some(marked) { parts.push(axes.draw_mark(marked)) }
  for index, one in series {
    // The lower line is thicker, so that it still shows where the two agree.
    thickness = if index == 0 { 5.0 } else { 2.5 }
    parts.push(film.flipbook(last, today => {
      points =
        film.mornings_through(today).map(morning => axes.point(morning, one.average_on(morning)))
      tip = svg.rect(points[points.size - 1] - vec2(5.0, 5.0), vec2(10.0, 10.0), 5, one.color)
      Html.join([svg.line(points, one.color, thickness), tip])
    }))
  }

  parts
}

fn Series.average_on(self, morning: Size) -> F64 { F64(@story.traffic_on(morning).average()) }

fn Axes.around(values: [F64], last_morning: Size, width: F64) -> Axes {
  var least = values[0], most = values[0]
  for value in values {
    least = min(least, value)
    most = max(most, value)
  }

  // Times are shown to a hundredth of a minute, so finer lines would share their labels.
  step = round_step(max((most - least) / 4.0, 0.01))
  low = (least / step).floor() * step
  Axes { width, last_morning, low, high: max((most / step).ceil() * step, low + step), step }
}

// The least of 1, 2, 5, 10, 20 and so on, or of their tenths, that's as large as `rough`.
fn round_step(rough: F64) -> F64 {
  unit = F64(10).pow(rough.log10().floor())
  [unit, 2.0 * unit, 5.0 * unit].first_where(step => step >= rough) else (10.0 * unit)
}

fn Axes.point(self, morning: Size, minutes: F64) -> Point {
  across = F64(morning) / F64(max(@last_morning, 1))
  up = (minutes - @low) / (@high - @low)
  vec2(
    plot_left + across * (@width - plot_left - right_margin),
    plot_bottom + up * (plot_top - plot_bottom),
  )
}

fn Axes.draw(self) -> Html {
  font = Font { size: 12, color: svg.faint_ink, anchor: :end }
  var parts = List<Html>(), minutes = @low
  while minutes < @high + @step / 2.0 {
    left = @point(0, minutes)
    parts.push(svg.line([left, vec2(@width - right_margin, left.y)], svg.rule, 1.0))
    parts.push(
      svg.text(left + vec2(-12.0, 4.0), font, minutes.to_fixed(if @step < 1.0 { 2 } else { 0 }))
    )
    minutes += @step
  }

  for day in @days() {
    at = @point(day - @first_number, @low) + vec2(0.0, 19.0)
    parts.push(svg.text(at, Font { ..font, anchor: :middle }, day.with_commas()))
  }

  Html.join(parts)
}

// The numbers of the mornings that get a label.
fn Axes.days(self) -> List<Int> {
  days_apart = round_step(max(F64(@last_morning) / 12.0, 1.0)).round().to_int()
    else panic("it's below the last morning")
  var days: List<Int> = [@first_number]
  for day in days_apart..=@first_number + @last_morning by days_apart {
    // A label that's any nearer to the first could run into it.
    if 2 * (day - @first_number) >= days_apart { days.push(day) }
  }

  days
}

// A dashed line, with its words above the plot on the side that has more room.
fn Axes.draw_mark(self, mark: Mark) -> Html {
  bottom = @point(mark.morning_index, @low)
  top = vec2(bottom.x, plot_top - 11.0)
  (anchor, gap) = if top.x < @width / 2.0 {
    (svg.Anchor.start, 6.0)
  } else {
    (svg.Anchor.end, -6.0)
  }

  Html.join([
    svg.line([top, bottom], svg.ink, 1.0, dashes: "3 4"),
    svg.text(top + vec2(gap, 7.0), Font { size: 12, anchor }, mark.words),
  ])
}

test "the axis is in round numbers, and has room for a flat line" {
  textbook = Axes.around([85.0, 72.3, 65.0], 50, 1000.0)
  expect (textbook.low, textbook.high, textbook.step) == (65.0, 85.0, 5.0)
  expect textbook.point(0, 85.0) == vec2(plot_left, plot_top)
  expect textbook.point(50, 65.0) == vec2(1000.0 - right_margin, plot_bottom)
  expect Axes.around([0.0], 0, 1000.0).point(0, 0.0) == vec2(plot_left, plot_bottom)
}

test "the mornings' labels are apart, wherever they begin" (first: u16, last_morning: u16) {
  axes = Axes { ..Axes.around([0.0], last_morning, 1232.0), first_number: 1 + Size(first) }
  days = axes.days()
  expect days[0] == axes.first_number and days[days.size - 1] <= days[0] + last_morning
  for at in 1..days.size {
    gap = axes.point(days[at] - days[0], 0.0).x - axes.point(days[at - 1] - days[0], 0.0).x
    expect gap > 45.0
  }
}

test "every average is inside the plot" (first: u32, second: u32, last_morning: u16) {
  values = [F64(first) / 7.0, F64(second) / 7.0]
  axes = Axes.around(values, last_morning, 1000.0)
  for value in values {
    expect plot_top - 0.1 <= axes.point(0, value).y <= plot_bottom + 0.1
  }

  expect axes.draw().text().count("<text") <= 22
}
