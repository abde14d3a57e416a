// The film's timing: which mornings it shows, and when. Mornings are counted from 0 here.
import markup
import ./smil

// Times are in seconds.
pub data Frame { morning: Size, start: F64 }

pub data Reel { frames: List<Frame>, duration: F64 } where frames.size > 0

// A long run is sampled, to keep the film short and its file small.
const most_steps = 60

// The first and last mornings stay up long enough to read, and so does one with a pause.
const first_seconds = 3.5
const last_seconds = 9.0
const pause_seconds = 3.5
const changing_seconds = 20.0
const longest_step_seconds = 1.5

// Makes one reel for several runs, given the morning on which each settles. It shows all of those.
// `pause` is a morning after the first, which it also shows, and lingers on.
pub fn Reel.of(last_mornings: [Size], pause: Size? = none) -> Reel {
  last = last_mornings.max() else panic("there's a run to show")
  var mornings = List<Size>.filled_by(most_steps + 1, step => step * last / most_steps)
  mornings.extend(last_mornings)
  if pause is some(morning) { mornings.push(morning) }
  mornings.sort()
  mornings.dedup()

  // The steps make up for a pause, so that the film stays as short.
  moving_seconds = if pause is none { changing_seconds } else { changing_seconds - pause_seconds }
  step_seconds = min(moving_seconds / F64(mornings.size), longest_step_seconds)
  frames = List.filled_by(mornings.size, index => {
    var start = if index == 0 { 0.0 } else { first_seconds + F64(index - 1) * step_seconds }
    if pause is some(morning) and morning < mornings[index] { start += pause_seconds }
    Frame { morning: mornings[index], start }
  })

  Reel { frames, duration: frames[frames.size - 1].start + last_seconds }
}

pub fn Reel.morning_at(self, seconds: F64) -> Size {
  @frames.last_where(frame => frame.start <= seconds)?.morning
    else panic("the first frame starts at 0")
}

// The mornings that are shown of a run that settles on `last`.
pub fn Reel.mornings_through(self, last: Size) -> List<Size> {
  @frames.map(frame => frame.morning).filter(morning => morning <= last)
}

// Shows each of a run's mornings in turn, and its last until the film ends. A viewer that can't
// animate shows just the last.
pub fn Reel.flipbook(self, last: Size, draw: fn(Size) -> Html) -> Html {
  var pages = List<Html>()
  for index, morning in @mornings_through(last) {
    end = if morning == last { @duration } else { @frames[index + 1].start }
    page = [smil.shown_between(@frames[index].start, end, @duration), draw(morning)]
    pages.push(if morning == last { "<g>{page}</g>\n" } else { "<g display=\"none\">{page}</g>\n" })
  }

  Html.join(pages)
}

// Shows these parts only with the film's last morning, and in a viewer that can't animate.
pub fn Reel.finale(self, parts: [Html]) -> Html {
  "<g>{smil.shown_between(@frames[@frames.size - 1].start, @duration, @duration)}{parts}</g>\n"
}

test "a short run shows every morning, and a long one a sample" {
  expect Reel.of([3, 1]).mornings_through(3) == [0, 1, 2, 3]
  expect Reel.of([0]).frames == [Frame { morning: 0, start: 0.0 }]
  expect Reel.of([1_000_000, 7]).frames.size == 62
}

test "a film goes forward, and shows how each run starts and settles" (open: u16, closed: u16) {
  reel = Reel.of([open, closed])
  for last in [Size(open), Size(closed)] {
    expect reel.mornings_through(last).first() == 0 and reel.mornings_through(last).last() == last
  }

  for index in 1..reel.frames.size {
    expect reel.frames[index - 1].morning < reel.frames[index].morning
    expect reel.frames[index - 1].start < reel.frames[index].start < reel.duration
  }
}

test "a film lingers on its pause, however long the run, and stays short" (later: u16) {
  reel = Reel.of([1 + Size(later), 0], pause: 1)
  expect reel.morning_at(3.49) == 0 and reel.morning_at(3.5) == 1 and reel.morning_at(7.0) == 1
  expect reel.morning_at(reel.duration - 8.9) == 1 + Size(later) and reel.duration <= 32.5
}

test "each page of a flipbook gives way to the next, and the last stays" {
  reel = Reel { frames: [0, 1, 2].map(at => Frame { morning: at, start: F64(at) }), duration: 10.0 }
  expect reel.morning_at(0.99) == 0 and reel.morning_at(1.0) == 1
  pages = reel.flipbook(1, morning => "page {morning}").text().lines().map(line => Text(line))
  expect pages.size == 2
  expect pages[0].starts_with(`<g display="none">`) and pages[0].contains(`keyTimes="0;0;0.1"`)
  expect pages[1].starts_with("<g>") and pages[1].contains(`keyTimes="0;0.1;1"`)
}
