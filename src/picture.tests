import ./samples { Sketch, four_places, shortcut_map }

const habits = Habits { pace: 80, seed: 1 }

fn picture_of(map: Str) -> Text { draw(Study.of(samples.read(map), habits), habits) }

test "the textbook picture has both panels, with their averages and road counts" {
  drawing = picture_of(shortcut_map)
  (open, some(closed)) = drawing.cut_text(">The Shortcut closed<") else panic("there's one panel")
  expect open.contains(">80.00 min<") and open.contains(">4,000 cars · 40.00 min<")
  expect closed.contains(">65.00 min<") and closed.contains(">2,000 cars · 20.00 min<")
}

test "a town with nothing to close has one panel" {
  drawing = picture_of(four_places("road R: A -> B: 0\ncommuters A -> B: 1"))
  expect drawing.contains(">Every road open<") and not drawing.contains("closed<")
}

test "names can't add markup" {
  drawing = picture_of(shortcut_map.replace("Mill", "<b>&").replace("new", "</title><b>"))
  expect not drawing.contains("<b>") and drawing.contains("&lt;b&gt;&amp; Lane")
}

test "any town can be drawn, with no number out of range" (sketch: Sketch) {
  drawing = picture_of(sketch.text())
  expect not drawing.contains("NaN") and not drawing.lower_ascii().contains("infinity")
}
