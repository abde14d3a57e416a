// What the picture calls a town's places and roads.
import unicode
import ./svg { Font }
import ./town { Town }

const most_columns = 20

pub data Names { places: List<Text>, roads: List<Text> }

pub fn Names.of(town: Town) -> Names {
  Names {
    places: shortened(town.places.map(place => place.name)),
    roads: shortened(town.roads.map(road => road.name)),
  }
}

// The same names, apart from any that's wider than this.
pub fn Names.within(self, font: Font, width: F64) -> Names {
  Names { places: narrowed(@places, font, width), roads: narrowed(@roads, font, width) }
}

// Takes as much from the middle of one of the picture's names as will make it fit.
pub fn fitted(name: Str, font: Font, width: F64) -> Text {
  var columns = most_columns
  while columns > 1 and font.width(cut(name, columns)) > width { columns -= 1 }
  cut(name, columns)
}

fn shortened(names: [Text]) -> List<Text> {
  kept_apart(names, (name, number) => cut(name + number, most_columns))
}

fn narrowed(names: [Text], font: Font, width: F64) -> List<Text> {
  kept_apart(names, (name, number) => fitted(name, font, width - font.width(number)) + number)
}

// A name that's shortened gets a number if it would otherwise read the same as another. `shorten`
// is given the name, and the words to end it with.
fn kept_apart(names: [Text], shorten: fn(Str, Str) -> Text) -> List<Text> {
  var shown = List<Text>()
  for name in names {
    var short = shorten(name, ""), number = 1
    while short != name and (shown.has(short) or names.has(short)) {
      number += 1
      short = shorten(name, " ({number})")
    }

    shown.push(short)
  }

  shown
}

// A long name loses its middle, since its end often tells it from its neighbors.
fn cut(name: Str, columns: Int) -> Text {
  if unicode.display_width(name) <= columns { return name }
  end_columns = columns * 2 / 5
  unicode.truncate(name, columns - end_columns, "…") + unicode.truncate_start(name, end_columns, "")
}

test "a long name keeps both its ends, and never takes another's words" {
  expect shortened(["Exactly twenty chars", "Riverside Business Park North"])
    == ["Exactly twenty chars", "Riverside B…rk North"]
  expect shortened(["Interstate 95 Northbound Ramp", "Interstate 95 Southbound Ramp"])
    == ["Interstate …und Ramp", "Interstate …Ramp (2)"]
  expect shortened(["Interstate 95 Northbound Ramp", "Interstate …und Ramp"])
    == ["Interstate …Ramp (2)", "Interstate …und Ramp"]
}
