// What the picture calls a town's places and roads.
import unicode
import ./town { Town }

const most_columns = 20
const end_columns = 8

pub data Names { places: List<Text>, roads: List<Text> }

pub fn Names.of(town: Town) -> Names {
  Names {
    places: shortened(town.places.map(place => place.name)),
    roads: shortened(town.roads.map(road => road.name)),
  }
}

// A long name gets a number if it would otherwise read the same as another.
fn shortened(names: [Text]) -> List<Text> {
  var shown = List<Text>()
  for name in names {
    var short = cut(name), number = 1
    while short != name and (shown.has(short) or names.has(short)) {
      number += 1
      short = cut("{name} ({number})")
    }

    shown.push(short)
  }

  shown
}

// A long name loses its middle, since its end often tells it from its neighbors.
fn cut(name: Str) -> Text {
  if unicode.display_width(name) <= most_columns { return name }
  unicode.truncate(name, most_columns - end_columns, "…")
    + unicode.truncate_start(name, end_columns, "")
}

test "a long name keeps both its ends, and never takes another's words" {
  expect shortened(["Exactly twenty chars", "Riverside Business Park North"])
    == ["Exactly twenty chars", "Riverside B…rk North"]
  expect shortened(["Interstate 95 Northbound Ramp", "Interstate 95 Southbound Ramp"])
    == ["Interstate …und Ramp", "Interstate …Ramp (2)"]
  expect shortened(["Interstate 95 Northbound Ramp", "Interstate …und Ramp"])
    == ["Interstate …Ramp (2)", "Interstate …und Ramp"]
}
