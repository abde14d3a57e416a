// What the picture calls a town's places and roads. No two read the same, even if they're cut.
import ./fitting { cut_middle, cut_middle_to_columns, helvetica_width, most_name_columns }
import ./svg { Font }
import ./town { Town }

pub data Names { places: List<Text>, roads: List<Text> }

pub fn Names.of(town: Town) -> Names {
  Names {
    places: distinct_in_columns(town.places.map(place => place.name)),
    roads: distinct_in_columns(town.roads.map(road => road.name)),
  }
}

// The same names, apart from any that's wider than `room`.
pub fn Names.cut_to_width(self, font: Font, room: F64) -> Names {
  Names {
    places: distinct_in_width(@places, font, room),
    roads: distinct_in_width(@roads, font, room),
  }
}

fn distinct_in_columns(names: [Text]) -> List<Text> {
  kept_distinct(names, (name, number) => cut_middle_to_columns(name + number, most_name_columns))
}

fn distinct_in_width(names: [Text], font: Font, room: F64) -> List<Text> {
  kept_distinct(names, (name, number) => {
    cut_middle(name, font, room - helvetica_width(number, font)) + number
  })
}

// A name that's shortened gets a number if it would otherwise read the same as another. `shorten`
// is given the name, and the words to end it with.
fn kept_distinct(names: [Text], shorten: fn(Str, Str) -> Text) -> List<Text> {
  var shown = List<Text>()
  for name in names {
    var short = shorten(name, ""), number = 1
    while short != name and (shown.has(short) or names.has(short)) {
      number += 1
      short = shorten(name, " ({number})")
    }

    shown.push(short)
  }

  shown
}

test "a long name keeps both its ends, and never takes another's words" {
  expect distinct_in_columns(["Exactly twenty chars", "Riverside Business Park North"])
    == ["Exactly twenty chars", "Riverside B…rk North"]
  expect distinct_in_columns(["Interstate 95 Northbound Ramp", "Interstate 95 Southbound Ramp"])
    == ["Interstate …und Ramp", "Interstate …Ramp (2)"]
  expect distinct_in_columns(["Interstate 95 Northbound Ramp", "Interstate …und Ramp"])
    == ["Interstate …Ramp (2)", "Interstate …und Ramp"]
}
