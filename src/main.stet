// slowroad MAP PICTURE
//
// Reads a road map, and reports which road makes the average trip worse by being open. It also
// saves a picture of the town with and without that road. With --open or --close, it shows instead
// what that one change does to settled traffic.
import cli
import io
import system
import ./change { Action, Change }
import ./change_report
import ./map_file
import ./mornings { Habits, Pace }
import ./picture
import ./picture_file { PictureFile, Refusal }
import ./report
import ./routing { Network }
import ./study { Study }
import ./town { Town }
import ./traffic { CutOff, Traffic }

// Finds the road that makes the average trip worse by being open.
data Options {
  map: cli.File,       // the places, roads and commuters
  picture: cli.File,   // the SVG file to write
  per_morning: Pace?,  // how many switches a morning may have (1 per 50 commuters, at least 3)
  seed: Int = 1,       // changes which drivers switch first
  open: Text?,         // let traffic settle without this road, and then open it
  close: Text?,        // let traffic settle with every road, and then close this one
}

Options is cli.Cli {
  map as "MAP",
  picture as "PICTURE",
  per_morning as "--per-morning N",
  seed as "--seed N",
  open as "--open ROAD",
  close as "--close ROAD"
}

// The ways that a run can fail. Each one holds the message for the user.
type Failure = bad_map(Text) | cannot_start(Text) | write_failed(Text)

fn run(options: Options) {
  text = io.read_text(options.map.path()) catch e { fail Failure.cannot_start("{e}") }
  out = PictureFile.checked(options.picture, options.map) catch refusal {
    fail Failure.cannot_start(refusal.message)
  }

  town = Frozen.of(map_file.parse(text)) catch e {
    fail Failure.bad_map(if e.line is some(line) { "line {line}: {e.message}" } else { e.message })
  }

  pace = options.per_morning else mornings.usual_pace(town.commuters())
  habits = Habits { pace, seed: options.seed }
  (drawing, findings) = if options.open is none and options.close is none {
    study_roads(town, habits)
  } else {
    change_road(town, options, habits)
  }

  out.save(drawing) catch e {
    fail match e {
      Refusal(refusal) => Failure.cannot_start(refusal.message)
      io.Error(error) => Failure.write_failed("{error}")
    }
  }

  io.with_stdout(printer => printer(findings)) catch e {
    fail Failure.write_failed("the report is incomplete: {e.text()}")
  }
}

// Returns the picture and the report.
fn study_roads(town: Frozen<Town>, habits: Habits) -> (Text, Text) {
  found = Study.of(town, habits) catch cut_off { fail no_route(town, cut_off) }
  (picture.draw(found, habits), report.text(found, habits))
}

// The same, for --open or --close.
fn change_road(town: Frozen<Town>, options: Options, habits: Habits) -> (Text, Text) {
  // A map's own mistakes come before any in these options.
  _ = Traffic.first_morning(Network { town }) catch cut_off { fail no_route(town, cut_off) }

  (action, name) = match (options.open, options.close) {
    (some(opening), none) => (Action.open, opening)
    (none, some(closing)) => (Action.close, closing)
    else => fail Failure.cannot_start("--open and --close can't be used together")
  }

  road = town.roads.find_where(road => road.name == name)
    else fail Failure.cannot_start("the map has no road named \"{name}\"")

  changed = Change.of(town, action, road, habits) catch cut_off {
    fail Failure.cannot_start(
      "{name} is the only way for the commuters {town.journey(cut_off.group)}"
    )
  }

  (picture.draw_change(changed), change_report.text(changed))
}

fn no_route(town: Town, cut_off: CutOff) -> Failure {
  :bad_map("there's no route for the commuters {town.journey(cut_off.group)}")
}

// Prints the message on standard error, with any control characters escaped, and returns the code.
fn report_error(exit_code: u8, message: Str) -> u8 {
  io.report(exit_code, "slowroad: {system.unquoted_line(message)}")
}

fn main() -> u8 {
  options = cli.read<Options>("slowroad") catch e { return cli.report(e) }
  run(options) catch failure {
    return match failure {
      :bad_map(message) => report_error(1, message)
      :cannot_start(message) => report_error(2, message)
      :write_failed(message) => report_error(3, message)
    }
  }

  0
}
