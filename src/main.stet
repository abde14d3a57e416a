// slowroad MAP PICTURE
//
// Reads a road map, and reports which road makes the average trip worse by being open. It also
// saves a picture of the town with and without that road. With --open or --close, it shows instead
// what that one change does to settled traffic.
import cli
import file_changes
import io
import system
import ./change { Action, Change }
import ./change_report
import ./map_file
import ./mornings { Habits, Pace }
import ./picture
import ./report
import ./routing { Network }
import ./study { Study }
import ./town { Town }
import ./traffic { CutOff, Traffic }

// Finds the road that makes the average trip worse by being open.
data Options {
  map: cli.File,       // the places, roads and commuters
  picture: cli.File,   // the SVG file to write
  per_morning: Pace?,  // how many switches a morning may have (1 per 50 commuters, at least 3)
  seed: Int = 1,       // changes which drivers switch first
  open: Text?,         // let traffic settle without this road, and then open it
  close: Text?,        // let traffic settle with every road, and then close this one
}

Options is cli.Cli {
  map as "MAP",
  picture as "PICTURE",
  per_morning as "--per-morning N",
  seed as "--seed N",
  open as "--open ROAD",
  close as "--close ROAD"
}

// The ways that a run can fail. Each one holds the message for the user.
type Failure = bad_map(Text) | cannot_start(Text) | write_failed(Text)

fn run(options: Options) {
  text = io.read_text(options.map.path()) catch e { fail Failure.cannot_start("{e}") }
  out = options.picture.path()
  refuse_to_replace_map(options.map.path(), out)

  // Printing replaces nothing, even where the stream leads to a file.
  is_printed = options.picture.text() is "/dev/stdout" | "/dev/fd/1" | "/dev/stderr"
  if not is_printed { refuse_to_lose_work(out) }

  town = Frozen.of(map_file.parse(text)) catch e {
    fail Failure.bad_map(if e.line is some(line) { "line {line}: {e.message}" } else { e.message })
  }

  pace = options.per_morning else mornings.usual_pace(town.commuters())
  habits = Habits { pace, seed: options.seed }
  (drawing, findings) = if options.open is none and options.close is none {
    study_roads(town, habits)
  } else {
    change_road(town, options, habits)
  }

  {
    if is_printed or not save_as_file(out, drawing) { io.save_or_print(out, add => add(drawing)) }
  } catch io.Error(e) {
    fail Failure.write_failed("{e}")
  }

  io.with_stdout(printer => printer(findings)) catch e {
    fail Failure.write_failed("the report is incomplete: {e.text()}")
  }
}

// Returns the picture and the report.
fn study_roads(town: Frozen<Town>, habits: Habits) -> (Text, Text) {
  found = Study.of(town, habits) catch cut_off { fail no_route(town, cut_off) }
  (picture.draw(found, habits), report.text(found, habits))
}

// The same, for --open or --close.
fn change_road(town: Frozen<Town>, options: Options, habits: Habits) -> (Text, Text) {
  // A map's own mistakes come before any in these options.
  _ = Traffic.first_morning(Network { town }) catch cut_off { fail no_route(town, cut_off) }

  (action, name) = match (options.open, options.close) {
    (some(opening), none) => (Action.open, opening)
    (none, some(closing)) => (Action.close, closing)
    else => fail Failure.cannot_start("--open and --close can't be used together")
  }

  road = town.roads.find_where(road => road.name == name)
    else fail Failure.cannot_start("the map has no road named \"{name}\"")

  changed = Change.of(town, action, road, habits) catch cut_off {
    fail Failure.cannot_start(
      "{name} is the only way for the commuters {town.journey(cut_off.group)}"
    )
  }

  (picture.draw_change(changed), change_report.text(changed))
}

fn no_route(town: Town, cut_off: CutOff) -> Failure {
  :bad_map("there's no route for the commuters {town.journey(cut_off.group)}")
}

fn refuse_to_replace_map(map: Path, out: Path) {
  is_same = io.is_same_file(map, out) catch e { fail Failure.cannot_start("{e}") }
  if is_same {
    fail Failure.cannot_start("the picture would replace the map")
  }
}

fn refuse_to_lose_work(out: Path) {
  is_precious = holds_other_work(out) catch e { fail Failure.cannot_start("{e}") }
  if is_precious { fail left_alone() }
}

fn left_alone() -> Failure {
  :cannot_start("PICTURE names a file that isn't an earlier picture, so it was left alone")
}

// Whether saving here would lose something other than a picture. A pipe or a device holds nothing.
fn holds_other_work(out: Path) -> Bool {
  found = io.stat(out) else return false
  if found.kind != :file or found.size == 0 { return false }
  start = io.open(out).read_exact(0, picture.opening.size) else return true
  start != picture.opening.bytes
}

// A run can be long, so this judges whatever has the name by now, and again if that changes during
// the save. It returns false, and saves nothing, for a stream such as a pipe.
fn save_as_file(out: Path, drawing: Str) -> Bool {
  loop {
    refuse_to_lose_work(out)
    found = io.stat(out)
    if found is some(other) and other.kind != :file { return false }
    {
      if found is not none or not save_if_free(out, drawing) { replace_picture(out, drawing) }
      return true
    } catch io.Error(e) {
      // A stream that leads to a file, as /dev/fd/3 can, gives one of these. If it's a file that
      // really can't be written, writing it as a stream fails in the same way.
      if e.reason is :invalid | :denied { return false }
      if e.reason is not :changed { fail e }
    }
  }
}

fn save_if_free(out: Path, drawing: Str) -> Bool {
  io.save_new(out, drawing) catch io.Error { reason: :exists, .. } { return false }
  true
}

// This looks at the file once more when the new picture is on the disk, just before the rename.
fn replace_picture(out: Path, drawing: Str) {
  earlier = file_changes.snapshot(out)
  if earlier.bytes is some(bytes)
      and not bytes.is_empty()
      and not bytes.starts_with(picture.opening) {
    fail left_alone()
  }

  earlier.replace_if_unchanged(out, drawing)
}

// Prints the message on standard error, with any control characters escaped, and returns the code.
fn report_error(exit_code: u8, message: Str) -> u8 {
  io.report(exit_code, "slowroad: {system.unquoted_line(message)}")
}

fn main() -> u8 {
  options = cli.read<Options>("slowroad") catch e { return cli.report(e) }
  run(options) catch failure {
    return match failure {
      :bad_map(message) => report_error(1, message)
      :cannot_start(message) => report_error(2, message)
      :write_failed(message) => report_error(3, message)
    }
  }

  0
}
