// The textbook town's reports, and ways to vary them along with its map. A test that uses these
// only shows how its own town differs.
import ./samples { edited, shortcut_map }

pub const title = "A new shortcut on the way to work"

pub const study_report: Str = embed "../test/shortcut.out"

// The report for --open "The Shortcut".
pub const opening_report = """
  A new shortcut on the way to work
  4,000 commuters, with up to 80 switches a morning. Times are in minutes.

  With The Shortcut closed, traffic settles on morning 26:
    Journey      Drivers   Trip  Route
    Home → Work    2,000  65.00  Mill Lane, North Highway
    Home → Work    2,000  65.00  South Highway, Farm Lane
    Average               65.00

  The Shortcut opens on morning 27, and traffic settles on morning 77:
    Journey      Drivers   Trip  Route
    Home → Work    4,000  80.00  Mill Lane, The Shortcut, Farm Lane
    Average               80.00

  Each journey's average trip:
    Journey      Before  After        Change
    Home → Work   65.00  80.00  15.00 longer

  The first driver to take it saves 24.99 minutes.
  Opening The Shortcut makes the average trip 15.00 minutes longer. Everyone is slower.

  """

// Another title for the town, and other names for its places. The roads keep theirs.
pub data Renamed { title: Str, home: Str, mill: Str, farm: Str, work: Str }

pub fn Renamed.map(self) -> Text {
  edited(shortcut_map, [
    (title, @title),
    ("Home", @home),
    ("Mill:", "{@mill}:"),
    ("Mill ->", "{@mill} ->"),
    ("Farm:", "{@farm}:"),
    ("Farm ->", "{@farm} ->"),
    ("Work", @work),
  ])
}

// The first column of each table of routes is as wide as the journey's name.
pub fn Renamed.study_report(self) -> Text {
  journey = "{@home} → {@work}"
  edited(study_report, [
    (title, @title),
    ("Home → Work", journey),
    ("\n  Journey    ", "\n  {"Journey".pad_end(journey.char_count())}"),
    ("\n  Average    ", "\n  {"Average".pad_end(journey.char_count())}"),
  ])
}
