// Saves the picture without destroying a teacher's files, which is rule 12 in NOTES.md.
//
// The picture may take a free name, replace an empty file or an earlier picture, or be written to
// a stream. Any other file is left alone. A run can be long, so what has the name is judged before
// the run, again when the picture is ready, and once more as it's replaced.
import cli
import file_changes
import io
import ./picture

// Why the picture mayn't go where it was asked to. A save that just goes wrong is an io.Error.
pub data Refusal { message: Text }

// A standard stream is known by its name alone. It may lead to a file with other output in it, but
// printing there replaces nothing.
pub type PictureFile { path: Path, is_standard_stream: Bool }

// What may have the picture's name. A stream is anything but a plain file, such as a pipe or a
// device, and holds nothing to lose.
type Occupant = nothing | replaceable_file | stream

// How one try at saving the picture as a file ended.
type Attempt = saved | file_changed | found_stream

// Call this before the run, so that a wrong name is refused at once.
pub fn PictureFile.checked(name: cli.File, map: cli.File) -> PictureFile {
  is_map = io.is_same_file(map.path(), name.path()) catch e { fail Refusal { message: "{e}" } }
  if is_map {
    fail Refusal { message: "the picture would replace the map" }
  }

  file = PictureFile {
    path: name.path(),
    is_standard_stream: name.text() is "/dev/stdout" | "/dev/fd/1" | "/dev/stderr",
  }

  _ = file.judge_occupant()
  file
}

pub fn PictureFile.save(self, drawing: Str) {
  loop {
    match @try_to_save(drawing) {
      :saved => return
      :file_changed => continue
      :found_stream => return io.save_or_print(@path, add => add(drawing))
    }
  }
}

// This is the rule. It takes a file's contents, or just their start.
fn refuse_unless_replaceable(contents: [u8]) {
  if not contents.is_empty() and not contents.starts_with(picture.opening) { fail left_alone() }
}

fn left_alone() -> Refusal {
  Refusal { message: "PICTURE names a file that isn't an earlier picture, so it was left alone" }
}

// Looks at what has the name now. It refuses a file that has to be left alone, and one that can't
// be looked at.
fn PictureFile.judge_occupant(self) -> Occupant {
  if @is_standard_stream { return :stream }
  {
    found = io.stat(@path) else return :nothing
    if found.kind != :file { return :stream }
    if found.size > 0 {
      // The file may be huge, so this reads only enough to tell a picture.
      start = io.open(@path).read_exact(0, picture.opening.size) else fail left_alone()
      refuse_unless_replaceable(start)
    }

    :replaceable_file
  } catch io.Error(e) {
    fail Refusal { message: "{e}" }
  }
}

fn PictureFile.try_to_save(self, drawing: Str) -> Attempt {
  {
    match @judge_occupant() {
      :nothing => @take_free_name(drawing)
      :replaceable_file => @replace_file(drawing)
      :stream => return :found_stream
    }
  } catch io.Error(e) {
    if e.reason is :changed { return :file_changed }

    // A stream that leads to a file, as /dev/fd/3 can, looks like that file until it can't be
    // replaced. If it's a file that really can't be written, writing it as a stream fails too.
    if e.reason is :invalid | :denied { return :found_stream }
    fail e
  }

  :saved
}

// The name turns out to be taken if a file has just arrived, or if it's a link to a missing file.
fn PictureFile.take_free_name(self, drawing: Str) {
  io.save_new(@path, drawing) catch io.Error { reason: :exists, .. } { @replace_file(drawing) }
}

// When the new picture is on the disk, this checks that the file hasn't changed, and renames the
// picture over it. A save between that check and the rename is the rule's one exception.
fn PictureFile.replace_file(self, drawing: Str) {
  earlier = file_changes.snapshot(@path)
  if earlier.bytes is some(contents) { refuse_unless_replaceable(contents) }
  earlier.replace_if_unchanged(@path, drawing)
}
