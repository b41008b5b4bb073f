// The files in a diagram's folder: the drawing, copies of work that couldn't be saved, and the two
// exports.
import file_changes
import io
import json
import tasks
import ./design { Design }
import ./drawing { Drawing }
import ./sql
import ./svg

pub const drawing_name = "diagram.json"
pub const sql_name = "schema.sql"
pub const svg_name = "diagram.svg"

// Editors take turns to check a file and replace it. The screen is frozen while one waits for its
// turn, so that wait is short.
const lock_wait = 2s

pub data Failure { message: Text }

// `expected` is what the file may hold if only this program has touched it. A save that failed
// may still have replaced it, so there can be two.
pub type DrawingFile { expected: List<List<u8>> }

// Returns the saved design, or none if the folder doesn't have one yet.
pub fn load(folder: Path) -> (Design?, DrawingFile) {
  contents = io.read("{folder}/{drawing_name}") catch e {
    if e.reason is :missing { return (none, DrawingFile { expected: [] }) }
    fail Failure { message: e.unquoted() }
  }

  drawn = json.decode_saved<Drawing>(contents) catch e {
    place = if e.path.is_empty() { "" } else { "{e.path}: " }
    fail Failure { message: "{drawing_name} isn't a diagram: {place}{e.reason}" }
  }

  loaded = Design.of(drawn) catch problem {
    fail Failure { message: "{drawing_name} isn't a valid diagram: {problem}" }
  }

  (loaded, DrawingFile { expected: [contents] })
}

pub fn encode(drawn: Drawing) -> Text { json.pretty(json.encode(drawn)) + "\n" }

// Returns whether the folder's diagram can be read, and is just as a save of `drawn` would leave
// it.
pub fn is_on_disk(folder: Path, drawn: Drawing) -> Bool {
  found = io.read("{folder}/{drawing_name}") catch _ { return false }
  found == encode(drawn)
}

// Refuses to replace what another editor, or a checkout, has put there since this one read it.
pub fn DrawingFile.save(edit self, folder: Path, drawn: Drawing) {
  contents = encode(drawn).into_bytes()
  write_in(folder, () => io.update("{folder}/{drawing_name}", wait: lock_wait, found => {
    @check_unchanged(found, contents)

    // Only from here on can the file get these contents, even if the save then fails.
    @expected = if found is some(bytes) { [copy bytes, contents] } else { [contents] }
    contents
  }))

  @expected = [contents]
}

// Fails if the file was `found` with another program's change, unless that's just what `ours` has.
fn DrawingFile.check_unchanged(self, found: [u8]?, ours: [u8]) {
  if found is some(bytes) and bytes != ours and not @expected.any(each => each == bytes) {
    fail Failure { message: "another program has changed {drawing_name}" }
  }
}

data Export { name: Text, heading: Text, contents: Text }

// Refuses when a save would, since the exports may then be of a newer diagram. Neither file is
// written unless both may be.
pub fn DrawingFile.export(self, folder: Path, source: Design) {
  ours = encode(source.drawing)
  script = Export {
    name: sql_name,
    heading: sql.heading,
    contents: sql.script(source.schema, source.plan),
  }

  picture = Export { name: svg_name, heading: svg.heading, contents: svg.picture(source) }
  for each in [script, picture] { @replace_export(folder, ours, each, is_trial: true) }

  @replace_export(folder, ours, script)
  @replace_export(folder, ours, picture) catch e {
    fail Failure { message: "wrote {sql_name}, but couldn't finish {svg_name}: {e.message}" }
  }
}

data TrialPassed {}

// A trial stops just short of writing, so it also refuses a link or a folder in the file's place.
fn DrawingFile.replace_export(
  self,
  folder: Path,
  ours: [u8],
  wanted: Export,
  is_trial: Bool = false,
) {
  write_in(
    folder,
    () => io.update("{folder}/{wanted.name}", wait: lock_wait, found => {
      // This is checked during the export's turn, so that a newer export can only come after it.
      @check_unchanged(file_changes.snapshot("{folder}/{drawing_name}").bytes, ours)
      if found is some(bytes) and not bytes.starts_with(wanted.heading) {
        fail Failure { message: "{wanted.name} isn't an earlier export, so it was left alone" }
      }

      if is_trial { fail TrialPassed {} }
      copy wanted.contents.bytes
    }) catch TrialPassed(_) {},
  )
}

// The file that an editor keeps its drawing in while that can't be saved. It's the editor's own
// only as long as it holds one of `expected`, which is as in a DrawingFile.
pub type UnsavedCopy { name: Text? = none, expected: List<List<u8>> = [] }

pub fn UnsavedCopy.new() -> UnsavedCopy { UnsavedCopy {} }

fn copy_name(number: Int) -> Text { "unsaved-{number}.json" }

// Returns the names of every editor's copies, by number.
pub fn list_copies(folder: Path) -> List<Text> {
  found = io.list_names(folder) catch e {
    if e.reason is :missing { return [] }
    fail Failure { message: e.unquoted() }
  }

  numbers = found.filter_map(name => {
    number = try name.trim_prefix("unsaved-").trim_suffix(".json").to_int()
    if number >= 1 and name == copy_name(number) { number } else { none }
  })

  numbers.sorted().map(number => copy_name(number))
}

// Returns the name of the file that now has the drawing.
pub fn UnsavedCopy.keep(edit self, folder: Path, drawn: Drawing) -> Text {
  contents = encode(drawn).into_bytes()
  write_in(folder, () => if not @try_update(folder, contents) { @create(folder, contents) })
  @name else panic("a copy was just written")
}

data NotOurs {}

// Returns false if there's no copy yet, or somebody has changed or removed it.
fn UnsavedCopy.try_update(edit self, folder: Path, contents: [u8]) -> Bool {
  name = @name else return false
  io.update("{folder}/{name}", wait: lock_wait, found => {
    bytes = found else fail NotOurs {}
    if not @expected.any(each => each == bytes) { fail NotOurs {} }
    @expected = [copy bytes, copy contents]
    copy contents
  }) catch e {
    match e {
      NotOurs(_) => self = UnsavedCopy {}
      // With these reasons, it may have been protected, or a link or a folder put in its place.
      io.Error(error) => if error.reason is not :denied | :is_folder | :not_file { fail error }
    }

    return false
  }

  @expected = [copy contents]
  true
}

// Takes the lowest number that's free.
fn UnsavedCopy.create(edit self, folder: Path, contents: [u8]) {
  var number = 0
  loop {
    number += 1
    path: Path = "{folder}/{copy_name(number)}"
    if io.exists(path) { continue }

    created = UnsavedCopy { name: copy_name(number), expected: [copy contents] }
    io.save_new(path, contents, wait: lock_wait) catch e {
      if e.reason is :exists { continue }

      // A save that failed may still have made the file, and the next try mustn't make another.
      may_exist = io.exists(path) catch _ { true }
      if may_exist { self = created }
      fail e
    }

    self = created
    return
  }
}

// Leaves the file alone if somebody has changed it.
pub fn UnsavedCopy.remove(edit self, folder: Path) {
  path: Path = "{folder}/{@name else return}"
  seen = file_changes.snapshot(path)
  if seen.bytes is some(bytes) and @expected.has(bytes) {
    tasks.limit_waits(lock_wait, () => seen.remove_if_unchanged(path))
  }

  self = UnsavedCopy {}
}

// Makes the folder if need be, and puts a disk's failure in words for the person.
fn write_in(folder: Path, write: fn() fails Failure | io.Error) {
  {
    io.make_folders(folder)
    write()
  } catch io.Error(e) {
    fail Failure { message: e.unquoted() }
  }
}
