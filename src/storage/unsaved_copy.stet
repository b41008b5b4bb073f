// The copies, unsaved-N.json, of work that couldn't be saved.
import file_changes
import io
import tasks
import /src/drawing { Drawing }
import ./disk { Failure, lock_wait, write_in }
import ./drawing_file

// The file that an editor keeps its drawing in while that can't be saved. It's the editor's own
// only as long as it holds one of `expected`, which is as in a DrawingFile.
pub type UnsavedCopy { name: Text? = none, expected: List<List<u8>> = [] }

pub fn UnsavedCopy.new() -> UnsavedCopy { UnsavedCopy {} }

fn copy_name(number: Int) -> Text { "unsaved-{number}.json" }

// Returns the names of every editor's copies, by number.
pub fn list_copies(folder: Path) -> List<Text> {
  found = io.list_names(folder) catch e {
    if e.reason is :missing { return [] }
    fail Failure { message: e.unquoted() }
  }

  numbers = found.filter_map(name => {
    number = try name.trim_prefix("unsaved-").trim_suffix(".json").to_int()
    if number >= 1 and name == copy_name(number) { number } else { none }
  })

  numbers.sorted().map(number => copy_name(number))
}

// Returns the name of the file that now has the drawing.
pub fn UnsavedCopy.keep(edit self, folder: Path, drawn: Drawing) -> Text {
  contents = drawing_file.encode(drawn).into_bytes()
  write_in(folder, () => if not @try_update(folder, contents) { @create(folder, contents) })
  @name else panic("a copy was just written")
}

data NotOurs {}

// Returns false if there's no copy yet, or somebody has changed or removed it.
fn UnsavedCopy.try_update(edit self, folder: Path, contents: [u8]) -> Bool {
  name = @name else return false
  io.update("{folder}/{name}", wait: lock_wait, found => {
    bytes = found else fail NotOurs {}
    if not @expected.any(each => each == bytes) { fail NotOurs {} }
    @expected = [copy bytes, copy contents]
    copy contents
  }) catch e {
    match e {
      NotOurs(_) => self = UnsavedCopy {}
      // With these reasons, it may have been protected, or a link or a folder put in its place.
      io.Error(error) => if error.reason is not :denied | :is_folder | :not_file { fail error }
    }

    return false
  }

  @expected = [copy contents]
  true
}

// Takes the lowest number that's free.
fn UnsavedCopy.create(edit self, folder: Path, contents: [u8]) {
  var number = 0
  loop {
    number += 1
    path: Path = "{folder}/{copy_name(number)}"
    if io.exists(path) { continue }

    created = UnsavedCopy { name: copy_name(number), expected: [copy contents] }
    io.save_new(path, contents, wait: lock_wait) catch e {
      if e.reason is :exists { continue }

      // A save that failed may still have made the file, and the next try mustn't make another.
      may_exist = io.exists(path) catch _ { true }
      if may_exist { self = created }
      fail e
    }

    self = created
    return
  }
}

// Leaves the file alone if somebody has changed it.
pub fn UnsavedCopy.remove(edit self, folder: Path) {
  path: Path = "{folder}/{@name else return}"
  seen = file_changes.snapshot(path)
  if seen.bytes is some(bytes) and @expected.has(bytes) {
    tasks.limit_waits(lock_wait, () => seen.remove_if_unchanged(path))
  }

  self = UnsavedCopy {}
}
