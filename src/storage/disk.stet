// What the diagram's file, the unsaved copies and the exports have in common.
import io

// Editors take turns to check a file and replace it. The screen is frozen while one waits for its
// turn, so that wait is short.
internal const lock_wait = 2s

pub data Failure { message: Text }

// Makes the folder if need be, and puts a disk's failure in words for the person.
internal fn write_in(folder: Path, write: fn() fails Failure | io.Error) {
  {
    io.make_folders(folder)
    write()
  } catch io.Error(e) {
    fail Failure { message: e.unquoted() }
  }
}

data Inspected {}

// Waits for a file's turn and passes `inspect` its contents, or none, without changing it. Fails as
// a write would for a link, a folder, a protected file or a turn that doesn't come.
//
// Reading the file would miss some of those. std's way to ask ahead is to begin a write and give it
// up (`stet doc FileInfo.check_access`).
internal fn inspect_as_writer(path: Path, inspect: readonly fn([u8]?) fails Failure | io.Error) {
  io.update(path, wait: lock_wait, found => {
    inspect(found)
    fail Inspected {}
  }) catch Inspected(_) {}
}
