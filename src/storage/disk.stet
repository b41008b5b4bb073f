// What the diagram's file, the unsaved copies and the exports have in common.
import io

// Editors take turns to check a file and replace it. The screen is frozen while one waits for its
// turn, so that wait is short.
internal const lock_wait = 2s

pub data Failure { message: Text }

// Makes the folder if need be, and puts a disk's failure in words for the person.
internal fn write_in(folder: Path, write: fn() fails Failure | io.Error) {
  {
    io.make_folders(folder)
    write()
  } catch io.Error(e) {
    fail Failure { message: e.unquoted() }
  }
}
