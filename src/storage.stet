// The files in a diagram's folder: the drawing, and its two exports.
import io
import json
import ./design { Design }
import ./drawing { Drawing }
import ./sql
import ./svg

pub const drawing_name = "diagram.json"
pub const sql_name = "schema.sql"
pub const svg_name = "diagram.svg"

// Editors take turns to check a file and replace it. The screen is frozen while one waits for its
// turn, so that wait is short.
const lock_wait = 2s

pub data Failure { message: Text }

// `expected` is what the file may hold if only this program has touched it. A save that failed
// may still have replaced it, so there can be two.
pub type DrawingFile { expected: List<List<u8>> }

// Returns the saved design, or none if the folder doesn't have one yet.
pub fn load(folder: Path) -> (Design?, DrawingFile) {
  contents = io.read("{folder}/{drawing_name}") catch e {
    if e.reason is :missing { return (none, DrawingFile { expected: [] }) }
    fail Failure { message: e.unquoted() }
  }

  drawn = json.decode_saved<Drawing>(contents) catch e {
    place = if e.path.is_empty() { "" } else { "{e.path}: " }
    fail Failure { message: "{drawing_name} isn't a diagram: {place}{e.reason}" }
  }

  loaded = Design.of(drawn) catch problem {
    fail Failure { message: "{drawing_name} isn't a valid diagram: {problem.message()}" }
  }

  (loaded, DrawingFile { expected: [contents] })
}

pub fn encode(drawn: Drawing) -> Text { json.pretty(json.encode(drawn)) + "\n" }

// Refuses to replace what another editor, or a checkout, has put there since this one read it.
pub fn DrawingFile.save(edit self, folder: Path, drawn: Drawing) {
  contents = encode(drawn).into_bytes()
  write_in(folder, () => io.update("{folder}/{drawing_name}", wait: lock_wait, found => {
    if found is some(bytes) and bytes != contents and not @expected.any(each => each == bytes) {
      fail Failure { message: "another program has changed {drawing_name}" }
    }

    // Only from here on can the file get these contents, even if the save then fails.
    @expected = if found is some(bytes) { [copy bytes, contents] } else { [contents] }
    contents
  }))

  @expected = [contents]
}

pub fn export(folder: Path, source: Design) {
  replace_export(folder, sql_name, sql.heading, sql.script(source.schema, source.plan))
  replace_export(folder, svg_name, svg.heading, svg.picture(source))
}

fn replace_export(folder: Path, name: Str, heading: Str, contents: Str) {
  write_in(folder, () => io.update("{folder}/{name}", wait: lock_wait, found => {
    if found is some(bytes) and not bytes.starts_with(heading) {
      fail Failure { message: "{name} isn't an earlier export, so it was left alone" }
    }

    copy contents.bytes
  }))
}

// Makes the folder if need be, and puts a disk's failure in words for the person.
fn write_in(folder: Path, write: fn() fails Failure | io.Error) {
  {
    io.make_folders(folder)
    write()
  } catch io.Error(e) {
    fail Failure { message: e.unquoted() }
  }
}
