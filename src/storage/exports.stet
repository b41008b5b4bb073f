// The two exports, schema.sql and diagram.svg.
import file_changes
import io
import /src/design { Design }
import /src/sql
import /src/svg
import ./disk { Failure, lock_wait, write_in }
import ./drawing_file { DrawingFile, drawing_name }

pub const sql_name = "schema.sql"
pub const svg_name = "diagram.svg"

// An earlier export is known by its `heading`, which is its first line.
data Export { name: Text, heading: Text, contents: Text }

// `ours` is what a save of the exported drawing would put in `file`.
type Destination { folder: Path, file: read DrawingFile, ours: Text }

// Checks both files before it replaces either, so a refusal leaves both as they were.
pub fn write(file: DrawingFile, folder: Path, source: Design) {
  to = Destination { folder, file, ours: drawing_file.encode(source.drawing) }
  script = Export {
    name: sql_name,
    heading: sql.heading,
    contents: sql.script(source.schema, source.plan),
  }

  picture = Export { name: svg_name, heading: svg.heading, contents: svg.picture(source) }
  to.check(script)
  to.check(picture)

  to.replace(script)
  to.replace(picture) catch e {
    fail Failure { message: "wrote {sql_name}, but couldn't finish {svg_name}: {e.message}" }
  }
}

// Fails if the file can't be written, or mustn't be. It never changes the file.
fn Destination.check(self, wanted: Export) {
  write_in(@folder, () => {
    disk.inspect_as_writer("{@folder}/{wanted.name}", found => @check_allowed(wanted, found))
  })
}

// Checks again during the file's turn, so that a newer export can only come after this one.
fn Destination.replace(self, wanted: Export) {
  write_in(@folder, () => io.update("{@folder}/{wanted.name}", wait: lock_wait, found => {
    @check_allowed(wanted, found)
    copy wanted.contents.bytes
  }))
}

// Fails unless an export may replace what was `found` under its name.
fn Destination.check_allowed(self, wanted: Export, found: [u8]?) {
  // If another program has changed the diagram, the exports may be of its newer one.
  @file.check_unchanged(file_changes.snapshot("{@folder}/{drawing_name}").bytes, @ours)

  if found is some(bytes) and not bytes.starts_with(wanted.heading) {
    fail Failure { message: "{wanted.name} isn't an earlier export, so it was left alone" }
  }
}
