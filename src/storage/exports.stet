// The two exports, schema.sql and diagram.svg.
import file_changes
import io
import /src/design { Design }
import /src/sql
import /src/svg
import ./disk { Failure, lock_wait, write_in }
import ./drawing_file { DrawingFile, drawing_name }

pub const sql_name = "schema.sql"
pub const svg_name = "diagram.svg"

data Export { name: Text, heading: Text, contents: Text }

// Refuses when a save would, since the exports may then be of a newer diagram. Neither file is
// written unless both may be.
pub fn write(file: DrawingFile, folder: Path, source: Design) {
  ours = drawing_file.encode(source.drawing)
  script = Export {
    name: sql_name,
    heading: sql.heading,
    contents: sql.script(source.schema, source.plan),
  }

  picture = Export { name: svg_name, heading: svg.heading, contents: svg.picture(source) }
  for each in [script, picture] { replace_export(file, folder, ours, each, is_trial: true) }

  replace_export(file, folder, ours, script)
  replace_export(file, folder, ours, picture) catch e {
    fail Failure { message: "wrote {sql_name}, but couldn't finish {svg_name}: {e.message}" }
  }
}

data TrialPassed {}

// A trial stops just short of writing, so it also refuses a link or a folder in the file's place.
fn replace_export(
  file: DrawingFile,
  folder: Path,
  ours: [u8],
  wanted: Export,
  is_trial: Bool = false,
) {
  write_in(
    folder,
    () => io.update("{folder}/{wanted.name}", wait: lock_wait, found => {
      // This is checked during the export's turn, so that a newer export can only come after it.
      file.check_unchanged(file_changes.snapshot("{folder}/{drawing_name}").bytes, ours)
      if found is some(bytes) and not bytes.starts_with(wanted.heading) {
        fail Failure { message: "{wanted.name} isn't an earlier export, so it was left alone" }
      }

      if is_trial { fail TrialPassed {} }
      copy wanted.contents.bytes
    }) catch TrialPassed(_) {},
  )
}
