// The files in a diagram's folder: the drawing, and its two exports.
import io
import json
import ./design { Design }
import ./drawing { Drawing }
import ./sql
import ./svg

pub const drawing_name = "diagram.json"
pub const sql_name = "schema.sql"
pub const svg_name = "diagram.svg"

pub data Failure { message: Text }

// `expected` is what the file may hold if only this program has touched it. A save that failed
// may still have replaced it, so there can be several.
pub type DrawingFile { expected: List<List<u8>> }

// Returns the saved design, or none if the folder doesn't have one yet.
pub fn load(folder: Path) -> (Design?, DrawingFile) {
  contents = io.read("{folder}/{drawing_name}") catch e {
    if e.reason is :missing { return (none, DrawingFile { expected: [] }) }
    fail Failure { message: e.unquoted() }
  }

  drawn = json.decode_saved<Drawing>(contents) catch e {
    place = if e.path.is_empty() { "" } else { "{e.path}: " }
    fail Failure { message: "{drawing_name} isn't a diagram: {place}{e.reason}" }
  }

  loaded = Design.of(drawn) catch problem {
    fail Failure { message: "{drawing_name} isn't a valid diagram: {problem.message()}" }
  }

  (loaded, DrawingFile { expected: [contents] })
}

pub fn encode(drawn: Drawing) -> Text { json.pretty(json.encode(drawn)) + "\n" }

// Refuses to replace what another editor, or a checkout, has put there since this one read it.
pub fn DrawingFile.save(edit self, folder: Path, drawn: Drawing) {
  contents = encode(drawn).into_bytes()
  @expected.push_unique(contents)
  replace_file(
    folder,
    drawing_name,
    contents,
    may_replace: found => @expected.any(each => each == found),
    refusal: "another program has changed {drawing_name}",
  )
  @expected = [contents]
}

pub fn export(folder: Path, source: Design) {
  replace_export(folder, sql_name, sql.heading, sql.script(source.schema, source.plan))
  replace_export(folder, svg_name, svg.heading, svg.picture(source))
}

fn replace_export(folder: Path, name: Str, heading: Str, contents: Str) {
  replace_file(
    folder,
    name,
    contents,
    may_replace: found => found.starts_with(heading),
    refusal: "{name} isn't an earlier export, so it was left alone",
  )
}

// Other editors wait between the check and the save. The screen is frozen meanwhile, so a wait for
// one of them is short.
fn replace_file(
  folder: Path,
  name: Str,
  contents: [u8],
  may_replace: pure fn([u8]) -> Bool,
  refusal: Str,
) {
  {
    io.make_folders(folder)
    io.update("{folder}/{name}", wait: 2s, found => {
      if found is some(bytes) and not may_replace(bytes) { fail Failure { message: refusal } }
      copy contents
    })
  } catch io.Error(e) {
    fail Failure { message: e.unquoted() }
  }
}
