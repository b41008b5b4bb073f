// The file that a drawing is saved in, diagram.json.
import io
import json
import /src/design { Design }
import /src/drawing { Drawing }
import ./disk { Failure, lock_wait, write_in }

pub const drawing_name = "diagram.json"

// `expected` is what the file may hold if only this program has touched it. A save that failed
// may still have replaced it, so there can be two.
pub type DrawingFile { expected: List<List<u8>> }

// Returns the saved design, or none if the folder doesn't have one yet.
pub fn load(folder: Path) -> (Design?, DrawingFile) {
  contents = io.read("{folder}/{drawing_name}") catch e {
    if e.reason is :missing { return (none, DrawingFile { expected: [] }) }
    fail Failure { message: e.unquoted() }
  }

  drawn = json.decode_saved<Drawing>(contents) catch e {
    place = if e.path.is_empty() { "" } else { "{e.path}: " }
    fail Failure { message: "{drawing_name} isn't a diagram: {place}{e.reason}" }
  }

  loaded = Design.of(drawn) catch problem {
    fail Failure { message: "{drawing_name} isn't a valid diagram: {problem}" }
  }

  (loaded, DrawingFile { expected: [contents] })
}

pub fn encode(drawn: Drawing) -> Text { json.pretty(json.encode(drawn)) + "\n" }

// Returns whether the folder's diagram can be read, and is just as a save of `drawn` would leave
// it.
pub fn is_on_disk(folder: Path, drawn: Drawing) -> Bool {
  found = io.read("{folder}/{drawing_name}") catch _ { return false }
  found == encode(drawn)
}

// Refuses to replace what another editor, or a checkout, has put there since this one read it.
pub fn DrawingFile.save(edit self, folder: Path, drawn: Drawing) {
  contents = encode(drawn).into_bytes()
  write_in(folder, () => io.update("{folder}/{drawing_name}", wait: lock_wait, found => {
    @check_unchanged(found, contents)

    // Only from here on can the file get these contents, even if the save then fails.
    @expected = if found is some(bytes) { [copy bytes, contents] } else { [contents] }
    contents
  }))

  @expected = [contents]
}

// Fails if the file was `found` with another program's change, unless that's just what `ours` has.
internal fn DrawingFile.check_unchanged(self, found: [u8]?, ours: [u8]) {
  if found is some(bytes) and bytes != ours and not @expected.any(each => each == bytes) {
    fail Failure { message: "another program has changed {drawing_name}" }
  }
}
