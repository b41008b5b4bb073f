import system { FakeDisk }
import tasks
import /src/samples { Rule, Stroke, drawn }

with Fs, Disk, FileInfo, FileControl = FakeDisk.new()

fn saved_names() -> List<Text> {
  (loaded, _) = load("shop")
  (loaded else panic("nothing is saved")).schema.tables.map(table => table.name)
}

test "what's saved is loaded as it was" (strokes: List<Stroke>, rules: List<Rule>) {
  run_as_written()
  made = Design.of(samples.ruled(samples.generated(strokes), rules))
  var (nothing, file) = load("shop")
  expect nothing is none
  file.save("shop", made.drawing)
  expect load("shop").0?.drawing == made.drawing
}

test "a file that isn't a valid diagram is refused, with the reason" {
  (entities, reason) = each(
    (`7`, "isn't a diagram"),
    (`[{"name":"a b"}]`, "entities[0].name"),
    (`[{"name":"a","color":"red"}]`, "color"),
    (`[{"name":"a","x":1000001}]`, "entities[0].x"),
    (`[{"name":"a","fields":[{"name":"id","type":"blob"}]}]`, "must be a type"),
    (`[{"name":"a"}]`, "a would have no key"),
    (`[{}]`, "has to have a name"),
    (`[{"name":"a","lines":[{"parent":1,"kind":"required"}]}]`, "isn't there"),
    (`[{"name":"a","lines":[{"parent":0,"kind":"identifying"}]}]`, "its own identity"),
  )
  expect_refused(entities, reason)
}

// Returns a table that has the key id, and these other members.
fn table_with(members: Str) -> Text {
  `[{"name":"a","fields":[{"name":"id","type":"int","kind":"key"}],` + members + "}]"
}

test "a file that would set a required field to null is refused" {
  lines = `"lines":[{"parent":0,"kind":"required","on_delete":"set_null"}]`
  expect_refused(table_with(lines), "the line from a to a has to be optional")
}

test "a file with a default that its field can't have is refused" {
  (members, reason) = each(
    (`"type":"int","default":"0; drop table x"`, "fields[0].default: must be auto, now"),
    (`"type":"text","default":"'\u0000'"`, "no control characters"),
    (`"type":"smallint","default":"32768"`, "a.f, as smallint, can't have the default 32768"),
    (`"type":"int","kind":"optional","default":"auto"`, "a.f can't both be optional"),
  )
  fields = `{"name":"f",` + members + `},{"name":"id","type":"int","kind":"key"}`
  expect_refused(`[{"name":"a","fields":[` + fields + "]}]", reason)
}

test "a file with a unique set that the editor wouldn't make is refused" {
  (sets, reason) = each(
    (`[]`, "has to list some"),
    (each(`[{"field":1}]`, `[{"field":0},{"line":1}]`), "its fields or lines"),
    (`[{"line":0},{"line":0}]`, "once each"),
    (`[{"line":0},{"field":0}],[{"field":0},{"line":0}]`, "a has the same unique set twice"),
  )
  expect_refused(
    table_with(`"lines":[{"parent":0,"kind":"optional"}],"unique_sets":[` + sets + "]"),
    reason,
  )
}

fn expect_refused(entities: Str, reason: Str) {
  Fs.files["shop/diagram.json"] = copy "\{\"entities\":{entities}}".bytes
  _ = load("shop") catch e {
    expect e.message.contains(reason)
    return
  }

  panic("it was loaded")
}

test "of two editors that save at once, one is told, and the other's work is kept" {
  simulate(only: [], () => {
    were_saved = tasks.map_index(2, editor => {
      var file = DrawingFile { expected: [] }
      file.save("shop", drawn(["t{editor}"])) catch _ { return false }
      true
    })

    expect were_saved.count(was_saved => was_saved) == 1
    expect saved_names() == [if were_saved[0] { "t0" } else { "t1" }]
  })
}

test "whatever fails in a save, the file is whole, and the next save works" {
  var (_, file) = load("shop")
  file.save("shop", drawn(["first"]))
  simulate(() => {
    file.save("shop", drawn(["second"])) catch _ {}
  })

  expect saved_names() == ["first"] or saved_names() == ["second"]

  file.save("shop", drawn(["third"]))
  expect saved_names() == ["third"]
}

test "after several saves that may have failed partway, the next one works" {
  var (_, file) = load("shop")
  simulate(() => {
    for name in ["first", "second", "third"] {
      file.save("shop", drawn([name])) catch _ {}
    }
  })

  file.save("shop", drawn(["fourth"]))
  expect saved_names() == ["fourth"]
}

test "a power cut at any point of a save leaves a whole diagram, and the new one if it was saved" {
  run_as_written()
  var (_, file) = load("shop")
  file.save("shop", drawn(["first"]))

  changes_allowed = each(0..=20)
  Disk.power_loss_after = changes_allowed
  var is_saved = true
  file.save("shop", drawn(["second"])) catch _ { is_saved = false }
  expect is_saved or changes_allowed < 20  // Otherwise a save has steps that aren't tried here.

  Disk.restart(each(0..9))
  expect saved_names() == ["second"] or (not is_saved and saved_names() == ["first"])
}

test "a checkout isn't saved over, even if it's a version that this editor saved earlier" {
  run_as_written()
  var (_, file) = load("shop")
  file.save("shop", drawn(["first"]))
  if each(true, false) { file = load("shop").1 }
  file.save("shop", drawn(["second"]))
  if each(true, false) { file = load("shop").1 }

  checked_out = encode(each(drawn(["first"]), drawn(["other"]), drawn([]))).into_bytes()
  Fs.files["shop/diagram.json"] = checked_out
  for _ in 0..2 {
    expect file.save("shop", drawn(["third"])) fails Failure { .. }
  }

  expect Fs.files["shop/diagram.json"] == checked_out
}

test "another editor's work isn't saved over, even if this one once tried to save the same" {
  run_as_written()
  var (_, mine) = load("shop")
  var (_, theirs) = load("shop")
  theirs.save("shop", drawn(["first"]))
  expect mine.save("shop", drawn(["second"])) fails Failure { .. }

  theirs.save("shop", drawn(["second"]))
  expect mine.save("shop", drawn(["third"])) fails Failure { .. }
  expect saved_names() == ["second"]
}

// There are few versions, so that the two editors often arrive at the same one.
type Version = first | second | third
type Editor = Int where 0 <= it < 2

test "a save works just if it replaces nothing that its editor hasn't seen there" (
  saves: List<(Editor, Version)>,
) {
  run_as_written()
  var files = List.filled(2, load("shop").1)
  var on_disk: Version? = none, seen = List<Version?>.filled(2, none)
  for (editor, version) in saves.first_items(20) {
    var is_saved = true
    files[editor].save("shop", drawn([version.name])) catch _ { is_saved = false }
    expect is_saved == (on_disk == seen[editor] or on_disk == version)

    if is_saved { (on_disk, seen[editor]) = (version, version) }
    expect on_disk is some(kept) and saved_names() == [kept.name]
  }
}

test "a diagram that can't be read isn't taken for a new one" {
  Fs.files["shop/diagram.json"] = encode(drawn(["first"])).into_bytes()
  Fs.denied = ["shop/diagram.json"]
  expect load("shop") fails Failure { .. }
}
