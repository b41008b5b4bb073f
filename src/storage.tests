import file_details
import system { FakeDisk }
import ./samples { Rule, Stroke, drawn }

with Fs, Disk, FileInfo, FileControl = FakeDisk.new()

fn saved_names() -> List<Text> {
  (loaded, _) = load("shop")
  (loaded else panic("nothing is saved")).schema.tables.map(table => table.name)
}

test "what's saved is loaded as it was" (strokes: List<Stroke>, rules: List<Rule>) {
  run_as_written()
  made = Design.of(samples.ruled(samples.generated(strokes), rules))
  var (nothing, file) = load("shop")
  expect nothing is none
  file.save("shop", made.drawing)
  expect load("shop").0?.drawing == made.drawing
}

test "a file that isn't a valid diagram is refused, with the reason" {
  (entities, reason) = each(
    (`7`, "isn't a diagram"),
    (`[{"name":"a b"}]`, "entities[0].name"),
    (`[{"name":"a","color":"red"}]`, "color"),
    (`[{"name":"a","x":1000001}]`, "entities[0].x"),
    (`[{"name":"a","fields":[{"name":"id","type":"blob"}]}]`, "must be a type"),
    (`[{"name":"a"}]`, "a would have no key"),
    (`[{}]`, "has to have a name"),
    (`[{"name":"a","lines":[{"parent":1,"kind":"required"}]}]`, "isn't there"),
    (`[{"name":"a","lines":[{"parent":0,"kind":"identifying"}]}]`, "its own identity"),
  )
  expect_refused(entities, reason)
}

// Returns a table that has the key id, and these other members.
fn table_with(members: Str) -> Text {
  `[{"name":"a","fields":[{"name":"id","type":"int","kind":"key"}],` + members + "}]"
}

test "a file that would set a required field to null is refused" {
  lines = `"lines":[{"parent":0,"kind":"required","on_delete":"set_null"}]`
  expect_refused(table_with(lines), "the line from a to a has to be optional")
}

test "a file with a default that its field can't have is refused" {
  (members, reason) = each(
    (`"type":"int","default":"0; drop table x"`, "fields[0].default: must be auto, now"),
    (`"type":"text","default":"'\u0000'"`, "no control characters"),
    (`"type":"smallint","default":"32768"`, "a.f, as smallint, can't have the default 32768"),
    (`"type":"int","kind":"optional","default":"auto"`, "a.f can't both be optional"),
  )
  fields = `{"name":"f",` + members + `},{"name":"id","type":"int","kind":"key"}`
  expect_refused(`[{"name":"a","fields":[` + fields + "]}]", reason)
}

test "a file with a unique set that the editor wouldn't make is refused" {
  (sets, reason) = each(
    (`[]`, "has to list some"),
    (each(`[{"field":1}]`, `[{"field":0},{"line":1}]`), "its fields or lines"),
    (`[{"line":0},{"line":0}]`, "once each"),
    (`[{"line":0},{"field":0}],[{"field":0},{"line":0}]`, "a has the same unique set twice"),
  )
  expect_refused(
    table_with(`"lines":[{"parent":0,"kind":"optional"}],"unique_sets":[` + sets + "]"),
    reason,
  )
}

fn expect_refused(entities: Str, reason: Str) {
  Fs.files["shop/diagram.json"] = copy "\{\"entities\":{entities}}".bytes
  _ = load("shop") catch e {
    expect e.message.contains(reason)
    return
  }

  panic("it was loaded")
}

test "of two editors that save at once, one is told, and the other's work is kept" {
  simulate(only: [], () => {
    were_saved = tasks.map_index(2, editor => {
      var file = DrawingFile { expected: [] }
      file.save("shop", drawn(["t{editor}"])) catch _ { return false }
      true
    })

    expect were_saved.count(was_saved => was_saved) == 1
    expect saved_names() == [if were_saved[0] { "t0" } else { "t1" }]
  })
}

test "whatever fails in a save, the file is whole, and the next save works" {
  var (_, file) = load("shop")
  file.save("shop", drawn(["first"]))
  simulate(() => {
    file.save("shop", drawn(["second"])) catch _ {}
  })

  expect saved_names() == ["first"] or saved_names() == ["second"]

  file.save("shop", drawn(["third"]))
  expect saved_names() == ["third"]
}

test "after several saves that may have failed partway, the next one works" {
  var (_, file) = load("shop")
  simulate(() => {
    for name in ["first", "second", "third"] {
      file.save("shop", drawn([name])) catch _ {}
    }
  })

  file.save("shop", drawn(["fourth"]))
  expect saved_names() == ["fourth"]
}

test "a power cut at any point of a save leaves a whole diagram, and the new one if it was saved" {
  run_as_written()
  var (_, file) = load("shop")
  file.save("shop", drawn(["first"]))

  changes_allowed = each(0..=20)
  Disk.power_loss_after = changes_allowed
  var is_saved = true
  file.save("shop", drawn(["second"])) catch _ { is_saved = false }
  expect is_saved or changes_allowed < 20  // Otherwise a save has steps that aren't tried here.

  Disk.restart(each(0..9))
  expect saved_names() == ["second"] or (not is_saved and saved_names() == ["first"])
}

test "a checkout isn't saved over, even if it's a version that this editor saved earlier" {
  run_as_written()
  var (_, file) = load("shop")
  file.save("shop", drawn(["first"]))
  if each(true, false) { file = load("shop").1 }
  file.save("shop", drawn(["second"]))
  if each(true, false) { file = load("shop").1 }

  checked_out = encode(each(drawn(["first"]), drawn(["other"]), drawn([]))).into_bytes()
  Fs.files["shop/diagram.json"] = checked_out
  for _ in 0..2 {
    expect file.save("shop", drawn(["third"])) fails Failure { .. }
  }

  expect Fs.files["shop/diagram.json"] == checked_out
}

test "another editor's work isn't saved over, even if this one once tried to save the same" {
  run_as_written()
  var (_, mine) = load("shop")
  var (_, theirs) = load("shop")
  theirs.save("shop", drawn(["first"]))
  expect mine.save("shop", drawn(["second"])) fails Failure { .. }

  theirs.save("shop", drawn(["second"]))
  expect mine.save("shop", drawn(["third"])) fails Failure { .. }
  expect saved_names() == ["second"]
}

// There are few versions, so that the two editors often arrive at the same one.
type Version = first | second | third
type Editor = Int where 0 <= it < 2

test "a save works just if it replaces nothing that its editor hasn't seen there" (
  saves: List<(Editor, Version)>,
) {
  run_as_written()
  var files = List.filled(2, load("shop").1)
  var on_disk: Version? = none, seen = List<Version?>.filled(2, none)
  for (editor, version) in saves.first_items(20) {
    var is_saved = true
    files[editor].save("shop", drawn([version.name])) catch _ { is_saved = false }
    expect is_saved == (on_disk == seen[editor] or on_disk == version)

    if is_saved { (on_disk, seen[editor]) = (version, version) }
    expect on_disk is some(kept) and saved_names() == [kept.name]
  }
}

test "a diagram that can't be read isn't taken for a new one" {
  Fs.files["shop/diagram.json"] = encode(drawn(["first"])).into_bytes()
  Fs.denied = ["shop/diagram.json"]
  expect load("shop") fails Failure { .. }
}

fn holds(name: Str, picture: Drawing) -> Bool { Fs.files["shop/{name}"] == encode(picture) }

type CopyNumber = Int where 1 <= it <= 3

type CopyStep =
  | keep(Editor, Version)
  | remove(Editor)
  | they_change(CopyNumber)
  | they_remove(CopyNumber)

test "a copy takes the lowest free number, and only its editor's own is replaced or removed" (
  steps: List<CopyStep>,
) {
  run_as_written()
  var copies = List.filled(2, UnsavedCopy.new())
  var files = Map<Int, (Editor?, Drawing)>()  // who last wrote each, and what
  for step in steps.first_items(20) {
    match step {
      :keep(editor, version) => {
        picture = drawn([version.name, "t{editor}"])
        var free = 1
        while files.has(free) { free += 1 }
        number = files.keys().first_where(each => files[each].0 == editor) else free
        expect copies[editor].keep("shop", picture) == "unsaved-{number}.json"
        files[number] = (editor, picture)
      }
      :remove(editor) => {
        copies[editor].remove("shop")
        files.retain((_, file) => file.0 != editor)
      }
      :they_change(number) => {
        Fs.files["shop/unsaved-{number}.json"] = encode(drawn(["theirs"])).into_bytes()
        files[number] = (none, drawn(["theirs"]))
      }
      :they_remove(number) => {
        io.remove("shop/unsaved-{number}.json")
        _ = files.swap_remove(number)
      }
    }

    expect Fs.files.size == files.size
    expect files.all((number, file) => holds("unsaved-{number}.json", file.1))
  }
}

test "editors that keep the same drawing at once get a copy each" {
  simulate(only: [], () => {
    kept = tasks.map_index(3, _ => {
      var unsaved = UnsavedCopy.new()
      unsaved.keep("shop", drawn(["same"]))
    })

    expect kept.sorted() == ["unsaved-1.json", "unsaved-2.json", "unsaved-3.json"]
  })
}

test "whatever fails as a copy is written, there's only ever one, and it can be removed" {
  var unsaved = UnsavedCopy.new()
  simulate(() => {
    for name in ["first", "second", "third"] {
      kept = unsaved.keep("shop", drawn([name])) catch _ { continue }
      expect holds(kept, drawn([name]))
    }
  })

  expect holds(unsaved.keep("shop", drawn(["fourth"])), drawn(["fourth"]))
  expect list_copies("shop") == ["unsaved-1.json"]
  unsaved.remove("shop")
  expect list_copies("shop") == []
}

test "a copy that couldn't be removed goes at the next try" {
  var unsaved = UnsavedCopy.new()
  _ = unsaved.keep("shop", drawn(["first"]))
  simulate(() => {
    unsaved.remove("shop") catch _ {}
  })

  unsaved.remove("shop")
  expect list_copies("shop") == []
}

test "a folder or a link in a copy's place is passed over" {
  run_as_written()
  var unsaved = UnsavedCopy.new()
  _ = unsaved.keep("shop", drawn(["first"]))
  io.rename("shop/unsaved-1.json", "shop/moved.json")
  match each(0..4) {
    0 => io.make_folders("shop/unsaved-1.json")
    1 => file_details.make_symlink("moved.json", "shop/unsaved-1.json")
    2 => file_details.make_symlink("nowhere.json", "shop/unsaved-1.json")
    else => file_details.make_symlink("unsaved-1.json", "shop/unsaved-1.json")
  }

  expect unsaved.keep("shop", drawn(["second"])) == "unsaved-2.json"
  expect holds("moved.json", drawn(["first"])) and not Fs.files.has("shop/nowhere.json")
}

test "only the names that an editor gives are listed as copies" {
  for name in ["unsaved-10.json", "unsaved-2.json", "unsaved-0.json", "unsaved-01.json", "3.json"] {
    Fs.files["shop/{name}"] = []
  }

  expect list_copies("shop") == ["unsaved-2.json", "unsaved-10.json"]
}

test "an export replaces an earlier one, and no other file" {
  (_, file) = load("shop")
  file.export("shop", Design.of(drawn(["first"])))
  file.export("shop", Design.of(drawn(["second"])))
  name = each("shop/schema.sql", "shop/diagram.svg")
  expect Fs.files[name].contains("second")

  mine = concat(["mine", each(List<u8>(), copy Fs.files[name])])
  Fs.files[name] = mine
  expect file.export("shop", Design.empty()) fails Failure { .. }
  expect Fs.files[name] == mine
}

type Occupant =
  | nothing
  | earlier_export
  | own_file
  | empty_file
  | folder
  | link
  | broken_link
  | unreadable

fn occupy(name: Str, occupant: Occupant) {
  path: Path = "shop/{name}"
  match occupant {
    :nothing => io.remove(path)
    :earlier_export => {}
    :own_file => io.save(path, "mine")
    :empty_file => io.save(path, "")
    :folder => {
      io.remove(path)
      io.make_folders(path)
    }
    :link => {
      io.rename(path, "shop/moved")
      file_details.make_symlink("moved", path)
    }
    :broken_link => {
      io.remove(path)
      file_details.make_symlink("nowhere", path)
    }
    :unreadable => Fs.denied.push("shop/{name}")
  }
}

test "an export writes both files if each is missing or an earlier export, and otherwise neither" {
  run_as_written()
  (_, file) = load("shop")
  file.export("shop", Design.of(drawn(["first"])))
  occupants = [(sql_name, each(Occupant.all)), (svg_name, each(Occupant.all))]
  for (name, occupant) in occupants { occupy(name, occupant) }

  before = copy Fs.files
  second = Design.of(drawn(["second"]))
  match occupants.first_where(((_, occupant)) => occupant is not :nothing | :earlier_export) {
    some((name, _)) => {
      expect file.export("shop", second) fails Failure { message } and message.contains(name)
      expect Fs.files == before
    }
    none => {
      file.export("shop", second)
      expect [sql_name, svg_name].all(name => Fs.files["shop/{name}"].contains("second"))
    }
  }
}

test "whatever stops an export between its files, the message says which was written" {
  (_, file) = load("shop")
  file.export("shop", Design.of(drawn(["first"])))
  second = Design.of(drawn(["second"]))
  var message = ""
  simulate(() => {
    file.export("shop", second) catch e { message = e.message }
  })

  is_new = [sql_name, svg_name].map(name => Fs.files["shop/{name}"].contains("second"))
  if message.is_empty() { expect is_new == [true, true] }
  if message.contains("wrote schema.sql") { expect is_new[0] }

  // A write that fails at its last step has still replaced its file, and its error names that.
  if is_new[0] and not message.is_empty() {
    expect message.contains("wrote schema.sql")
      or (not is_new[1] and message.contains("schema.sql"))
  }
}

test "an old diagram's export never lands on a newer one that's made at the same time" {
  Fs.files["shop/diagram.json"] = encode(drawn(["customer"])).into_bytes()
  (older, newer) = (Design.of(drawn(["customer"])), Design.of(drawn(["customer", "product"])))
  (_, opened) = load("shop")
  simulate(only: [], () => {
    _ = tasks.map_index(2, editor => {
      var file = copy opened
      if editor == 0 {
        return file.export("shop", older) catch _ {}
      }

      file.save("shop", newer.drawing)
      file.export("shop", newer)
    })
  })

  expect ["shop/schema.sql", "shop/diagram.svg"].all(name => Fs.files[name].contains("product"))
}

test "nothing is exported while the diagram is changed or can't be read, and only then" {
  run_as_written()
  mine = Design.of(drawn(["customer"]))
  as_read = json.encode(mine.drawing).into_bytes()
  Fs.files["shop/diagram.json"] = as_read
  (_, file) = load("shop")
  if each(true, false) {
    Fs.files["shop/diagram.json"] = copy "<<<<<<< HEAD".bytes
  } else {
    Fs.denied = ["shop/diagram.json"]
  }

  expect file.export("shop", mine) fails Failure { .. }
  expect Fs.files.size == 1

  Fs.denied = []
  Fs.files["shop/diagram.json"] = each(as_read, encode(mine.drawing).into_bytes())
  file.export("shop", mine)
  expect Fs.files.size == 3
}
