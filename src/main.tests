// These tests run the real main on a fake terminal. Time is simulated, so waiting takes no time.
import sockets { FakeSignals }
import system { FakeDisk, FakeEnv, FakeLog, FakeStdin, FakeStdout }
import tasks
import unix { FakeTerminal }
import extra/tui
import ./names { Name }
import ./samples
import ./sql
import ./svg

with Env = FakeEnv { vars: Map(), arguments: ["shop"] },
  Fs, Disk, FileInfo, FileControl = FakeDisk.new(),
  Log = FakeLog.new(),
  Signals = FakeSignals.new(),
  Stdin = FakeStdin { input: [], stays_open: true },
  Stdout, Console = FakeStdout.new(),
  Terminal = FakeTerminal.new()

// Runs main, with `meanwhile` beside it, and returns the exit code.
fn main_with(meanwhile: concurrent fn() fails Failure) -> u8 {
  tasks.map_index(2, task => {
    if task == 0 { return main() }
    meanwhile()
    0
  })[0]
}

// Opens the editor, types one of `keys` each second, and returns the exit code. `prepare` is called
// just before each, with its position, by when the editor has had time to save the one before.
fn session(keys: [Str], prepare: concurrent fn(Size) fails Failure) -> u8 {
  run_as_written()
  for at, typed in keys {
    if not typed.is_empty() { Stdin.after(1s * (at + 1), typed) }
  }

  main_with(
    () => for at in 0..keys.size {
      _ = tasks.sleep(if at == 0 { 600ms } else { 1s })
      prepare(at)
    }
  )
}

// Returns what a terminal shows after all that has been printed so far.
fn screen(size: (Int, Int) = (80, 24)) -> Text {
  var pane = tui.Pane.new(size.0, size.1, 0)
  _ = pane.push(Stdout.out)
  pane.frame(0).text()
}

fn top_row() -> Text { screen().lines()[0].trim() }

fn file_with(names: [Name]) -> List<u8> { drawing_file.encode(samples.drawn(names)).into_bytes() }

// Returns the tables in one of the folder's files, by opening it as another folder's diagram.
fn names_in(name: Str) -> List<Text> {
  Fs.files["other/diagram.json"] = Fs.files.get("shop/{name}") else return []
  loaded = drawing_file.load("other").0 else panic("it was just put there")
  loaded.schema.tables.map(table => table.name)
}

fn saved_names() -> List<Text> {
  loaded = drawing_file.load("shop").0 else return []
  loaded.schema.tables.map(table => table.name)
}

test "q quits, and the terminal is put back" {
  // If the q were lost, the program would rightly keep running.
  run_as_written()
  Stdin.after(2s, "q")
  expect main() == 0 and Terminal.mode is :normal
  expect Stdout.out.contains("empty") and Fs.files.is_empty()
}

test "in a new folder, each key that needs a table or an edit says so, and nothing is written" {
  (key, reason) = each(
    ("u", "there's nothing to undo"),
    ("U", "there's nothing to redo"),
    (each("a", "r", "1", "d", "!", "="), "there's no table yet, so press n to add one"),
  )
  code = session([key, "q"], at => if at == 1 {
    expect screen().lines().has("Can't do that: {reason}.")
  })

  expect code == 0 and Fs.files.is_empty()
}

test "a diagram is saved, and carries on where it was" {
  run_as_written()
  Stdin.after(1s, "npost\r\rq")
  expect main() == 0 and saved_names() == ["post"]

  Stdin.after(1s, "ntag\r\rm\t\rq")
  expect main() == 0 and saved_names() == ["post", "tag", "tag_post"]
}

test "a change, or its undoing, is saved within a moment while the editor runs" {
  run_as_written()
  Stdin.after(1s, "npost\r\r")
  Stdin.after(2s, "u")
  Stdin.after(3s, "q")
  _ = main_with(() => {
    _ = tasks.sleep(1500ms)
    expect saved_names() == ["post"]
    _ = tasks.sleep(1s)
    expect saved_names() == []
  })
}

test "Ctrl-C isn't a success, but the work is saved" {
  run_as_written()
  Stdin.after(1s, "npost\r\x03")
  expect main() == 130 and saved_names() == ["post"]
}

test "Ctrl-C stops the editor in a prompt or outside one, even straight after Esc" {
  run_as_written()
  Stdin.after(1s, "npost\r{each("", "\r")}{each("", "\x1b")}\x03")
  expect main() == 130 and saved_names() == ["post"]
}

test "the work is saved and the terminal is put back after SIGTERM" {
  run_as_written()  // If the signal were lost, the program would rightly keep running.
  Stdin.after(1s, "npost\r")
  Signals.after(1100ms, :term)
  _ = main()
  expect Terminal.mode is :normal and Signals.exit_signal == :term and saved_names() == ["post"]
}

test "work that can't be saved is flagged, and printed at the end" {
  run_as_written()
  Fs.free_bytes = 0
  Stdin.after(1s, "npost\r\r")
  Stdin.after(2s, "q")
  expect main() == 1
  expect Stdout.out.contains("NOT SAVED") and Stdout.out.contains(`"name": "post"`)
  expect not Stdout.out.contains("kept in") and not Log.lines.any(line => line.contains("kept in"))
}

test "a role takes over nothing, and nor does opening the diagram again" {
  for keys in ["ncustomer\r\rnorder\rbuyer_id integer\r\r\t1\t\rrbuyer\rs", "s"] {
    _ = session([keys, "qq"], at => if at == 1 {
      expect screen().contains(`"buyer_id" integer NOT NULL,`)
      expect screen().contains(`FOREIGN KEY ("buyer_id_2") REFERENCES "customer" ("id")`)
    })
  }
}

test "a save that failed is tried again, and the warning goes once it works" {
  room = replace(edit Fs.free_bytes, 0)
  code = session(["npost\r\r", "", "q"], at => match at {
    0 => {}
    1 => {
      expect screen().contains("NOT SAVED")
      Fs.free_bytes = room
    }
    else => expect saved_names() == ["post"] and screen().contains("1 table   saved")
  })

  expect code == 0
}

test "if another program changes the file meanwhile, both versions survive" {
  code = session(["npost\r\r", "ntag\r\r", "q"], at => if at == 1 {
    Fs.files["shop/diagram.json"] = file_with(["theirs"])
  })

  expect code == 1 and saved_names() == ["theirs"]
  expect Stdout.out.contains(each("NOT SAVED", `"name": "post"`, `"name": "tag"`))
}

const readme: Str = embed "../README.md"

test "the example in README.md draws its picture, and exports its SQL" {
  keys = [
    "ncustomer\remail varchar(80)\r\x1b",
    "norder\r\x1b",
    "nproduct\r\x1b",
    "\x1b[A1\x1b[C\r",
    "m\x1b[B\r",
    "\x1b[Btuuid\r",
    "e",
    "q",
  ]
  code = session(keys.map(typed => typed[..]), at => if keys[at] == "e" {
    expect readme.contains("\n\n{screen().lines()[2..13].join("\n")}\n\n")
  })

  last_table = Fs.files["shop/schema.sql"].utf8_lossy().lines().last_items(7).join("\n    ")
  expect code == 0 and readme.contains("\n\n    {last_table}\n\n")
  expect Fs.files.has("shop/diagram.svg")
}

// Draws the tables and lines of README.md's example, and selects order.
const readme_keys =
  "ncustomer\remail varchar(80)\r\rnorder\r\rnproduct\r\r\x1b[A1\x1b[C\rm\x1b[B\r\t\t"

test "Alt in a prompt edits by words, and leaves it open until Esc comes alone" {
  (keys, field) = each(
    ("\x1b\x7fold_qty integer", "old_qty integer"),
    ("\x1bbold_", "old_qty text"),
    (each("\x1bd", "\x1bq", "\x1b\x1b"), "qty text"),
  )
  code = session([readme_keys, "aqty{keys}", "\r", "\x1b", "q"], at => if at >= 2 {
    expect screen().contains("New field of order:") == (at < 4)
  })

  expect code == 0 and saved_names() == ["customer", "order", "product", "order_product"]
  order = (drawing_file.load("shop").0 else panic("it has tables")).drawing.entities[1]
  expect order.fields.map(each => "{each.name} {each.sql_type}") == ["id integer", field]
}

test "work that can't be saved outlives its terminal" {
  Fs.files["shop/diagram.json"] = file_with(["customer"])
  Signals.after(2010ms, :hup)
  _ = session(["ninvoice\r\r", "npayment\r"], at => if at == 0 {
    Fs.files["shop/diagram.json"] = file_with(["customer", "product"])
  } else {
    expect top_row()
      == "NOT SAVED, kept in unsaved-1.json: another program has changed diagram.json"
  })

  expect names_in("unsaved-1.json") == ["customer", "invoice", "payment"]
  expect not Fs.files.has("shop/unsaved-2.json")
  expect Fs.files["shop/diagram.json"] == file_with(["customer", "product"])
}

test "a copy that's already there is announced and left alone, and q names the new one" {
  Fs.files["shop/unsaved-1.json"] = file_with(["earlier"])
  code = session(["ninvoice\r\r", "q"], at => if at == 0 {
    expect screen().contains("This folder has 1 unsaved copy of the diagram: unsaved-1.json.")
    Fs.files["shop/diagram.json"] = file_with(["product"])
  })

  expect code == 1 and Stdout.out.contains(`"name": "invoice"`)
  expect Log.lines.any(line => line.contains("printed above and kept in unsaved-2.json: another"))
  expect names_in("unsaved-2.json") == ["invoice"]
  expect Fs.files["shop/unsaved-1.json"] == file_with(["earlier"])
}

test "the copy goes once the diagram is put back and the save works" {
  Fs.files["shop/diagram.json"] = file_with(["customer"])
  code = session(["ninvoice\r\r", "", "q"], at => match at {
    0 => {
      expect not screen().contains("unsaved")
      Fs.files["shop/diagram.json"] = file_with(["customer", "product"])
    }
    1 => {
      expect names_in("unsaved-1.json") == ["customer", "invoice"]
      Fs.files["shop/diagram.json"] = file_with(["customer"])
    }
    else => expect top_row().ends_with(" saved") and not Fs.files.has("shop/unsaved-1.json")
  })

  expect code == 0 and saved_names() == ["customer", "invoice"]
}

test "a copy that has fallen behind stays, but isn't said to have the drawing" {
  code = session(["ninvoice\r\r", "npayment\r\r", "q"], at => match at {
    0 => Fs.files["shop/diagram.json"] = file_with(["product"])
    1 => Fs.free_bytes = 0
    else => expect top_row().starts_with("NOT SAVED: ")
  })

  expect code == 1 and Stdout.out.contains(`"name": "payment"`)
  expect not Log.lines.any(line => line.contains("unsaved"))
  expect names_in("unsaved-1.json") == ["invoice"]
}

test "a saved drawing that has been removed is saved again at closing" {
  closing_key = each("q", "")
  if closing_key.is_empty() { Signals.after(2010ms, :hup) }
  code = session(["ncustomer\r\r", closing_key], at => if at == 1 {
    expect top_row().ends_with(" saved")
    _ = Fs.files.swap_remove("shop/diagram.json")
  })

  expect saved_names() == ["customer"] and io.list_names("shop") == ["diagram.json"]
  expect code == if closing_key.is_empty() { 130 } else { 0 }
}

test "a saved drawing that has been replaced is kept as a copy at closing" {
  Fs.files["shop/diagram.json"] = file_with(["customer"])
  code = session(["norder\r\r", "q"], at => if at == 1 {
    expect top_row().ends_with(" saved")
    Fs.files["shop/diagram.json"] = file_with(["customer"])
  })

  expect code == 1 and Fs.files["shop/diagram.json"] == file_with(["customer"])
  expect names_in("unsaved-1.json") == ["customer", "order"]
  expect Log.lines.any(line => line.contains("printed above and kept in unsaved-1.json: another"))
}

test "with no edit, closing writes nothing, whatever happened to the file" {
  Fs.files["shop/diagram.json"] = file_with(["customer"])
  var left = Map<Text, List<u8>>()
  if each(true, false) { left["shop/diagram.json"] = file_with(["theirs"]) }
  code = session(["j", "q"], at => if at == 1 { Fs.files = left })
  expect code == 0 and Fs.files == left
}

test "an edit that was undone still counts at closing" {
  Fs.files["shop/diagram.json"] = file_with(["customer"])
  code = session(["norder\r\ru", "q"], at => if at == 1 { Fs.files.clear() })
  expect code == 0 and saved_names() == ["customer"]
}

test "a full disk only matters at closing if the drawing has gone" {
  is_removed = each(false, true)
  code = session(["ncustomer\r\r", "q"], at => if at == 1 {
    if is_removed { Fs.files.clear() }
    Fs.free_bytes = 0
  })

  expect code == if is_removed { 1 } else { 0 }
  expect Stdout.out.contains(`"name": "customer"`) == is_removed
}

table FolderFile | file: Str {
  diagram        | "diagram.json"
  first_copy     | "unsaved-1.json"
  second_copy    | "unsaved-2.json"
}

type Event =
  | i_add_a_table
  | they_write(FolderFile)
  | they_remove(FolderFile)
  | disk_fills
  | disk_is_freed

test "whatever happened, closing leaves my drawing in one file, and other people's as they were" (
  generated: List<Event>,
) {
  set_time_limit(120s)
  events = generated.first_items(8)
  var keys = List<Text>(), mine = List<Text>(), theirs = Set<Text>()
  for at, event in events {
    keys.push(if event is :i_add_a_table { "nt{at}\r\r" } else { "" })
    match event {
      :i_add_a_table => mine.push("t{at}")
      :they_write(which) => theirs.add(which.file)
      :they_remove(which) => _ = theirs.swap_remove(which.file)
      :disk_fills | :disk_is_freed => {}
    }
  }

  closing_key = each("q", "\x03", "")
  edits_last = each(true, false)
  keys.push(if edits_last { "nlatest\r\r{closing_key}" } else { closing_key })
  if edits_last { mine.push("latest") }
  if closing_key.is_empty() { Signals.after(1s * keys.size + 10ms, :hup) }

  room = Fs.free_bytes
  _ = session(keys.map(typed => typed[..]), at => match events.get(at) else :disk_is_freed {
    :i_add_a_table => {}
    :they_write(which) => Fs.files["shop/{which.file}"] = file_with(["theirs"])
    :they_remove(which) => _ = Fs.files.swap_remove("shop/{which.file}")
    :disk_fills => Fs.free_bytes = 0
    :disk_is_freed => Fs.free_bytes = room
  })

  for name in theirs { expect Fs.files["shop/{name}"] == file_with(["theirs"]) }
  if mine.is_empty() {
    expect Fs.files.size == theirs.size
    return
  }

  left = io.list_names("shop").filter(name => not theirs.has(name))
  expect left.size == 1 and names_in(left[0]) == mine
  expect left[0] == "diagram.json" or theirs.has("diagram.json")
}

test "the work is saved if the input ends" {
  run_as_written()
  Stdin.stays_open = false
  Stdin.after(1s, "npost\r\r")
  expect main() == 130 and saved_names() == ["post"]
}

// The library ignores these failures once the screen is open, so the editor ends as usual.
test "the work is saved even if the terminal fails after an edit" {
  run_as_written()
  loses_output = each(true, false)
  Stdin.after(1s, "npost\r\r")
  Stdin.after(1100ms, "L")
  Stdin.after(1150ms, "q")
  code = main_with(() => {
    _ = tasks.sleep(1050ms)
    expect saved_names() == []
    if loses_output {
      Stdout.write_unbuffered.answer_next(:failed(:other))
    } else {
      Terminal.attached = false
    }
  })

  expect code == 0 and saved_names() == ["post"]
}

test "an export that's refused says so" {
  run_as_written()
  Fs.files["shop/schema.sql"] = copy "mine".bytes
  Stdin.after(1s, "npost\r\re")
  Stdin.after(2s, "q")
  expect main() == 0 and Fs.files["shop/schema.sql"] == "mine"
  expect Stdout.out.contains("isn't an earlier export") and not Stdout.out.contains("Exported")
}

test "neither way of exporting writes the SQL if the picture is somebody else's" {
  code = session(["ncustomer\r\re", "norder\r\re", "q"], at => match at {
    0 => {}
    1 => Fs.files["shop/diagram.svg"] = copy "<svg/>".bytes
    else => expect screen().contains("Can't do that: diagram.svg isn't an earlier export")
  })

  expect code == 0 and Fs.files["shop/diagram.svg"] == "<svg/>"
  expect Fs.files["shop/schema.sql"].contains("customer")
  expect not Fs.files["shop/schema.sql"].contains(`"order"`)

  io.remove("shop/schema.sql")
  Env.arguments = ["shop", "--export"]
  expect main() == 1 and not Fs.files.has("shop/schema.sql")

  io.remove("shop/diagram.svg")
  expect main() == 0 and Fs.files[each("shop/schema.sql", "shop/diagram.svg")].contains("order")
}

// Does what another editor would to save these tables and export them.
fn export_theirs(names: [Name]) {
  var (_, file) = drawing_file.load("shop")
  theirs = Design.of(samples.drawn(names)) catch _ { panic("it's a valid diagram") }
  file.save("shop", theirs.drawing)
  exports.write(file, "shop", theirs)
}

test "e is refused once another editor has saved, even with no edits here, but s still works" {
  Fs.files["shop/diagram.json"] = file_with(["customer"])
  code = session(["e", "s", "qq"], at => match at {
    0 => export_theirs(["customer", "product"])
    1 => expect screen().contains("Can't do that: another program has changed diagram.json.")
    else => expect screen().contains(`CREATE TABLE "customer"`) and not screen().contains("product")
  })

  expect code == 0 and Fs.files[each("shop/schema.sql", "shop/diagram.svg")].contains("product")
}

test "an edit that's exported at once is saved first" {
  run_as_written()
  Stdin.after(1s, "npost\r\re")
  Stdin.after(2s, "q")
  _ = main_with(() => {
    _ = tasks.sleep(1100ms)
    expect Fs.files["shop/schema.sql"].contains("post") and saved_names() == ["post"]
  })
}

type Turn = i_add | i_add_and_export | i_undo | they_export

test "after any turns by two editors, e leaves the exports of what's in diagram.json" {
  turns = [each(Turn.all), each(Turn.all), each(Turn.all)]
  Fs.files["shop/diagram.json"] = file_with(["customer"])
  keys = List<Text>.filled_by(turns.size, at => match turns[at] {
    :i_add => "nt{at}\r\r"
    :i_add_and_export => "nt{at}\r\re"
    :i_undo => "u"
    :they_export => ""
  }) + ["e", "q"]

  _ = session(keys.map(typed => typed[..]), at => {
    if turns.get(at) is some(:they_export) { export_theirs(["theirs{at}"]) }
    if keys[at] == "q" {
      expect screen().contains("Exported") != turns.has(:they_export)
    }
  })

  saved = drawing_file.load("shop").0 else panic("nobody removed it")
  expect Fs.files["shop/schema.sql"] == sql.script(saved.schema, saved.plan)
  expect Fs.files["shop/diagram.svg"] == svg.picture(saved)
}

test "a separate step keeps its delete rule, and is the same when the diagram is opened again" {
  (Terminal.columns, Terminal.rows) = (120, 40)
  step = `REFERENCES "department" ("id") ON DELETE CASCADE DEFERRABLE INITIALLY DEFERRED;`
  for keys in ["ndepartment\r\rnemployee\r\r1\t\r1\t\rxs", "s"] {
    code = session([keys, "qq"], at => if at == 1 { expect screen((120, 40)).contains(step) })
    expect code == 0
  }
}

test "a file that isn't a diagram is left alone" {
  run_as_written()
  Fs.files["shop/diagram.json"] = copy "shopping list".bytes
  expect main() == 1 and Fs.files["shop/diagram.json"] == "shopping list"
}

test "e exports, and --export gives the same files with no terminal" {
  run_as_written()
  Stdin.after(1s, "npost\r\re")
  Stdin.after(2s, "q")
  expect main() == 0 and Stdout.out.contains("Exported")
  expect Fs.files["shop/schema.sql"].contains(`CREATE TABLE "post"`)

  exported = copy Fs.files
  for name in ["shop/schema.sql", "shop/diagram.svg"] { _ = Fs.files.swap_remove(name) }
  (Env.arguments, Terminal.attached) = (["shop", "--export"], false)
  expect main() == 0 and Fs.files == exported
}

test "both ways of exporting succeed, and count any lines that overlap" {
  (xs, overlap) = each(([0, 30, 54, 81], true), ([0, 60, 120, 180], false))
  picture = samples.four_in_a_row(xs)
  Fs.files["shop/diagram.json"] = drawing_file.encode(picture).into_bytes()
  notice = "Exported schema.sql and diagram.svg.{if overlap { " 2 lines overlap." } else { "" }}"
  _ = session(["e", "q"], at => if at == 1 { expect screen().lines().has(notice) })

  Env.arguments = ["shop", "--export"]
  expect main() == 0
  expect Log.lines.join("\n") == if overlap { "2 lines overlap" } else { "" }
}

// This has every part of the format, for `stet test --thorough` to damage.
const sample = """
  \{"entities": [
    \{"name": "user", "x": -4, "y": 1,
      "fields": [
        \{"name": "id", "type": "uuid", "kind": "key", "default": "auto"},
        \{"name": "email", "type": "varchar(80)", "kind": "optional", "default": "'it''s'"}],
      "lines": [
        \{"parent": 0, "kind": "optional", "on_delete": "set_null"},
        \{"parent": 1, "kind": "required", "on_delete": "cascade"}],
      "unique_sets": [[\{"field": 1}], [\{"line": 1}, \{"field": 0}]]},
    \{"name": "line", "x": 42, "y": 1,
      "fields": [\{"name": "code", "type": "char(2)", "kind": "key"}],
      "lines": [\{"parent": 0, "kind": "identifying", "role": "buyer"}]},
    \{"x": 20, "y": 12,
      "fields": [
        \{"name": "price", "type": "numeric(8,2)", "kind": "required"},
        \{"name": "count", "type": "smallint", "default": "-3"}],
      "lines": [\{"parent": 1, "kind": "linking"}, \{"parent": 0, "kind": "linking"}]}]}
  """

test "a file with every part of the format is exported" {
  Fs.files["shop/diagram.json"] = copy sample.bytes
  Env.arguments = ["shop", "--export"]
  expect main() == 0
  expect Fs.files["shop/schema.sql"].contains("""
    CREATE TABLE "line_user" (
      "buyer_id" uuid NOT NULL,
      "line_code" char(2) NOT NULL,
      "user_id" uuid NOT NULL,
      "price" numeric(8,2) NOT NULL,
      "count" smallint NOT NULL DEFAULT -3,
    """)
}

test "--export needs a diagram" {
  Env.arguments = ["shop", "--export"]
  expect main() == 1 and Fs.files.is_empty()
}

test "it says so if there's no terminal" {
  Terminal.attached = false
  expect main() == 1 and Log.lines.any(line => line.contains("can't use the terminal"))
}
