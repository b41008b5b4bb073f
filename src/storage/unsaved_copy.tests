import file_details
import system { FakeDisk }
import /src/samples { drawn }

with Fs, Disk, FileInfo, FileControl = FakeDisk.new()

// There are few versions, so that the two editors often keep the same one.
type Version = first | second | third
type Editor = Int where 0 <= it < 2

fn holds(name: Str, picture: Drawing) -> Bool {
  Fs.files["shop/{name}"] == drawing_file.encode(picture)
}

type CopyNumber = Int where 1 <= it <= 3

type CopyStep =
  | keep(Editor, Version)
  | remove(Editor)
  | they_change(CopyNumber)
  | they_remove(CopyNumber)

test "a copy takes the lowest free number, and only its editor's own is replaced or removed" (
  steps: List<CopyStep>,
) {
  run_as_written()
  var copies = List.filled(2, UnsavedCopy.new())
  var files = Map<Int, (Editor?, Drawing)>()  // who last wrote each, and what
  for step in steps.first_items(20) {
    match step {
      :keep(editor, version) => {
        picture = drawn([version.name, "t{editor}"])
        var free = 1
        while files.has(free) { free += 1 }
        number = files.keys().first_where(each => files[each].0 == editor) else free
        expect copies[editor].keep("shop", picture) == "unsaved-{number}.json"
        files[number] = (editor, picture)
      }
      :remove(editor) => {
        copies[editor].remove("shop")
        files.retain((_, file) => file.0 != editor)
      }
      :they_change(number) => {
        Fs.files["shop/unsaved-{number}.json"] = drawing_file.encode(drawn(["theirs"])).into_bytes()
        files[number] = (none, drawn(["theirs"]))
      }
      :they_remove(number) => {
        io.remove("shop/unsaved-{number}.json")
        _ = files.swap_remove(number)
      }
    }

    expect Fs.files.size == files.size
    expect files.all((number, file) => holds("unsaved-{number}.json", file.1))
  }
}

test "editors that keep the same drawing at once get a copy each" {
  simulate(only: [], () => {
    kept = tasks.map_index(3, _ => {
      var unsaved = UnsavedCopy.new()
      unsaved.keep("shop", drawn(["same"]))
    })

    expect kept.sorted() == ["unsaved-1.json", "unsaved-2.json", "unsaved-3.json"]
  })
}

test "whatever fails as a copy is written, there's only ever one, and it can be removed" {
  var unsaved = UnsavedCopy.new()
  simulate(() => {
    for name in ["first", "second", "third"] {
      kept = unsaved.keep("shop", drawn([name])) catch _ { continue }
      expect holds(kept, drawn([name]))
    }
  })

  expect holds(unsaved.keep("shop", drawn(["fourth"])), drawn(["fourth"]))
  expect list_copies("shop") == ["unsaved-1.json"]
  unsaved.remove("shop")
  expect list_copies("shop") == []
}

test "a copy that couldn't be removed goes at the next try" {
  var unsaved = UnsavedCopy.new()
  _ = unsaved.keep("shop", drawn(["first"]))
  simulate(() => {
    unsaved.remove("shop") catch _ {}
  })

  unsaved.remove("shop")
  expect list_copies("shop") == []
}

test "a folder or a link in a copy's place is passed over" {
  run_as_written()
  var unsaved = UnsavedCopy.new()
  _ = unsaved.keep("shop", drawn(["first"]))
  io.rename("shop/unsaved-1.json", "shop/moved.json")
  match each(0..4) {
    0 => io.make_folders("shop/unsaved-1.json")
    1 => file_details.make_symlink("moved.json", "shop/unsaved-1.json")
    2 => file_details.make_symlink("nowhere.json", "shop/unsaved-1.json")
    else => file_details.make_symlink("unsaved-1.json", "shop/unsaved-1.json")
  }

  expect unsaved.keep("shop", drawn(["second"])) == "unsaved-2.json"
  expect holds("moved.json", drawn(["first"])) and not Fs.files.has("shop/nowhere.json")
}

test "only the names that an editor gives are listed as copies" {
  for name in ["unsaved-10.json", "unsaved-2.json", "unsaved-0.json", "unsaved-01.json", "3.json"] {
    Fs.files["shop/{name}"] = []
  }

  expect list_copies("shop") == ["unsaved-2.json", "unsaved-10.json"]
}
